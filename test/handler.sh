#!/bin/sh
# Runs a crash handler that's written in C, on the device in test/device.c. Its arguments are tested
# before they reach the package, so nothing inside the package shows that it gets a dump.
set -eu

package=$PWD
work=$(mktemp -d)
trap 'rm -rf "$work"' EXIT
cd "$work"
stet new handler package empty
cd handler
stet add "$package" local/crashdump

cat > handler.stet <<'END'
import local/crashdump {
  BadMachine, BadRegion, BudgetTooSmall, Cpu, Item, Machine, Memory, Options, Region, Scratch, Span,
}

pub type Lent { scratch: Scratch<128> }

export fn Lent.new() -> Lent { Lent { scratch: Scratch() } }

// C can't pass a Machine, so it passes the parts.
export fn on_crash(
  cpu: Cpu,
  registers: [u64],
  stack: Span,
  regions: [Region],
  private: [Span],
  edit lent: Lent,
  edit out: [u8],
  options: Options,
  items: [Item],
) -> Size fails BadMachine | BadRegion | BudgetTooSmall {
  machine = Machine { cpu, registers, stack, memory: Memory(regions, private) }
  crashdump.write(machine, edit lent.scratch, edit out, options, items)
}
END

cat > crash.c <<'END'
#include "handler.h"

typedef struct { handler_Lent lent; uint8_t dump[1024]; } Workspace;

static const uint64_t ram_start = 0x20000000, ram_size = 0x10000;
static const handler_Cpu cpu = {.words = {handler_Width_bits32, handler_ByteOrder_little}};
static const handler_Options options = {.stack_bytes = 512, .frames = 16, .map_bytes = 256};
static const handler_Span secrets[] = {{0x20000400, 0x2000040f}};

void on_boot(Workspace *work, handler_Item *items) {
  handler_Lent_new(&work->lent);
  items[0].tag = 1;
  items[0].kind = (handler_ItemKind){.kind = handler_ItemKind_log, .log = 20};
  items[0].span = (handler_Span){0x20001000, 0x2000100f};
  items[0].limit = 16;
}

size_t on_crash(const uint8_t *ram, Workspace *work, uint64_t stack_pointer, handler_Span stack,
                handler_Item *items, size_t count) {
  handler_Region regions[] = {{.start = ram_start, .bytes = {ram, ram_size}}};
  handler_IntOrBadMachineOrBadRegionOrBudgetTooSmall size = handler_on_crash(
      &cpu, (handler_U64Slice){&stack_pointer, 1}, &stack, (handler_RegionSlice){regions, 1},
      (handler_SpanSlice){secrets, 1}, &work->lent,
      (handler_MutableBytes){work->dump, sizeof work->dump}, &options,
      (handler_ItemSlice){items, count});
  return size.kind == handler_IntOrBadMachineOrBadRegionOrBudgetTooSmall_ok ? size.ok : 0;
}
END

cat > receiver.stet <<'END'
import local/crashdump { Damaged }

pub data Report { stack_pointer: u64, listed: Size, has_dropped: Bool, first_item: List<u8> }

export fn report(upload: [u8]) -> Report fails Damaged {
  dump = crashdump.read(upload)
  Report {
    stack_pointer: dump.registers[0],
    listed: dump.items.size,
    has_dropped: dump.item_was_dropped,
    first_item: dump.contents(dump.items[0]).bytes,
  }
}
END

stet release handler.stet --lib c -o out
stet build receiver.stet --lib c -o out
cc -O2 -Wall -Wextra -Werror -iquote . -iquote out "$package/test/device.c" \
  out/libhandler.a out/receiver_rt.c out/libreceiver.a -pthread -o device
./device
