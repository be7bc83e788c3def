#!/bin/sh
# Checks that making a Scratch and writing a dump take only a little stack, whatever its size. No
# claim can say that, but the release of a C library works out what its frames take.
set -eu

limit=8192

package=$PWD
work=$(mktemp -d)
trap 'rm -rf "$work"' EXIT
cd "$work"
stet new handler package empty
cd handler
stet add "$package" local/crashdump

for size in 1 64 4096 65536; do
  cat > handler.stet <<END
import local/crashdump {
  BadMachine, BadRegion, BudgetTooSmall, Cpu, Item, Machine, Memory, Options, Region, Scratch, Span,
}

pub type Lent { scratch: Scratch<$size> }

export fn Lent.new() -> Lent { Lent { scratch: Scratch() } }

// C can't pass a Machine, so it passes the parts.
export fn on_crash(
  cpu: Cpu,
  registers: [u64],
  stack: Span,
  regions: [Region],
  private: [Span],
  edit lent: Lent,
  edit out: [u8],
  options: Options,
  items: [Item],
) -> Size fails BadMachine | BadRegion | BudgetTooSmall {
  machine = Machine { cpu, registers, stack, memory: Memory(regions, private) }
  crashdump.write(machine, edit lent.scratch, edit out, options, items)
}
END
  stet release handler.stet --lib c --target x86_64-linux-gnu -o "out/$size"
  used=$(sed -n 's/^#define handler_stet_own_stack //p' "out/$size/handler.h")
  echo "With Scratch<$size>, the handler takes $used bytes of stack, and the limit is $limit."
  [ "$used" -le "$limit" ]
done
