import crashdump { BudgetTooSmall, ByteOrder, Cpu, Machine, Memory, Region, Span, Width, Words }
import ./helpers { cpu32, with_checksum, written }

fn bare(cpu: Cpu, registers: [u64]) -> Machine {
  Machine { cpu, registers, stack: Span(0x1000, 64), memory: Memory([], []) }
}

test "the smallest dump, worked by hand" {
  expect written(bare(cpu32, [0x1020, 7]), 17)
    == with_checksum([0xcd, 2, 0, 2, 0x20, 0x10, 0, 0, 7, 0, 0, 0, 0])
}

test "registers read back in each width and byte order" {
  words = Words { width: each(Width.all), order: each(ByteOrder.all) }
  registers = [0x1020, 0, words.width.largest, words.width.largest / 3 - 5]
  bytes = written(bare(Cpu { ..cpu32, words }, registers), 100)
  dump = crashdump.read(bytes)
  expect dump.words == words and dump.registers == registers
}

test "a budget without room for the registers is refused" {
  expect written(bare(cpu32, [0x1020, 7]), each(0..17)) fails BudgetTooSmall { needed: 17 }
}

test "a machine that doesn't fit its Cpu is refused" {
  expect written(bare(cpu32, []), 100) fails :no_such_register(0)
  expect written(bare(Cpu { ..cpu32, frame_pointer: 1 }, [0]), 100) fails :no_such_register(1)
  expect written(bare(cpu32, [0, 1 << 32]), 100) fails :register_too_wide(1)

  machine = bare(cpu32, [0])
  beyond = Span(0xffff_ffff, 2)
  regions = [Region { start: beyond.first, bytes: [1, 2] }]
  expect written(Machine { ..machine, memory: Memory([], [beyond]) }, 100) fails :address_too_wide
  expect written(Machine { ..machine, memory: Memory(regions, []) }, 100) fails :address_too_wide
}
