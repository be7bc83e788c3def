import crashdump { Cpu, Machine, Memory, Missing, Options, Region, Span }
import ./helpers { cpu32, dumped, saved_spans }

// No word of this points into it.
const ram = List.filled_by(0x1000, i => u8.wrap(i) | 0x80)
const regions = [Region { start: 0x1000, bytes: ram }]
const stack = Span(0x1800, 0x400)

// The dump's own bytes, one register, and the header of a range of up to 128 bytes.
pub const overhead = 16

pub fn stopped_at(registers: [u64], private: [Span] = []) -> Machine {
  Machine { cpu: cpu32, registers, stack, memory: Memory(regions, private) }
}

test "a small budget goes to the very top of the stack" {
  size = each(1, 2, 100)
  dump = dumped(stopped_at([0x1900]), overhead + size)
  expect saved_spans(dump) == [Span(0x1900, size)]
  expect dump.bytes_at(0x1900, size) == ram[0x900..0x900 + size]
}

test "the reader says which byte is missing" {
  dump = dumped(stopped_at([0x1900]), overhead + 6)
  expect dump.byte_at(0x1905) == 0x85 and dump.word_at(0x1900) == 0x8382_8180
  expect dump.byte_at(0x18ff) fails Missing { address: 0x18ff, .. }
  expect dump.word_at(0x1904) fails Missing { address: 0x1906, .. }
  expect dump.bytes_at(0x1900, 1 << 30) fails Missing { address: 0x1906, .. }
}

test "the red zone is part of the top" {
  machine = Machine { ..stopped_at([0x1900]), cpu: Cpu { ..cpu32, red_zone: 16 } }
  expect saved_spans(dumped(machine, overhead + 40)) == [Span(0x18f0, 40)]
}

test "an empty stack's red zone is saved" {
  machine = Machine { ..stopped_at([stack.last + 1]), cpu: Cpu { ..cpu32, red_zone: 16 } }
  expect saved_spans(dumped(machine, overhead + 16)) == [Span(stack.last - 15, 16)]
}

test "a stack that overflowed into other memory is saved from its real top" {
  expect saved_spans(dumped(stopped_at([0x17f0]), overhead + 40)) == [Span(0x17f0, 40)]
}

test "if the stack pointer is in unmapped memory below it, the stack is saved from its limit" {
  expect saved_spans(dumped(stopped_at([0x10]), overhead + 40)) == [Span(0x1800, 40)]
}

test "if the stack pointer is in unmapped memory above it, the stack is saved from its end" {
  dump = dumped(stopped_at([0xdead_beef]), overhead + 40, Options { map_bytes: 0 })
  expect dump.registers == [0xdead_beef] and saved_spans(dump) == [Span(stack.last - 39, 40)]
}

test "one range can cross from a region into the next" {
  halves = [
    Region { start: 0x1000, bytes: ram[..0x903] },
    Region { start: 0x1903, bytes: ram[0x903..] },
  ]
  dump = dumped(Machine { ..stopped_at([0x1900]), memory: Memory(halves, []) }, overhead + 8)
  expect dump.bytes_at(0x1900, 8) == ram[0x900..0x908]
}
