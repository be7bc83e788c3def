import crc
import ./format { checksum_size, header_size, put_varint, varint_size }
import ./machine { BadMachine, Machine }

// The budget has no room for the registers, which take `needed` bytes with the format's own.
pub data BudgetTooSmall { needed: Int }

BudgetTooSmall is Shown {
  fn text(self) -> Text { "a dump of this machine needs at least {@needed} bytes" }
}

pub fn write(machine: Machine, edit out: [u8]) -> Size fails BadMachine | BudgetTooSmall {
  machine.check()
  needed = smallest_size(machine)
  if out.size < needed { fail BudgetTooSmall { needed } }

  var at: Size = header_size
  put_header(machine, edit out)
  put_registers(machine, edit out, edit at)
  out.store_le32(at, crc.crc32(0, out[..at]))
  at + checksum_size
}

fn smallest_size(machine: Machine) -> Int {
  count = machine.registers.size
  header_size + varint_size(u64(count)) + count * machine.cpu.words.width.bytes + checksum_size
}

fn put_header(machine: Machine, edit out: [u8]) {
  var flags = u8(0)
  if machine.cpu.words.width == :bits64 { flags |= format.flag_64_bit }
  if machine.cpu.words.order == :big { flags |= format.flag_big_endian }
  out[..format.magic.size].copy_from(format.magic)
  out[format.flags_at] = flags
}

fn put_registers(machine: Machine, edit out: [u8], edit at: Size) {
  put_varint(edit out, edit at, u64(machine.registers.size))
  for value in machine.registers {
    machine.cpu.words.store(edit out[at..], value)
    at += machine.cpu.words.width.bytes
  }
}
