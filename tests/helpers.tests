import crashdump { Cpu, Machine, Words }
import crc

pub const cpu32 = Cpu { words: Words { width: :bits32 }, stack_pointer: 0 }

pub fn written(machine: Machine, budget: Size) -> List<u8> {
  var out = List.filled(budget, u8(0xee))
  out.truncate(crashdump.write(machine, edit out))
  out
}

pub fn with_checksum(bytes: [u8]) -> List<u8> { concat([bytes, crc.crc32(0, bytes).le_bytes()]) }
