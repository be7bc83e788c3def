import crashdump { Cpu, Dump, Machine, Options, Scratch, Span, Words }
import crc

pub const cpu32 = Cpu { words: Words { width: :bits32 }, stack_pointer: 0 }

pub fn written(machine: Machine, budget: Size, options: Options = Options {}) -> List<u8> {
  var out = List.filled(budget, u8(0xee)), scratch = Scratch<256>()
  out.truncate(crashdump.write(machine, edit scratch, edit out, options))
  out
}

pub fn with_checksum(bytes: [u8]) -> List<u8> { concat([bytes, crc.crc32(0, bytes).le_bytes()]) }

pub fn dumped(machine: Machine, budget: Size, options: Options = Options {}) -> Dump {
  crashdump.read(written(machine, budget, options))
}

pub fn saved_spans(dump: Dump) -> List<Span> { dump.saved.map(range => range.span) }
