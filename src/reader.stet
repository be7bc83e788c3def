// Reads a dump, which may have been damaged or forged.

must not panic

import crc
import cursor { Cursor }
import ./format { checksum_size, header_size }
import ./words { Words }

pub type Dump { pub readonly words: Words, pub readonly registers: List<u64> }

// A dump that was cut short or changed has a `bad_checksum`. One that's `malformed` has a good
// checksum, but didn't come from this package's writer.
pub type Damaged = not_a_dump | bad_checksum | malformed

Damaged is Shown {
  fn text(self) -> Text {
    match self {
      :not_a_dump => "this isn't a crash dump, or is one of another version"
      :bad_checksum => "the crash dump is incomplete, or has been changed"
      :malformed => "the crash dump has impossible contents"
    }
  }
}

pub fn read(input: [u8]) -> Dump fails Damaged {
  if not input.starts_with(format.magic) { fail :not_a_dump }
  end = input.size - checksum_size
  if end < header_size or crc.crc32(0, input[..end]) != input.load_le32(end) { fail :bad_checksum }

  read_body(input[format.flags_at], input[header_size..end]) catch cursor.Error(_) {
    fail Damaged.malformed
  }
}

fn read_body(flags: u8, body: [u8]) -> Dump {
  if (flags & ~format.known_flags) != 0 { fail Damaged.malformed }
  words = Words {
    width: if (flags & format.flag_64_bit) != 0 { :bits64 } else { :bits32 },
    order: if (flags & format.flag_big_endian) != 0 { :big } else { :little },
  }

  var input = cursor.new(body)
  registers = read_registers(edit input, words)
  if not input.rest.is_empty() { fail Damaged.malformed }
  Dump { words, registers }
}

fn read_registers(edit input: Cursor, words: Words) -> List<u64> {
  var registers = List<u64>()
  for _ in 0..input.varint_size() { registers.push(words.load(input.bytes(words.width.bytes))) }
  registers
}
