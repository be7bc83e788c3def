// What a dump says about the machine that it came from.

part reader

must not panic

import crc
import cursor { Cursor }
import ./format { checksum_size, header_size }
import ./span { Span }
import ./words { Words }

pub type Dump {
  pub readonly words: Words,
  pub readonly registers: List<u64>,
  pub readonly saved: List<Saved>,

  // The writer passed over some memory because its Scratch was too small, not its budget.
  pub readonly scratch_ran_out: Bool,
}
  claim are_apart(@saved)

pub data Saved { span: Span, bytes: List<u8> }
  where bytes.size >= 1 and span.last - span.first == u64(bytes.size - 1)

// The first address that was asked for and isn't in the dump.
pub data Missing { address: u64 }

Missing is Shown {
  fn text(self) -> Text { "the byte at {@address.hex(8)} isn't in the dump" }
}

pub fn Dump.byte_at(self, address: u64) -> u8 fails Missing {
  claim succeeds == @has(address)
  claim if succeeds { @holds(address, result) }

  rest = @bytes_from(address)
  rest.first() else fail Missing { address }
}

// Returns all of the bytes that were asked for, or else fails.
pub fn Dump.bytes_at(self, address: u64, size: Size) -> [u8] fails Missing {
  claim if succeeds {
    result.size == size and every i, byte in result { @holds(address + i, byte) }
  }

  if i128(address) + i128(size) > i128(@words.width.largest) + 1 { fail Missing { address } }
  rest = @bytes_from(address)
  if rest.size < size { fail Missing { address: address + u64(rest.size) } }
  rest[..size]
}

// Returns a word of the machine's own width and byte order, such as a pointer.
pub fn Dump.word_at(self, address: u64) -> u64 fails Missing {
  @words.load(@bytes_at(address, @words.width.bytes))
}

// Returns the saved bytes from this address up to the next that's missing.
fn Dump.bytes_from(self, address: u64) -> [u8] {
  index = @saved.partition_point(range => range.span.last < address)
  range = @saved.get(index) else return []
  if address < range.span.first { [] } else { range.bytes[Int(address - range.span.first)..] }
}

spec fn Dump.has(self, address: Int) -> Bool {
  any range in @saved { range.span.first <= address <= range.span.last }
}

spec fn Dump.holds(self, address: Int, byte: u8) -> Bool {
  any range in @saved {
    range.span.first <= address <= range.span.last
      and range.bytes[address - range.span.first] == byte
  }
}

// Whether the ranges are in order, and no two touch.
spec fn are_apart(ranges: [Saved]) -> Bool {
  every j in 0..ranges.size {
    every i in 0..j { ranges[i].span.last + 1 < ranges[j].span.first }
  }
}
