// A crash handler marks a session key as private, whatever its size.

import crashdump { Missing, Span }
import ./helpers { Board, has, top }

const key: u64 = 0x14000

fn private_for(key_size: u64) -> List<Span> { [Span(key, Int(key_size))] }

test "a key of size 0 hides nothing, and doesn't lose the dump" {
  dump = Board { registers: [top, key], private: private_for(0) }.dump(200)
  expect has(dump, top) and has(dump, key)
}

test "any other key is left out" {
  dump = Board { registers: [top, key, key + 16], private: private_for(16) }.dump(200)
  expect dump.byte_at(key + 15) fails Missing { .. }
  expect not has(dump, key) and has(dump, key + 16)
}
