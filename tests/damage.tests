import crashdump { Entry, Span }
import crc
import ./helpers { Crash, with_checksum, written }
import ./samples { Sample }

fn real_dump() -> List<u8> {
  sample = Sample(1)
  sample.run(machine => written(machine, sample.least_budget() + 275))
}

test "a dump that's cut short or padded is refused" {
  bytes = real_dump()
  expect crashdump.read(bytes) succeeds
  for size in 0..2 { expect crashdump.read(bytes[..size]) fails :not_a_dump }
  for size in 2..bytes.size { expect crashdump.read(bytes[..size]) fails :bad_checksum }
  expect crashdump.read(bytes + [0]) fails :bad_checksum
}

test "a dump that still has its transport's CRC-32 on the end is refused" {
  // For a few of these, the dump's own checksum looks like one more range.
  for value in 0..2000 {
    bytes = Crash { pointer: 0x2000_f000, other_registers: [u64(value)] }.written(60)
    expect crashdump.read(concat([bytes, crc.crc32(0, bytes).le_bytes()])) fails _
  }
}

test "the checksum notices whatever a transport adds" (seed: Int, padding: List<u8>) {
  sample = Sample(seed)
  padded = sample.run(machine => written(machine, sample.least_budget() + 60)) + padding
  if not padding.is_empty() { expect crashdump.read(padded) fails :bad_checksum }

  // Transports differ in whether they invert a CRC-32 before and after, and in how they store it.
  sum = crc.crc32(each(u32(0), 0xffff_ffff), padded) ^ each(u32(0), 0xffff_ffff)
  for trailer in [sum.le_bytes(), sum.be_bytes()] {
    expect crashdump.read(concat([padded, trailer])) fails :bad_checksum
  }
}

test "a dump with any bit flipped is refused" {
  for at in 0..real_dump().size {
    var bytes = real_dump()
    for bit in 0..8 {
      bytes[at] ^= u8(1) << bit
      if at < 2 {
        expect crashdump.read(bytes) fails :not_a_dump
      } else {
        expect crashdump.read(bytes) fails :bad_checksum
      }

      bytes[at] ^= u8(1) << bit
    }
  }
}

fn forged(after_magic: [u8]) -> List<u8> { with_checksum(concat([[0xcd, 2], after_magic])) }

test "impossible contents are refused, even with a good checksum" {
  expect crashdump.read(forged([0, 0, 0, 5, 0, 9, 2, 0, 9])).saved.size == 2

  cases: List<List<u8>> = [
    [32, 0, 0],                                        // An unknown flag.
    [0, 0xff, 0xff, 0xff, 0xff, 0x7f, 0],              // More registers than bytes.
    [0, 0, 5, 0, 0],                                   // An unknown kind of memory.
    [0, 0, 4, 0xff, 0xff, 0xff, 0xff, 0x0f, 4, 0, 0],  // A map that goes past the last address.
    [0, 0, 4, 0],                                      // A map with no end.
    [0, 0, 0, 5, 1, 9],                                // A range with too few bytes.
    [0, 0, 0, 5, 0, 9, 0, 0, 8],                       // Two values for one address.
    [0, 0, 0, 5, 0, 9, 1, 0, 8],                       // Two ranges that touch.
    [0, 0, 0, 0xff, 0xff, 0xff, 0xff, 0x0f, 1, 9, 9],  // A range that goes past the last address.
  ]

  for case in cases { expect crashdump.read(forged(case)) fails :malformed }
}

test "impossible entries are refused too" {
  expect crashdump.read(forged([8, 0, 0, 2, 9, 5, 3, 7, 0])).items
    == [Entry { tag: 9, kind: :log(7), span: Span(5, 4) }]

  cases: List<List<u8>> = [
    [4, 9, 5, 3, 7, 0],                             // An unknown kind of item.
    [1, 9, 5, 3],                                   // Entries with no end.
    [1, 0x80, 0x80, 4, 5, 3, 0],                    // A tag of 65,536.
    [1, 9, 0xff, 0xff, 0xff, 0xff, 0x0f, 1, 0],     // A span that goes past the last address.
    [2, 9, 5, 3, 0x80, 0x80, 0x80, 0x80, 0x10, 0],  // A count that doesn't fit a word.
    [3, 9, 5, 3, 0x80, 0x80, 0x80, 0x80, 0x10, 0],  // A pointer that doesn't.
  ]

  for case in cases {
    expect crashdump.read(forged(concat([[8, 0, 0], case]))) fails :malformed
  }
}
