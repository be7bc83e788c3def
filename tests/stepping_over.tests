// The search steps over bytes that can't be saved, if they have live stack on both sides.
// private.tests has the examples where those bytes are a secret.

import crashdump { Missing, Reason, Span }
import ./helpers { Block, Crash, saved_spans }

test "bytes of the live stack that are unmapped or in the image are stepped over" {
  hole = Span(0x2000_fa40, 16)
  reason: Reason = each(:unmapped, :in_image)
  var crash = Crash { pointer: 0x2000_f800, holes: [hole] }
  if reason == :in_image {
    crash.other_blocks = [
      Block { start: hole.first, bytes: List.filled(16, u8(7)), is_in_image: true },
    ]
  }

  dump = crash.dump(4096)
  expect saved_spans(dump) == [
    Span { first: 0x2000_f01c, last: 0x2000_fa3f },
    Span { first: 0x2000_fa50, last: 0x2000_ffff },
  ]
  expect dump.byte_at(hole.first) fails Missing { address: hole.first, reason }
}
