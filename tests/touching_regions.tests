// A piece of the search goes on across regions that touch.

import crashdump { Span }
import random
import ./helpers { Crash, has_all, ram_start }

// The stack has more targets than there's room for, so nothing with a worse score is saved.
pub fn crowded() -> Crash {
  var crash = Crash { other_registers: [0x2000_1ffc], cuts: [0x2000_2000] }
  for i in 0..64 {
    crash.store(crash.pointer + u64(4 * i), u64(0x2000_4000 + 0x100 * i))
  }

  crash
}

test "a pointer's target isn't cut short where two regions touch" {
  expect has_all(crowded().dump(1024), 0x2000_1ffc, 0x2000_200b)
  expect crowded().written(1024) == Crash { ..crowded(), cuts: [] }.written(1024)
}

type Budget = Int where 300 <= it <= 2000

// Pointers and secrets are whole words, so there's no small gap, which is only filled in one
// region.
test "however the RAM is cut into regions, the search gives the same dump" (
  seed: Int,
  budget: Budget,
) {
  var rng = random.new(seed), crash = Crash {}
  words = List.filled_by(1024, i => ram_start + 0xf000 + u64(4 * i))
  for _ in 0..200 { crash.store(words[rng.below(1024)], words[rng.below(1024)]) }

  crash.private = List.filled_by(rng.below(4), _ => Span(words[rng.below(1024)], 4))

  // Some regions are empty, and many are shorter than a piece.
  cuts = List.filled_by(rng.below(1000), _ => words[0] + u64(rng.below(4096))).sorted()
  expect Crash { ..crash, cuts }.written(budget) == crash.written(budget)
}
