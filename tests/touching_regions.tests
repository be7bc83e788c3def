// A piece of the search goes on across regions that touch.

import crashdump { Span }
import ./helpers { Crash, has, has_all }

// The stack has more targets than there's room for, so nothing with a worse score is saved.
fn crowded() -> Crash {
  var crash = Crash { other_registers: [0x2000_1ffc], cuts: [0x2000_2000] }
  for i in 0..64 {
    crash.store(crash.pointer + u64(4 * i), u32(0x2000_4000 + 0x100 * i))
  }

  crash
}

test "a pointer's target isn't cut short where two regions touch" {
  expect has_all(crowded().dump(1024), 0x2000_1ffc, 0x2000_200b)
  expect crowded().written(1024) == Crash { ..crowded(), cuts: [] }.written(1024)
}

test "it still ends at a private byte in the second region" {
  dump = Crash { ..crowded(), private: [Span(0x2000_2004, 1)] }.dump(1024)
  expect has_all(dump, 0x2000_1ffc, 0x2000_2003) and not has(dump, 0x2000_2005)
}
