// Pointers to memory that has since been saved don't crowd others out of a Scratch of 128.

import crashdump { Item, Scratch, Span }
import ./helpers { Crash, has_all }

const pool = Span(0x2000_2000, 3072)
const whole_pool = Item { tag: 0, kind: :block, span: pool, limit: 3072 }
const outside: u32 = 0x2000_8000

fn expect_no_crowding(crash: Crash, budget: Size) {
  var large = Scratch<4096>()
  bytes = crash.written(budget)
  dump = crashdump.read(bytes)
  expect has_all(dump, pool.first, pool.last) and has_all(dump, outside, outside + 15)
  expect bytes == crash.written_with(edit large, budget) and not dump.scratch_ran_out
}

test "a pool of linked nodes doesn't hide what the last one points to" {
  var crash = Crash { items: [whole_pool] }
  for node in pool.first..pool.last by 16 { crash.store(node, u32(node + 16)) }
  crash.store(pool.last - 15, outside)
  expect_no_crowding(crash, 4096)
}
