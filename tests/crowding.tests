// Pointers to memory that has since been saved don't crowd others out of a Scratch of 128.

import crashdump { Item, ItemKind, Scratch, Span }
import random
import ./helpers { Crash, has_all, saved_spans }

const pool = Span(0x2000_2000, 3072)
const whole_pool = Item { tag: 0, kind: :block, span: pool, limit: 3072 }
const outside: u64 = 0x2000_8000

fn expect_no_crowding(crash: Crash, budget: Size) {
  var large = Scratch<4096>()
  bytes = crash.written(budget)
  dump = crashdump.read(bytes)
  expect has_all(dump, pool.first, pool.last) and has_all(dump, outside, outside + 15)
  expect bytes == crash.written_with(edit large, budget) and not dump.scratch_ran_out
}

test "a pool of linked nodes doesn't hide what the last one points to" {
  var crash = Crash { items: [whole_pool] }
  for node in pool.first..pool.last by 16 { crash.store(node, node + 16) }
  crash.store(pool.last - 15, outside)
  expect_no_crowding(crash, 4096)
}

// With the stack pointer, the pool's own and `outside`, at most 96 pointers are then waiting.
type Others = Int where 0 <= it <= 86

test "however a pool is linked and listed, three quarters of the Scratch is left for other pointers" (
  seed: Int,
  others: Others,
) {
  var rng = random.new(seed)
  kinds: List<ItemKind> = [:block, :log(3072), :task(pool.first), :task(0)]
  var crash = Crash { items: [Item { ..whole_pool, kind: kinds[rng.below(4)] }] }

  // Each link is to a word that's saved in the next turn, or already has been.
  spacing = [4, 8, 16, 24][rng.below(4)]
  for at in pool.first + 16..pool.last - 16 by spacing {
    crash.store(at, [at - 16, at + 16][rng.below(2)])
  }

  // The others are in the top of the stack or in the pool.
  for i in 0..others {
    holder =
      [crash.pointer + u64(4 * rng.below(64)), pool.first + u64(4 * rng.below(768))][rng.below(2)]
    crash.store(holder, outside + u64(64 * (i + 1)))
  }

  crash.store([pool.first, pool.last - 3][rng.below(2)], outside)
  expect_no_crowding(crash, 6144)
}

type Roots = Int where 100 <= it <= 200

test "a Scratch that was full of pointers into a pool has room again once that's saved" (
  roots: Roots,
) {
  var crash = Crash { pointer: 0x2000_fe00, items: [whole_pool] }
  for i in 0..roots {
    node = pool.first + u64(12 * i)
    if i < 100 {
      crash.store(crash.pointer + u64(4 * i), node)
    } else {
      crash.other_registers.push(node)
    }
  }

  crash.store(pool.last - 3, outside)
  expect has_all(crash.dump(6144), outside, outside + 15)
}

test "a Scratch that was crowded in one dump makes room as soon as it can in the next" {
  var scratch = Scratch<128>()
  crowded = Crash { other_registers: List.filled_by(200, i => 0x2000_4000 + u64(0x40 * i)) }
  first = crowded.dump_with(edit scratch, 814)
  expect first.saved.is_empty() and first.scratch_ran_out

  // The registers fill the Scratch with pointers to the top of the stack, which is saved next.
  var crash = Crash { other_registers: List.filled_by(127, i => 0x2000_ff01 + u64(i)) }
  crash.store(0x2000_ff00, 0x2000_3000)
  bytes = crash.written_with(edit scratch, 1024)
  second = crashdump.read(bytes)
  expect bytes == crash.written(1024) and not second.scratch_ran_out
  expect saved_spans(second) == [
    Span { first: 0x2000_2fe0, last: 0x2000_3099 },
    Span { first: 0x2000_fee0, last: 0x2000_ffff },
  ]
}
