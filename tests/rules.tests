// The rules in NOTES.md, on random machines.

import crashdump { BudgetTooSmall, Missing, Scratch }
import ./helpers { has, written }
import ./samples { Block, Sample }

// How much of a budget is left after the registers. All of a sample's memory fits in the greatest.
type Spare = Int where 0 <= it <= 2200

// Runs `check` on the dumps from a Scratch that's large enough, and from one that's much too small.
fn for_both_scratches(sample: Sample, budget: Size, check: fn([u8])) {
  check(sample.run(machine => written(machine, budget, sample.options)))
  var out = List.filled(budget, u8(0)), scratch = Scratch<2>()
  size = sample.run(machine => crashdump.write(machine, edit scratch, edit out, sample.options))
  check(out[..size])
}

test "each byte is the original or is missing for a true reason" (seed: Int, spare: Spare) {
  sample = Sample(seed)
  budget = sample.least_budget() + spare
  for_both_scratches(sample, budget, bytes => {
    dump = crashdump.read(bytes)
    expect bytes.size <= budget and dump.registers == sample.registers
    gaps = dump.left_out()
    for address in sample.addresses() {
      reason = sample.reason_at(address)
      listed = gaps.filter(gap => gap.span.has(address)).map(gap => gap.reason)
      byte = dump.byte_at(address) catch missing {
        expect missing.address == address and listed == [missing.reason]
        expect missing.reason == reason or missing.reason == :unknown
        continue
      }

      expect byte == sample.byte_at(address) and reason == :not_chosen and listed.is_empty()
    }
  })
}

test "given room, the map has a reason for everything" (seed: Int) {
  var sample = Sample(seed)
  sample.options.map_bytes = 999
  budget = sample.least_budget() + 1450
  dump = crashdump.read(sample.run(machine => written(machine, budget, sample.options)))
  expect dump.left_out().all(gap => gap.reason != :unknown)
}

type Limit = Int where 0 <= it <= 60
type PageSize = Int where 1 <= it <= 100

test "how memory is cut into regions changes no reason, and costs no room" (
  seed: Int,
  limit: Limit,
  page_size: PageSize,
) {
  var sample = Sample(seed)
  sample.options.map_bytes = limit

  var blocks = List<Block>()
  for block in sample.blocks {
    for at in 0..block.bytes.size by page_size {
      bytes = block.bytes[at..].first_items(page_size)
      blocks.push(Block { start: block.start + u64(at), bytes, is_in_image: block.is_in_image })
    }
  }

  expect Sample { ..sample, blocks }.run(machine => written(machine, 9999, sample.options))
    == sample.run(machine => written(machine, 9999, sample.options))
}

test "what private memory holds makes no difference" (seed: Int, spare: Spare, change: u8) {
  sample = Sample(seed)
  budget = sample.least_budget() + spare
  var other = copy sample
  for edit block in other.blocks {
    for i in 0..block.bytes.size {
      if sample.reason_at(block.start + u64(i)) == :private { block.bytes[i] ^= change | 1 }
    }
  }

  expect other.run(machine => written(machine, budget, sample.options))
    == sample.run(machine => written(machine, budget, sample.options))
}

test "wherever a lost stack pointer is, the oldest frames aren't passed over" (
  seed: Int,
  spare: Spare,
  distance: u16,
) {
  var sample = Sample(seed)
  (stack, options, width) = (sample.stack, sample.options, sample.cpu.words.width)
  pointer = each(stack.first -% 1 -% distance, stack.last +% 2 +% distance, 0, u64.max_value())
    & width.largest
  if stack.has(pointer) or pointer.checked_sub(1) == stack.last { return }
  sample.registers[sample.cpu.stack_pointer] = pointer

  budget = sample.least_budget() + spare
  bytes = sample.run(machine => written(machine, budget, options))
  dump = crashdump.read(bytes)
  oldest = sample.addresses().filter(address => {
    stack.has(address) and stack.last - address < u64(options.stack_bytes)
  })

  if oldest.all(address => has(dump, address) or sample.reason_at(address) != :not_chosen) {
    return
  }

  // Some are missing, so the budget has to be spent, on nothing else but the top of the stack, the
  // frame records, and gaps of two bytes beside those.
  others = dump.saved.sum(range => range.bytes.size) - oldest.count(address => has(dump, address))
  expect bytes.size >= budget - 11
  expect others <= options.stack_bytes + options.frames * (2 * width.bytes + 4) + 2
}

test "every budget is kept, to the byte" (seed: Int) {
  sample = Sample(seed)
  sample.run(machine => {
    whole = written(machine, 9999, sample.options).size
    needed = sample.least_budget()
    expect written(machine, needed - 1, sample.options) fails BudgetTooSmall { needed }
    for budget in needed..needed + 275 {
      // What's left over is too little for another header and one byte.
      expect min(whole, budget - 11) <= written(machine, budget, sample.options).size <= budget
    }
  })
}

fn expect_no_waste<n>(sample: Sample, budget: Size, edit scratch: Scratch<n>) {
  var out = List.filled(budget, u8(0))
  size = sample.run(machine => crashdump.write(machine, edit scratch, edit out, sample.options))
  if size >= budget - 11 { return }

  for range in crashdump.read(out[..size]).saved {
    for neighbor in [range.span.first.checked_sub(1), range.span.last.checked_add(1)] {
      if neighbor is some(address) { expect sample.reason_at(address) != :not_chosen }
    }
  }
}

test "with any Scratch, the budget is spent unless no range can grow" (seed: Int, spare: Spare) {
  sample = Sample(seed)
  budget = sample.least_budget() + spare
  var one = Scratch<1>(), two = Scratch<2>(), eight = Scratch<8>()
  expect_no_waste(sample, budget, edit one)
  expect_no_waste(sample, budget, edit two)
  expect_no_waste(sample, budget, edit eight)
}

fn expect_no_silent_loss<n>(sample: Sample, budget: Size, edit scratch: Scratch<n>) {
  var out = List.filled(budget, u8(0))
  size = sample.run(machine => crashdump.write(machine, edit scratch, edit out, sample.options))
  if crashdump.read(out[..size]).scratch_ran_out { return }
  expect out[..size] == sample.run(machine => written(machine, budget, sample.options))
}

test "a small Scratch gives the same dump as a large one, or says that it ran out" (
  seed: Int,
  spare: Spare,
) {
  sample = Sample(seed)
  budget = sample.least_budget() + spare
  var two = Scratch<2>(), eight = Scratch<8>()
  expect_no_silent_loss(sample, budget, edit two)
  expect_no_silent_loss(sample, budget, edit eight)
}

test "a Scratch keeps nothing from its last use" (earlier: Int, seed: Int, spare: Spare) {
  (other, sample) = (Sample(earlier), Sample(seed))
  budget = max(other.least_budget(), sample.least_budget()) + spare
  var used = Scratch<8>(), fresh = Scratch<8>()
  var first = List.filled(budget, u8(0)), second = List.filled(budget, u8(0xff))
  _ = other.run(machine => crashdump.write(machine, edit used, edit first))
  first.truncate(sample.run(machine => crashdump.write(machine, edit used, edit first)))
  second.truncate(sample.run(machine => crashdump.write(machine, edit fresh, edit second)))
  expect first == second
}
