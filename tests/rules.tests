// The rules in NOTES.md, on random machines.

import crashdump { BudgetTooSmall, Dump, Entry, Item, Options, Scratch, Span }
import ./helpers { Block, has, written, written_with }
import ./samples { Sample, addresses_of, goes_downward }

// How much of a budget is left after the registers. All of a sample's memory fits in the greatest.
type Spare = Int where 0 <= it <= 2200

fn with_and_without_items(seed: Int) -> Sample { each(Sample(seed), Sample.with_items(seed)) }

// Runs `check` on the dumps from a Scratch that's large enough, and from one that's much too small.
fn for_both_scratches(sample: Sample, budget: Size, check: fn([u8])) {
  check(sample.written(budget))
  var scratch = Scratch<2>()
  check(sample.written_with(edit scratch, budget))
}

test "each byte is the original or is missing for a true reason" (seed: Int, spare: Spare) {
  sample = with_and_without_items(seed)
  budget = sample.least_budget() + spare
  for_both_scratches(sample, budget, bytes => {
    dump = crashdump.read(bytes)
    expect bytes.size <= budget and dump.registers == sample.registers
    gaps = dump.left_out()
    for address in sample.addresses() {
      reason = sample.reason_at(address)
      listed = gaps.filter(gap => gap.span.has(address)).map(gap => gap.reason)
      byte = dump.byte_at(address) catch missing {
        expect missing.address == address and listed == [missing.reason]
        expect missing.reason == reason or missing.reason == :unknown
        continue
      }

      expect byte == sample.byte_at(address) and reason == :not_chosen and listed.is_empty()
    }
  })
}

test "given room, the map has a reason for everything" (seed: Int) {
  var sample = Sample(seed)
  sample.options.map_bytes = 999
  budget = sample.least_budget() + 1450
  dump = crashdump.read(sample.run(machine => written(machine, budget, sample.options)))
  expect dump.left_out().all(gap => gap.reason != :unknown)
}

type Limit = Int where 0 <= it <= 60
type PageSize = Int where 1 <= it <= 100

test "how memory is cut into regions changes no reason, and costs no room" (
  seed: Int,
  limit: Limit,
  page_size: PageSize,
) {
  var sample = Sample(seed)
  sample.options.map_bytes = limit

  var blocks = List<Block>()
  for block in sample.blocks {
    for at in 0..block.bytes.size by page_size {
      bytes = block.bytes[at..].first_items(page_size)
      blocks.push(Block { start: block.start + u64(at), bytes, is_in_image: block.is_in_image })
    }
  }

  expect Sample { ..sample, blocks }.run(machine => written(machine, 9999, sample.options))
    == sample.run(machine => written(machine, 9999, sample.options))
}

test "what private memory holds makes no difference" (seed: Int, spare: Spare, change: u8) {
  sample = with_and_without_items(seed)
  budget = sample.least_budget() + spare
  var other = copy sample
  for edit block in other.blocks {
    for i in 0..block.bytes.size {
      if sample.reason_at(block.start + u64(i)) == :private { block.bytes[i] ^= change | 1 }
    }
  }

  expect other.written(budget) == sample.written(budget)
}

test "wherever a lost stack pointer is, the oldest frames aren't passed over" (
  seed: Int,
  spare: Spare,
  distance: u16,
) {
  var sample = Sample(seed)
  (stack, options, width) = (sample.stack, sample.options, sample.cpu.words.width)
  pointer = each(stack.first -% 1 -% distance, stack.last +% 2 +% distance, 0, u64.max_value())
    & width.largest
  if stack.has(pointer) or pointer.checked_sub(1) == stack.last { return }
  sample.registers[sample.cpu.stack_pointer] = pointer

  budget = sample.least_budget() + spare
  bytes = sample.run(machine => written(machine, budget, options))
  dump = crashdump.read(bytes)
  oldest = sample.addresses().filter(address => {
    stack.has(address) and stack.last - address < u64(options.stack_bytes)
  })

  if oldest.all(address => has(dump, address) or sample.reason_at(address) != :not_chosen) {
    return
  }

  // Some are missing, so the budget has to be spent, on nothing else but the top of the stack, the
  // frame records, and gaps of two bytes beside those.
  others = dump.saved.sum(range => range.bytes.size) - oldest.count(address => has(dump, address))
  expect bytes.size >= budget - 11
  expect others <= options.stack_bytes + options.frames * (2 * width.bytes + 4) + 2
}

test "given room, a dump that has any of the live stack has all that can be saved" (seed: Int) {
  sample = with_and_without_items(seed)
  dump = crashdump.read(sample.written(9999))
  live = sample.live_addresses()
  expect live.all(address => has(dump, address)) or not live.any(address => has(dump, address))
}

test "every budget is kept, to the byte" (seed: Int) {
  sample = Sample(seed)
  sample.run(machine => {
    whole = written(machine, 9999, sample.options).size
    needed = sample.least_budget()
    expect written(machine, needed - 1, sample.options) fails BudgetTooSmall { needed }
    for budget in needed..needed + 275 {
      // What's left over is too little for another header and one byte.
      expect min(whole, budget - 11) <= written(machine, budget, sample.options).size <= budget
    }
  })
}

fn expect_no_waste<n>(sample: Sample, budget: Size, edit scratch: Scratch<n>) {
  bytes = sample.written_with(edit scratch, budget)
  if bytes.size >= budget - 11 { return }

  for range in crashdump.read(bytes).saved {
    for neighbor in [range.span.first.checked_sub(1), range.span.last.checked_add(1)] {
      if neighbor is some(address) { expect sample.reason_at(address) != :not_chosen }
    }
  }
}

test "with any Scratch, the budget is spent unless no range can grow" (seed: Int, spare: Spare) {
  sample = Sample(seed)
  budget = sample.least_budget() + spare
  var one = Scratch<1>(), two = Scratch<2>(), eight = Scratch<8>()
  expect_no_waste(sample, budget, edit one)
  expect_no_waste(sample, budget, edit two)
  expect_no_waste(sample, budget, edit eight)
}

fn expect_no_silent_loss<n>(sample: Sample, budget: Size, edit scratch: Scratch<n>) {
  bytes = sample.written_with(edit scratch, budget)
  expect crashdump.read(bytes).scratch_ran_out or bytes == sample.written(budget)
}

test "a small Scratch gives the same dump as a large one, or says that it ran out" (
  seed: Int,
  spare: Spare,
) {
  sample = with_and_without_items(seed)
  budget = sample.least_budget() + spare
  var two = Scratch<2>(), eight = Scratch<8>()
  expect_no_silent_loss(sample, budget, edit two)
  expect_no_silent_loss(sample, budget, edit eight)
}

test "a Scratch keeps nothing from its last use" (earlier: Int, seed: Int, spare: Spare) {
  (other, sample) = (Sample(earlier), Sample(seed))
  budget = max(other.least_budget(), sample.least_budget()) + spare
  var used = Scratch<8>(), fresh = Scratch<8>()
  _ = other.run(machine => written_with(machine, edit used, budget))
  expect sample.run(machine => written_with(machine, edit used, budget, filler: 0))
    == sample.run(machine => written_with(machine, edit fresh, budget, filler: 0xff))
}

test "an item's contents are its own bytes, up to the first that's missing" (
  seed: Int,
  spare: Spare,
) {
  sample = Sample.with_items(seed)
  for_both_scratches(sample, sample.least_budget() + spare, bytes => {
    dump = crashdump.read(bytes)
    for i, entry in dump.items {
      item = sample.sound_items()[i]
      contents = dump.contents(entry)
      order = addresses_of(item, contents.bytes.size + 1).map(address => u64(address))
      saved = order[..contents.bytes.size]
      original = saved.filter_map(address => sample.byte_at(address))
      expect contents.bytes == if goes_downward(item) { original.reversed() } else { original }
      expect saved.all(address => has(dump, address))
      expect contents.missing?.address == order.get(saved.size)
      if contents.missing is some(missing) {
        expect not has(dump, missing.address)
        expect missing.reason == sample.reason_at(missing.address) or missing.reason == :unknown
      }
    }
  })
}

test "sound items are listed in order, for as long as there's room" (seed: Int) {
  var sample = Sample.with_items(seed)
  sample.options = Options { stack_bytes: 0, frames: 0, map_bytes: 0 }
  sound =
    sample.sound_items().map(item => Entry { tag: item.tag, kind: item.kind, span: item.span })
  largest_entry = if sample.cpu.words.width == :bits32 { 20 } else { 35 }
  for spare in 0..=largest_entry * sound.size {
    dump = crashdump.read(sample.written(sample.least_budget() + spare))
    expect dump.items == sound[..dump.items.size] and dump.items.size >= spare / largest_entry
    expect dump.item_was_dropped == (dump.items.size < sample.items.size)
  }
}

test "a word that's read gives the same dump as its value, or else as an item that's too wide" (
  seed: Int,
  spare: Spare,
) {
  sample = Sample.with_items(seed)
  too_wide = Item { tag: 0, kind: :log(1 << 32), span: Span(0, 1), limit: 1 }

  // Nothing is too wide for a 64-bit machine, so there an item that can't be read stays as it is.
  is_narrow = sample.cpu.words.width == :bits32
  items =
    sample.items.map(item => sample.made_direct(item) else if is_narrow { too_wide } else { item })
  direct = Sample { ..sample, items }
  budget = sample.least_budget() + each(spare, spare / 16)
  var small = Scratch<2>()
  expect sample.written(budget) == direct.written(budget)
  expect sample.written_with(edit small, budget) == direct.written_with(edit small, budget)
}

// Whether two dumps give the same reason for an address, if both are missing it.
fn agree_on(a: Dump, b: Dump, address: u64) -> Bool {
  _ = a.byte_at(address) catch missing {
    _ = b.byte_at(address) catch other { return missing == other }
  }

  true
}

test "items cost neither the top of the stack, the oldest frames nor the map" (
  seed: Int,
  spare: Spare,
) {
  sample = Sample.with_items(seed)
  budget = sample.least_budget() + spare / 8
  with_items = crashdump.read(sample.written(budget))
  without = crashdump.read(Sample { ..sample, items: [] }.written(budget))

  (stack, size) = (sample.stack, u64(sample.options.stack_bytes))
  pointer = sample.registers[sample.cpu.stack_pointer]
  is_lost = not stack.has(pointer) and pointer.checked_sub(1) != stack.last
  top = max(stack.first, pointer.saturating_sub(u64(sample.cpu.red_zone)))
  for address in sample.addresses() {
    comes_first = if is_lost { stack.last -% address < size } else { address -% top < size }
    if stack.has(address) and comes_first {
      expect has(with_items, address) or not has(without, address)
    }

    expect agree_on(with_items, without, address)
  }
}
