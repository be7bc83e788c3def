// A slow, plain version of the choice. It knows nothing of budgets, ranges or queues, and just
// lists every address in the order that it's worth saving. A dump has to hold the start of that
// list.

import crashdump { Item }
import ./samples { Sample, addresses_of, goes_downward }

type Way = pointer | after | before
type Source = root | item | search(Int)
data Candidate { score: Int, way: Way, address: i128 }

// Addresses are i128s, so that the model can step off either end of memory.
type Model {
  sample: Sample,
  live: List<i128>,
  order: Set<i128> = Set(),
  candidates: List<Candidate> = [],
}

// Only the items that have entries take turns.
fn order_of_worth(sample: Sample, listed: [Item]) -> List<u64> {
  var model = Model { sample, live: sample.live_addresses().map(address => i128(address)) }
  for value in sample.registers { model.add_pointer(i128(value), 0) }
  model.save_top()
  model.save_frames()
  model.save_oldest()
  model.save_items(listed)
  while model.candidates.find_min_by(each => (each.score, Int(each.way))) is some(best) {
    model.visit(model.candidates.remove(best))
  }

  model.order.keys().map(address => u64(address))
}

fn Model.word(self) -> i128 { i128(@sample.cpu.words.width.bytes) }

// The block that an address is in, if it may be saved.
fn Model.open_block(self, address: i128) -> Int? {
  real = try u64.of(address)
  if @sample.reason_at(real) == :not_chosen { @sample.block_at(real) } else { none }
}

fn Model.is_free(self, address: i128) -> Bool {
  @open_block(address) is not none and not @order.has(address)
}

fn Model.is_free_in_block_of(self, address: i128, other: i128) -> Bool {
  @is_free(address) and @open_block(address) == @open_block(other)
}

fn Model.word_at(self, address: i128) -> i128? {
  var value = i128(0)
  for i in 0..Int(@word()) {
    at = address + if @sample.cpu.words.order == :big { i128(i) } else { @word() - 1 - i128(i) }
    _ = try @open_block(at)
    value = value * 256 + i128(try @sample.byte_at(u64(at)))
  }

  value
}

fn Model.top(self) -> i128? {
  (pointer, limit) = (i128(@sample.registers[@sample.cpu.stack_pointer]), i128(@sample.stack.first))
  if pointer > i128(@sample.stack.last) + 1 { return none }
  min(pointer, max(pointer - i128(@sample.cpu.red_zone), limit))
}

fn Model.save_top(edit self) {
  top = @top() else return
  last = i128(min(@sample.stack.last, @sample.extent().last))
  @save_upward(top, last, @sample.options.stack_bytes)
}

fn Model.save_upward(edit self, first: i128, last: i128, most: Size) {
  limit = i128(@sample.stack.first)
  var addresses = List<i128>(), at = first
  while addresses.size < most and at <= last {
    reason = @sample.reason_at(u64(at))
    if reason == :not_chosen { addresses.push(at) }
    is_lost = at < limit and reason != :not_chosen and (at == first or reason != :private)
    at = if is_lost { limit } else { max(at + 1, i128(@sample.extent().first)) }
  }

  @save_all(addresses, :after, :root)
}

fn Model.save_frames(edit self) {
  register = @sample.cpu.frame_pointer else return
  var frame = i128(@sample.registers[register]), floor = @top() else i128(@sample.stack.first)
  for _ in 0..@sample.options.frames {
    end = frame + 2 * @word()
    if frame < max(floor, 1) or frame % @word() != 0 or end > i128(@sample.stack.last) + 1 {
      return
    }

    caller = @word_at(frame) else return
    @save_upward(frame, min(end - 1, i128(@sample.extent().last)), Int(end - frame))
    (floor, frame) = (frame + 1, caller)
  }
}

fn Model.save_oldest(edit self) {
  pointer = i128(@sample.registers[@sample.cpu.stack_pointer])
  (first, last) = (i128(@sample.stack.first), i128(@sample.stack.last))
  if first <= pointer <= last + 1 { return }
  addresses = List.filled_by(@sample.options.stack_bytes, i => last - i128(i))
  @save_all(addresses.filter(address => address >= first), :before, :root)
}

fn Model.save_items(edit self, items: [Item]) {
  orders = items.map(item => addresses_of(item, item.limit))
  for done in 0..(orders.map(order => order.size).max() else 0) by 16 {
    for i, order in orders {
      turn = order[min(done, order.size)..].first_items(16)
      @save_all(turn, if goes_downward(items[i]) { :before } else { :after }, :item)
    }
  }
}

// The addresses go upward if the way is `after`, and downward if it's `before`.
fn Model.save_all(edit self, addresses: [i128], way: Way, source: Source) {
  direction = if way == :before { i128(-1) } else { i128(1) }
  var at = 0
  while at < addresses.size {
    var size = 1
    if @is_free(addresses[at]) {
      while addresses.get(at + size) == addresses[at] + direction * i128(size)
          and @is_free_in_block_of(addresses[at + size], addresses[at]) {
        size += 1
      }

      (start, end) = (addresses[at], addresses[at + size - 1])
      @save(min(start, end), max(start, end), way, source)
    }

    at += size
  }
}

// Saves up to four words, from a candidate's address outward, whichever blocks they're in.
fn Model.visit(edit self, candidate: Candidate) {
  if not @is_free(candidate.address) { return }
  home = candidate.address / @word()
  var first = candidate.address, last = candidate.address
  if candidate.way == :before {
    while @is_free(first - 1) and (first - 1) / @word() > home - 4 { first -= 1 }
  } else {
    while @is_free(last + 1) and (last + 1) / @word() < home + 4 { last += 1 }
  }

  @save(first, last, candidate.way, :search(candidate.score))
}

fn Model.save(edit self, from: i128, to: i128, way: Way, source: Source) {
  score = if source is :search(own) { own } else { 0 }
  next_score = if source == :root { 0 } else { score + 2 }
  first = from - @small_gap(from, -1)
  last = to + @small_gap(to, 1)
  addresses = List.filled_by(Int(last - first) + 1, i => first + i128(i))
  @order.extend(if way == :before { addresses.reversed() } else { addresses })

  for address in addresses {
    is_stale = @top() is some(top) and i128(@sample.stack.first) <= address < top
    if address % @word() == 0 and not is_stale and @word_at(address) is some(value) {
      @add_pointer(value, next_score)
    }
  }

  for neighbor in [
    Candidate { score: score + 1, way: :after, address: @next_to(last, 1) },
    Candidate { score: score + 3, way: :before, address: @next_to(first, -1) },
  ] {
    is_in_stack = i128(@sample.stack.first) <= neighbor.address <= i128(@sample.stack.last)
    if source != :item or is_in_stack { @candidates.push(neighbor) }
  }
}

// The bytes of the live stack that can be saved are next to each other, whatever lies between them.
fn Model.next_to(self, address: i128, direction: Int) -> i128 {
  if @live.find(address) is some(at) and @live.get(at + direction) is some(next) { return next }
  address + i128(direction)
}

// How many bytes lie between this one and a saved one, if that's just one or two that are free.
fn Model.small_gap(self, address: i128, direction: i128) -> i128 {
  for size in [i128(1), 2] {
    if not @is_free_in_block_of(address + direction * size, address) { break }
    if @order.has(address + direction * (size + 1)) { return size }
  }

  0
}

fn Model.add_pointer(edit self, address: i128, score: Int) {
  if address != 0 {
    @candidates.push(Candidate { score, way: :pointer, address })
  }
}

fn expect_agreement(sample: Sample) {
  var orders = Map<Int, List<u64>>()
  for spare in [0, 9, 30, 60, 110, 180, 260, 410, 660, 960, 9999] {
    budget = sample.least_budget() + spare
    bytes = sample.written(budget)
    dump = crashdump.read(bytes)
    listed = sample.sound_items()[..dump.items.size]
    order = orders.get_or_insert_by(listed.size, () => order_of_worth(sample, listed))
    var saved = List<u64>()
    for range in dump.saved {
      for address in range.span.first..=range.span.last { saved.push(address) }
    }

    expect not dump.scratch_ran_out
    has_room = bytes.size < budget - 11
    expect saved == order.first_items(if has_room { order.size } else { saved.size }).sorted()
  }
}

test "a dump holds the most useful bytes, whatever its budget" (seed: Int) {
  expect_agreement(Sample(seed))
}

test "so does a dump with items" (seed: Int) { expect_agreement(Sample.with_items(seed)) }

test "so does a dump of a machine whose stack's span is corrupt" (seed: Int, corruption: Int) {
  expect_agreement(Sample.with_items(seed).with_corrupt_stack(corruption))
}

test "it agrees on a frame record that's below the stack, and has an unmapped byte in it" {
  expect_agreement(Sample.with_items(-1).with_corrupt_stack(107_933_159_669_808))
}
