// What the writer puts in a dump, and why that's true of the machine.

part of writer

// Whether these bytes are a dump of the machine, with the ranges that the Scratch holds, and the
// entries of the first `count` items.
internal spec fn is_dump_of<n>(
  bytes: [u8],
  machine: Machine,
  items: [Item],
  count: Size,
  scratch: Scratch<n>,
) -> Bool {
  machine.is_valid()
    and is_open(machine.memory, scratch.plan.chosen())
    and any map_limit in 0..=largest_slice {
      bytes == contents_of(machine, map_limit, items, count, scratch).encoding()
    }
}

// A limit on the map that gives this dump.
internal spec fn map_limit_of<n>(
  bytes: [u8],
  machine: Machine,
  items: [Item],
  count: Size,
  scratch: Scratch<n>,
) -> Int {
  opaque

  require is_dump_of(bytes, machine, items, count, scratch)

  claim 0 <= result <= largest_slice
    and bytes == contents_of(machine, result, items, count, scratch).encoding()

  for limit in 0..=largest_slice {
    if bytes == contents_of(machine, limit, items, count, scratch).encoding() { return limit }
  }

  never
}

internal spec fn contents_of<n>(
  machine: Machine,
  map_limit: Int,
  items: [Item],
  count: Size,
  scratch: Scratch<n>,
) -> Contents {
  entries = entries_of(items[..min(count, items.size)], machine)
  Contents {
    words: machine.cpu.words,
    scratch_ran_out: scratch.ran_out(),
    item_was_dropped: entries.size < items.size,
    registers: machine.registers,
    map: map_of(machine, 0, map_limit),
    entries,
    ranges: filled(machine.memory, scratch.plan.chosen()),
  }
}

// The stretches from `address` on, for as long as they fit in `limit` bytes.
spec fn map_of(machine: Machine, address: Int, limit: Int) -> List<Stretch> {
  decreases (1 << 64) - address
  claim result.size <= max(limit, 0)
  claim map_end_size <= format.map_bytes(result).size <= max(limit, 0) + map_end_size
  claim format.is_map_from(address, result, machine.cpu.words.width.largest)
  claim every stretch in result { is_true_in(machine.memory, stretch) }

  largest = machine.cpu.words.width.largest
  if not 0 <= address <= largest { return [] }
  zone = machine.memory.zone_at(u64(address))
  span = Span { first: u64(address), last: min(machine.memory.stretch_end(u64(address)), largest) }
  left = limit - 1 - leb128.encoding(span.size() - 1).size
  if left < 0 { return [] }
  [Stretch { span, code: map_code(zone.kind) }] + map_of(machine, span.last + 1, left)
}

internal spec fn filled(memory: Memory, spans: [Span]) -> List<Range> {
  spans.map(span => Range { span, bytes: memory.bytes_at(span.first, span.size()) })
}

internal spec fn is_open(memory: Memory, ranges: [Span]) -> Bool {
  every address: u64 {
    if covers(ranges, address) { memory.kind_at(address) == :open }
  }
}

internal spec fn is_true_in(memory: Memory, stretch: Stretch) -> Bool {
  every address: u64 {
    if stretch.span.has(address) { stretch.code == map_code(memory.kind_at(address)) }
  }
}

internal proof fn contents_are_true<n>(
  machine: Machine,
  map_limit: Int,
  items: [Item],
  count: Size,
  scratch: Scratch<n>,
) {
  require machine.is_valid(),
    is_open(machine.memory, scratch.plan.chosen()),
    0 <= map_limit <= largest_slice,
    items.size <= largest_slice

  spec contents = contents_of(machine, map_limit, items, count, scratch)
  claim contents.is_well_formed()
  claim every stretch in contents.map { is_true_in(machine.memory, stretch) }

  prove every range in scratch.plan.chosen() { covers(scratch.plan.chosen(), range.last) }
}

spec fn has_top<n>(scratch: Scratch<n>, machine: Machine, room: Int, options: Options) -> Bool {
  require machine.has_named_registers()

  top = machine.stack_from_top() else return true
  scratch.plan.has_all(top.first, chooser.sure_size(machine, top, options.stack_bytes, room))
}

// ## Two calls that give the same dump

// Two calls of `write` take the same steps, if their machines differ only in private bytes, and
// their items are alike.
pub proof fn same_steps<n>(
  s: Scratch<n>,
  a: Machine,
  b: Machine,
  budget: Size,
  options: Options,
  xs: [Item],
  ys: [Item],
) {
  require a.looks_like(b), are_alike(xs, a, ys, b), budget <= largest_slice

  spec rooted = before_map(s, a, budget, options)
  spec limit = min(options.map_bytes, rooted.plan.room)
  spec mapped = after_giving_up(rooted, size_of_map(a, limit))
  spec with_oldest = chooser.after_oldest_frames(mapped, a, options.stack_bytes)
  spec listed = Listing(xs, a, with_oldest.plan.room)
  spec with_entries = after_giving_up(with_oldest, listed.size)
  spec with_items = chooser.after_items(with_entries, a, xs[..listed.count])
  spec chosen = chooser.after_leads(with_items, a)
  claim a.is_valid() == b.is_valid()
  claim if a.is_valid() and smallest_size(a) <= budget {
    rooted == before_map(s, b, budget, options)
      and size_of_map(a, limit) == size_of_map(b, limit)
      and with_oldest == chooser.after_oldest_frames(mapped, b, options.stack_bytes)
      and listed == Listing(ys, b, with_oldest.plan.room)
      and with_items == chooser.after_items(with_entries, b, ys[..listed.count])
      and chosen == chooser.after_leads(with_items, b)
      and if is_open(a.memory, chosen.plan.chosen()) {
        contents_of(a, limit, xs, listed.count, chosen)
          == contents_of(b, limit, ys, listed.count, chosen)
      }
  } by {
    same_before_map(s, a, b, budget, options)
    same_map(a, b, 0, limit)
    chooser.same_oldest_frames(mapped, a, b, options.stack_bytes)
    listing.same_listing(xs, a, ys, b, with_oldest.plan.room)
    chooser.same_items(with_entries, a, b, xs[..listed.count], ys[..listed.count])
    chooser.same_leads(with_items, a, b)
    same_contents(chosen, a, b, limit, xs, ys, listed.count)
  }

  memory.extents_are_same(a.memory, b.memory, a.cpu.words.width.largest)
}

fn before_map<n>(
  scratch: Scratch<n>,
  machine: Machine,
  budget: Size,
  options: Options,
) -> Scratch<n> {
  require machine.has_named_registers(), smallest_size(machine) <= budget <= largest_slice

  var after = copy scratch
  choose_roots(machine, edit after, budget - smallest_size(machine), options)
  after
}

// The Scratch once all that comes before the items has been chosen. It isn't told what they are.
pub spec fn before_items<n>(
  scratch: Scratch<n>,
  machine: Machine,
  budget: Size,
  options: Options,
) -> Scratch<n> {
  require machine.has_named_registers(), smallest_size(machine) <= budget <= largest_slice

  rooted = before_map(scratch, machine, budget, options)
  mapped = after_giving_up(rooted, size_of_map(machine, min(options.map_bytes, rooted.plan.room)))
  chooser.after_oldest_frames(mapped, machine, options.stack_bytes)
}

// How many of the items come before the first that has no room for its entry.
pub spec fn listed_count<n>(before: Scratch<n>, machine: Machine, items: [Item]) -> Size {
  require items.size <= largest_slice, before.plan.room <= largest_slice

  Listing(items, machine, before.plan.room).count
}

proof fn same_before_map<n>(s: Scratch<n>, a: Machine, b: Machine, budget: Size, options: Options) {
  require a.looks_like(b), a.has_named_registers(), smallest_size(a) <= budget <= largest_slice

  claim before_map(s, a, budget, options) == before_map(s, b, budget, options)

  chooser.same_start(s, a, b, budget - smallest_size(a))
  started = chooser.after_start(s, a, budget - smallest_size(a))
  chooser.same_stack_top(started, a, b, options.stack_bytes)
  chooser.same_frames(
    chooser.after_stack_top(started, a, options.stack_bytes),
    a,
    b,
    options.frames,
  )
}

// How many bytes the map takes, apart from its end.
spec fn size_of_map(machine: Machine, limit: Int) -> Int {
  claim 0 <= result <= max(limit, 0)

  format.map_bytes(map_of(machine, 0, limit)).size - map_end_size
}

fn after_giving_up<n>(scratch: Scratch<n>, size: Size) -> Scratch<n> {
  require size <= scratch.plan.room

  var after = copy scratch
  after.plan.give_up(size)
  after
}

proof fn same_map(a: Machine, b: Machine, address: Int, limit: Int) {
  require a.looks_like(b)

  claim map_of(a, address, limit) == map_of(b, address, limit)
}

proof fn same_contents<n>(
  s: Scratch<n>,
  a: Machine,
  b: Machine,
  map_limit: Int,
  xs: [Item],
  ys: [Item],
  count: Size,
) {
  require a.looks_like(b), are_alike(xs, a, ys, b)

  claim if is_open(a.memory, s.plan.chosen()) {
    contents_of(a, map_limit, xs, count, s) == contents_of(b, map_limit, ys, count, s)
  }

  same_map(a, b, 0, map_limit)
  listing.same_entries(xs, a, ys, b, min(count, xs.size))
}
