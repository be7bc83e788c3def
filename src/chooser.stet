// Decides which memory goes in a dump.
//
// The registers and the top of the stack are the roots, and so are the oldest frames if the stack
// pointer is lost. The device's items come next. From all those it searches outward, by Dijkstra's
// algorithm. Each piece of memory that's saved leads to the piece after it, the piece before it,
// and whatever its words point to. In the live stack, those pieces may be on the far side of bytes
// that can't be saved.

part proofs/chooser

import ./item { Entry, Item, are_alike }
import ./leads { Lead, Leads, Origin, Step, worst_score }
import ./machine { Machine }
import ./memory { Zone }
import ./plan { Piece, Plan, largest_header }
import ./span { End, Span, largest_slice }

const words_in_piece = 4
const addresses_in_turn = 16

// All the working memory that writing a dump needs. It holds up to n separate ranges and n
// waiting pointers, takes about 72 n bytes, and can be used again.
pub type Scratch<n> { internal plan: Plan<n>, leads: Leads<n> }

pub fn Scratch.new<n>() -> Scratch<n> {
  require n >= 1

  Scratch { plan: Plan(), leads: Leads() }
}

internal fn Scratch.start<n>(edit self, machine: Machine, room: Size) {
  require room <= largest_slice

  claim @plan.is_fresh() and @plan.room == room and @has_only_roots()

  @plan.start(room)
  @leads.clear()
  for value in machine.registers { @leads.note_pointer(machine, @plan, value, 0) }
}

internal fn Scratch.ran_out<n>(self) -> Bool { @plan.has_overflowed or @leads.has_overflowed }

internal fn Scratch.save_stack_top<n>(edit self, machine: Machine, size: Size) {
  require machine.has_named_registers()

  claim @plan.extends(old @plan, machine.memory)
  claim if (old self).has_only_roots() { @has_only_roots() }
  claim if (old @plan).is_fresh() and machine.stack_from_top() is some(top) {
    @plan.has_all(top.first, sure_size(machine, top, size, old @plan.room))
  }

  if machine.stack_from_top() is some(top) { @save_roots(machine, top, size) }
}

// Saves the link and the return address of each of the top frames, so that a frame with a large
// buffer doesn't cost the whole backtrace.
internal fn Scratch.save_frames<n>(edit self, machine: Machine, count: Size) {
  require machine.has_named_registers()

  claim @plan.extends(old @plan, machine.memory)
  claim if (old self).has_only_roots() { @has_only_roots() }

  if machine.top_frame() is some(top) { @walk_frames(machine, top, count) }
}

// It stops at a link that doesn't lead up the stack.
fn Scratch.walk_frames<n>(edit self, machine: Machine, top: u64, count: Size) {
  require machine.has_named_registers()

  claim @plan.extends(old @plan, machine.memory)
  claim if (old self).has_only_roots() { @has_only_roots() }

  word = u64(machine.cpu.words.width.bytes)
  var frame = top
  for _ in 0..count {
    if @plan.is_full or frame % word != 0 { return }
    if frame > machine.stack.last or machine.stack.last - frame < 2 * word - 1 { return }
    caller = machine.memory.word_to_follow(frame, machine.cpu.words) else return
    @save_roots(machine, Span(frame, Int(2 * word)), Int(2 * word))
    if caller <= frame { return }
    frame = caller
  }
}

// Saves the first `size` bytes of a part of the stack, not counting any that it has to step over.
fn Scratch.save_roots<n>(edit self, machine: Machine, part: Span, size: Size) {
  require machine.has_named_registers()

  claim @plan.extends(old @plan, machine.memory)
  claim if (old self).has_only_roots() { @has_only_roots() }

  spec sure = sure_size(machine, part, size, old @plan.room)
  claim if (old @plan).is_fresh() { @plan.has_all(part.first, sure) }

  var address = part.first, left = size
  while left > 0 and not @plan.is_full {
    invariant if (old @plan).is_fresh() {
      @plan.has_all(part.first, sure)
        or (@plan == old @plan and address == part.first and left == size)
    }

    decreases part.last - address

    zone = machine.memory.zone_at(address)
    var passed = Span { first: address, last: min(zone.span.last, part.last) }
    if @plan.range_at(address) is some(saved) {
      passed = passed.overlap(saved)
    } else if zone.kind == :open {
      passed = @cover(machine, zone, passed.keep(left, :first), :first, :root)
      left -= Int(passed.last - passed.first) + 1
    } else if address < machine.stack.first and (address == part.first or zone.kind != :private) {
      // The stack has overflowed into a guard, or its pointer is wild. Either way, what lies
      // between here and the stack isn't frames.
      passed.last = min(machine.stack.first - 1, part.last)
    }

    if passed.last == part.last { return }
    address = passed.last + 1
  }
}

// A lost stack pointer doesn't say where the newest frames are, but the oldest never move.
internal fn Scratch.save_oldest_frames<n>(edit self, machine: Machine, size: Size) {
  require machine.has_named_registers()

  claim @plan.extends(old @plan, machine.memory)
  claim if (old self).has_only_roots() { @has_only_roots() }

  if machine.oldest_frames(size) is some(oldest) { @save_downward(machine, oldest) }
}

// Saves all that it can of a part of the stack, from its highest byte downward.
fn Scratch.save_downward<n>(edit self, machine: Machine, part: Span) {
  require machine.has_named_registers()

  claim @plan.extends(old @plan, machine.memory)
  claim if (old self).has_only_roots() { @has_only_roots() }

  var address = part.last
  while not @plan.is_full {
    decreases address

    zone = machine.memory.zone_at(address)
    passed = @cover(machine, zone, Span { first: part.first, last: address }, :last, :root)
    if passed.first == part.first { return }
    address = passed.first - 1
  }
}

// The items take turns, so that none starves. Every turn has as many addresses, so the round alone
// says where each item has got to, and any number of them need no scratch space.
internal fn Scratch.save_items<n>(edit self, machine: Machine, items: [Item]) {
  require machine.has_named_registers()

  claim @plan.extends(old @plan, machine.memory)
  claim if (old self).has_only_roots() { @has_only_roots() }

  for start in 0..Int(u16.max_value()) by addresses_in_turn {
    if @plan.is_full or not items.any(item => item.reaches(start, machine)) { return }
    @take_round(machine, items, start)
  }
}

fn Scratch.take_round<n>(edit self, machine: Machine, items: [Item], start: Size) {
  require machine.has_named_registers()

  claim @plan.extends(old @plan, machine.memory)
  claim if (old self).has_only_roots() { @has_only_roots() }

  for item in items {
    if start < item.limit and item.entry(machine) is some(entry) {
      @take_turn(machine, entry, start, u16(min(start + addresses_in_turn, Int(item.limit))))
    }
  }
}

// `start` and `end` are positions in the item's order.
fn Scratch.take_turn<n>(edit self, machine: Machine, entry: Entry, start: Size, end: u16) {
  require machine.has_named_registers()

  claim @plan.extends(old @plan, machine.memory)
  claim if (old self).has_only_roots() { @has_only_roots() }

  from = entry.leading_end()
  var position = start
  while not @plan.is_full {
    decreases end - position

    part = entry.segment_within(position, end) else return
    passed = @cover(machine, machine.memory.zone_at(part.end(from)), part, from, :item)
    position += Int(passed.last - passed.first) + 1
  }
}

// Saves the best lead, again and again, until the budget or the leads run out. The loop's body
// can't be a helper of its own, since the proof of privacy then can't name the loop's passes.
internal fn Scratch.follow_leads<n>(edit self, machine: Machine) {
  require machine.has_named_registers(), @has_only_roots()

  claim @plan.extends(old @plan, machine.memory)

  while not @plan.is_full {
    // A score only grows when something is saved, so it can't overflow.
    invariant @leads.worst <= Step.before.cost * (@plan.held() + 1)

    // Each pass either saves a byte or uses up a lead.
    decreases (@plan.budget() - @plan.held(), @leads.count())

    lead = @leads.pop() else return
    from = lead.step.from
    (start, zone) = first_open(machine, lead.address, from) else continue
    piece = piece_at(start, from, u64(machine.cpu.words.width.bytes))
    @save(machine, zone, piece, from, :search(lead.score))
  }
}

// Returns the address where a lead's piece starts, and its zone. That's the lead's own, unless it's
// a byte next to a piece that can't be saved. A pointer to such a byte never becomes a lead.
fn first_open(machine: Machine, address: u64, from: End) -> (u64, Zone)? {
  require machine.has_named_registers()

  zone = machine.memory.zone_at(address)
  if zone.kind == :open { return (address, zone) }
  beyond = try machine.step_over(zone, from)
  (beyond, machine.memory.zone_at(beyond))
}

// Returns the piece that has `address` at one end, and a word's edge at the other.
fn piece_at(address: u64, from: End, word: u64) -> Span {
  require word is 4 | 8

  claim result.end(from) == address and result.size() <= words_in_piece * word

  offset = address & (word - 1)
  match from {
    :first => Span {
      first: address,
      last: address.saturating_add(words_in_piece * word - 1 - offset),
    }
    :last => Span {
      first: address.saturating_sub((words_in_piece - 1) * word + offset),
      last: address,
    }
  }
}

// ## Saving one piece
// Finding a zone takes a search, so each of these is given the one that its caller found at the
// `from` end.

// One step along `part`. It saves as much as lies in the zone, if that's open, and returns the
// addresses that it has got past. The next step starts beyond those.
fn Scratch.cover<n>(
  edit self,
  machine: Machine,
  zone: Zone,
  part: Span,
  from: End,
  origin: Origin,
) -> Span {
  require machine.has_named_registers(), zone.span.has(part.end(from))

  spec is_its_zone = zone == machine.memory.zone_at(part.end(from))
  claim result.end(from) == part.end(from) and result.size() <= part.size()
  claim if is_its_zone { @plan.extends(old @plan, machine.memory) }
  claim @leads.worst <= max(old @leads.worst, origin.score() + Step.before.cost)
  claim if is_its_zone and (old @plan).is_fresh() and from == :first {
    @plan.has_all(part.first, sure_size(machine, part, part.size(), old @plan.room))
  }

  within = part.overlap(zone.span)
  if zone.kind != :open { return within }
  @save(machine, zone, within, from, origin)

  // That stops at a range that was already there, and there may be more to save beyond it.
  if @plan.range_at(part.end(from)) is some(saved) { within.overlap(saved) } else { within }
}

// Saves `wanted` as one piece, and notes where that leads. It goes on across regions that touch,
// and stops at a byte that can't be saved or already is.
fn Scratch.save<n>(
  edit self,
  machine: Machine,
  zone: Zone,
  wanted: Span,
  from: End,
  origin: Origin,
) {
  require machine.has_named_registers(), wanted.last - wanted.first < largest_slice
  require zone.kind == :open, zone.span.has(wanted.end(from))

  spec is_its_zone = zone == machine.memory.zone_at(wanted.end(from))
  claim if is_its_zone { @plan.extends(old @plan, machine.memory) }
  claim @plan.held() > (old @plan).held()
    or (@plan.held() == (old @plan).held() and identical(@leads, old @leads))
  claim @leads.worst <= max(old @leads.worst, origin.score() + Step.before.cost)
  claim if is_its_zone and (old @plan).is_fresh() and from == :first {
    @plan.has_all(wanted.first, sure_size(machine, wanted, wanted.size(), old @plan.room))
  }

  open = machine.memory.run_toward(zone, wanted.other_end(from))
  piece = @plan.add(wanted.overlap(open), from, open) else return
  @leads.note_piece(machine, @plan, zone, piece, origin)
}

// Whether every lead is at most one step from the roots.
internal fn Scratch.has_only_roots<n>(self) -> Bool { @leads.worst <= Step.before.cost }

// How many bytes at the start of `part` are sure to be saved, if nothing comes before them.
internal spec fn sure_size(machine: Machine, part: Span, size: Int, room: Int) -> Int {
  zone = machine.memory.zone_at(part.first)
  if zone.kind != :open { return 0 }
  min(min(zone.span.last, part.last) - part.first + 1, min(size, room - largest_header))
}
