// Each step of the choice does the same on two machines that differ only in private bytes, and with
// two lists of items that are alike. Where it has a loop, the two runs are compared after each
// pass.
//
// A claim can't make a call that edits its argument, so each step has a function that takes it on a
// copy. Nothing but these proofs calls those.

part of chooser

// ## The registers

internal fn after_start<n>(scratch: Scratch<n>, machine: Machine, room: Size) -> Scratch<n> {
  require room <= largest_slice

  var after = copy scratch
  after.start(machine, room)
  after
}

internal proof fn same_start<n>(s: Scratch<n>, a: Machine, b: Machine, room: Size) {
  require a.looks_like(b), room <= largest_slice

  claim after_start(s, a, room) == after_start(s, b, room)

  passes =
    min(Scratch<n>.start.given(s, a, room).passes(), Scratch<n>.start.given(s, b, room).passes())
  prove every i in 0..passes + 1 {
    Scratch<n>.start.given(s, a, room).after(i).self
      == Scratch<n>.start.given(s, b, room).after(i).self
  }
}

// ## The top of the stack

internal fn after_stack_top<n>(scratch: Scratch<n>, machine: Machine, size: Size) -> Scratch<n> {
  require machine.has_named_registers()

  var after = copy scratch
  after.save_stack_top(machine, size)
  after
}

internal proof fn same_stack_top<n>(s: Scratch<n>, a: Machine, b: Machine, size: Size) {
  require a.looks_like(b), a.has_named_registers()

  claim after_stack_top(s, a, size) == after_stack_top(s, b, size)

  if a.stack_from_top() is some(top) { same_roots(s, a, b, top, size) }
}

fn after_roots<n>(scratch: Scratch<n>, machine: Machine, part: Span, size: Size) -> Scratch<n> {
  require machine.has_named_registers()

  var after = copy scratch
  after.save_roots(machine, part, size)
  after
}

proof fn same_roots<n>(s: Scratch<n>, a: Machine, b: Machine, part: Span, size: Size) {
  require a.looks_like(b), a.has_named_registers()

  claim after_roots(s, a, part, size) == after_roots(s, b, part, size)

  passes = min(
    Scratch<n>.save_roots.given(s, a, part, size).passes(),
    Scratch<n>.save_roots.given(s, b, part, size).passes(),
  )
  prove every i in 0..passes + 1 {
    Scratch<n>.save_roots.given(s, a, part, size).after(i).self
        == Scratch<n>.save_roots.given(s, b, part, size).after(i).self
      and Scratch<n>.save_roots.given(s, a, part, size).after(i).address
        == Scratch<n>.save_roots.given(s, b, part, size).after(i).address
      and Scratch<n>.save_roots.given(s, a, part, size).after(i).left
        == Scratch<n>.save_roots.given(s, b, part, size).after(i).left
  } by {
    if i > 0 {
      address = Scratch<n>.save_roots.given(s, a, part, size).after(i - 1).address
      left = Scratch<n>.save_roots.given(s, a, part, size).after(i - 1).left
      rest = Span { first: address, last: min(a.memory.zone_at(address).span.last, part.last) }
      same_cover(
        Scratch<n>.save_roots.given(s, a, part, size).after(i - 1).self,
        a,
        b,
        rest.keep(left, :first),
        :first,
        :root,
      )
    }
  }

  // The pass that leaves the loop is the same too.
  address = Scratch<n>.save_roots.given(s, a, part, size).after(passes).address
  left = Scratch<n>.save_roots.given(s, a, part, size).after(passes).left
  if left > 0 {
    rest = Span { first: address, last: min(a.memory.zone_at(address).span.last, part.last) }
    same_cover(
      Scratch<n>.save_roots.given(s, a, part, size).after(passes).self,
      a,
      b,
      rest.keep(left, :first),
      :first,
      :root,
    )
  }
}

// ## The frames

internal fn after_frames<n>(scratch: Scratch<n>, machine: Machine, count: Size) -> Scratch<n> {
  require machine.has_named_registers()

  var after = copy scratch
  after.save_frames(machine, count)
  after
}

internal proof fn same_frames<n>(s: Scratch<n>, a: Machine, b: Machine, count: Size) {
  require a.looks_like(b), a.has_named_registers()

  claim after_frames(s, a, count) == after_frames(s, b, count)

  if a.top_frame() is some(top) { same_walk(s, a, b, top, count) }
}

fn after_walk<n>(scratch: Scratch<n>, machine: Machine, top: u64, count: Size) -> Scratch<n> {
  require machine.has_named_registers()

  var after = copy scratch
  after.walk_frames(machine, top, count)
  after
}

proof fn same_walk<n>(s: Scratch<n>, a: Machine, b: Machine, top: u64, count: Size) {
  require a.looks_like(b), a.has_named_registers()

  claim after_walk(s, a, top, count) == after_walk(s, b, top, count)

  passes = min(
    Scratch<n>.walk_frames.given(s, a, top, count).passes(),
    Scratch<n>.walk_frames.given(s, b, top, count).passes(),
  )
  prove every i in 0..passes + 1 {
    Scratch<n>.walk_frames.given(s, a, top, count).after(i).self
        == Scratch<n>.walk_frames.given(s, b, top, count).after(i).self
      and Scratch<n>.walk_frames.given(s, a, top, count).after(i).frame
        == Scratch<n>.walk_frames.given(s, b, top, count).after(i).frame
  } by {
    if i > 0 {
      same_frame(
        Scratch<n>.walk_frames.given(s, a, top, count).after(i - 1).self,
        a,
        b,
        Scratch<n>.walk_frames.given(s, a, top, count).after(i - 1).frame,
      )
    }
  }

  same_frame(
    Scratch<n>.walk_frames.given(s, a, top, count).after(passes).self,
    a,
    b,
    Scratch<n>.walk_frames.given(s, a, top, count).after(passes).frame,
  )
}

proof fn same_frame<n>(s: Scratch<n>, a: Machine, b: Machine, frame: u64) {
  require a.looks_like(b), a.has_named_registers()

  spec size = 2 * a.cpu.words.width.bytes
  claim if frame + size <= 1 << 64 {
    after_roots(s, a, Span(frame, size), size) == after_roots(s, b, Span(frame, size), size)
  } by {
    same_roots(s, a, b, Span(frame, size), size)
  }
}

// ## The oldest frames

internal fn after_oldest_frames<n>(
  scratch: Scratch<n>,
  machine: Machine,
  size: Size,
) -> Scratch<n> {
  require machine.has_named_registers()

  var after = copy scratch
  after.save_oldest_frames(machine, size)
  after
}

internal proof fn same_oldest_frames<n>(s: Scratch<n>, a: Machine, b: Machine, size: Size) {
  require a.looks_like(b), a.has_named_registers()

  claim after_oldest_frames(s, a, size) == after_oldest_frames(s, b, size)

  if a.oldest_frames(size) is some(oldest) { same_downward(s, a, b, oldest) }
}

fn after_downward<n>(scratch: Scratch<n>, machine: Machine, part: Span) -> Scratch<n> {
  require machine.has_named_registers()

  var after = copy scratch
  after.save_downward(machine, part)
  after
}

proof fn same_downward<n>(s: Scratch<n>, a: Machine, b: Machine, part: Span) {
  require a.looks_like(b), a.has_named_registers()

  claim after_downward(s, a, part) == after_downward(s, b, part)

  passes = min(
    Scratch<n>.save_downward.given(s, a, part).passes(),
    Scratch<n>.save_downward.given(s, b, part).passes(),
  )
  prove every i in 0..passes + 1 {
    Scratch<n>.save_downward.given(s, a, part).after(i).self
        == Scratch<n>.save_downward.given(s, b, part).after(i).self
      and Scratch<n>.save_downward.given(s, a, part).after(i).address
        == Scratch<n>.save_downward.given(s, b, part).after(i).address
  } by {
    if i > 0 {
      rest = Span {
        first: part.first,
        last: Scratch<n>.save_downward.given(s, a, part).after(i - 1).address,
      }

      same_cover(
        Scratch<n>.save_downward.given(s, a, part).after(i - 1).self,
        a,
        b,
        rest,
        :last,
        :root,
      )
    }
  }

  rest = Span {
    first: part.first,
    last: Scratch<n>.save_downward.given(s, a, part).after(passes).address,
  }

  same_cover(
    Scratch<n>.save_downward.given(s, a, part).after(passes).self,
    a,
    b,
    rest,
    :last,
    :root,
  )
}

// ## The items

internal fn after_items<n>(scratch: Scratch<n>, machine: Machine, items: [Item]) -> Scratch<n> {
  require machine.has_named_registers()

  var after = copy scratch
  after.save_items(machine, items)
  after
}

internal proof fn same_items<n>(s: Scratch<n>, a: Machine, b: Machine, xs: [Item], ys: [Item]) {
  require a.looks_like(b), a.has_named_registers(), are_alike(xs, a, ys, b)

  claim after_items(s, a, xs) == after_items(s, b, ys)

  passes = min(
    Scratch<n>.save_items.given(s, a, xs).passes(),
    Scratch<n>.save_items.given(s, b, ys).passes(),
  )
  prove every i in 0..passes + 1 {
    Scratch<n>.save_items.given(s, a, xs).after(i).self
      == Scratch<n>.save_items.given(s, b, ys).after(i).self
  } by {
    if i > 0 {
      same_round(
        Scratch<n>.save_items.given(s, a, xs).after(i - 1).self,
        a,
        b,
        xs,
        ys,
        (i - 1) * addresses_in_turn,
      )
    }
  }
}

fn after_round<n>(scratch: Scratch<n>, machine: Machine, items: [Item], start: Size) -> Scratch<n> {
  require machine.has_named_registers()

  var after = copy scratch
  after.take_round(machine, items, start)
  after
}

proof fn same_round<n>(s: Scratch<n>, a: Machine, b: Machine, xs: [Item], ys: [Item], start: Size) {
  require a.looks_like(b), a.has_named_registers(), are_alike(xs, a, ys, b)

  claim after_round(s, a, xs, start) == after_round(s, b, ys, start)

  passes = min(
    Scratch<n>.take_round.given(s, a, xs, start).passes(),
    Scratch<n>.take_round.given(s, b, ys, start).passes(),
  )
  prove every i in 0..passes + 1 {
    Scratch<n>.take_round.given(s, a, xs, start).after(i).self
      == Scratch<n>.take_round.given(s, b, ys, start).after(i).self
  } by {
    if i > 0 and xs[i - 1].entry(a) is some(entry) {
      same_turn(
        Scratch<n>.take_round.given(s, a, xs, start).after(i - 1).self,
        a,
        b,
        entry,
        start,
        u16(min(start + addresses_in_turn, xs[i - 1].limit)),
      )
    }
  }
}

fn after_turn<n>(
  scratch: Scratch<n>,
  machine: Machine,
  entry: Entry,
  start: Size,
  end: u16,
) -> Scratch<n> {
  require machine.has_named_registers()

  var after = copy scratch
  after.take_turn(machine, entry, start, end)
  after
}

proof fn same_turn<n>(s: Scratch<n>, a: Machine, b: Machine, entry: Entry, start: Size, end: u16) {
  require a.looks_like(b), a.has_named_registers()

  claim after_turn(s, a, entry, start, end) == after_turn(s, b, entry, start, end)

  passes = min(
    Scratch<n>.take_turn.given(s, a, entry, start, end).passes(),
    Scratch<n>.take_turn.given(s, b, entry, start, end).passes(),
  )
  prove every i in 0..passes + 1 {
    Scratch<n>.take_turn.given(s, a, entry, start, end).after(i).self
        == Scratch<n>.take_turn.given(s, b, entry, start, end).after(i).self
      and Scratch<n>.take_turn.given(s, a, entry, start, end).after(i).position
        == Scratch<n>.take_turn.given(s, b, entry, start, end).after(i).position
  } by {
    if i > 0 {
      position = Scratch<n>.take_turn.given(s, a, entry, start, end).after(i - 1).position
      if entry.segment_within(position, end) is some(part) {
        same_cover(
          Scratch<n>.take_turn.given(s, a, entry, start, end).after(i - 1).self,
          a,
          b,
          part,
          entry.leading_end(),
          :item,
        )
      }
    }
  }
}

// ## The search

internal fn after_leads<n>(scratch: Scratch<n>, machine: Machine) -> Scratch<n> {
  require machine.has_named_registers(), scratch.has_only_roots()

  var after = copy scratch
  after.follow_leads(machine)
  after
}

internal proof fn same_leads<n>(s: Scratch<n>, a: Machine, b: Machine) {
  require a.looks_like(b), a.has_named_registers(), s.has_only_roots()

  claim after_leads(s, a) == after_leads(s, b)

  passes =
    min(Scratch<n>.follow_leads.given(s, a).passes(), Scratch<n>.follow_leads.given(s, b).passes())
  prove every i in 0..passes + 1 {
    Scratch<n>.follow_leads.given(s, a).after(i).self
      == Scratch<n>.follow_leads.given(s, b).after(i).self
  } by {
    if i > 0 {
      same_lead(after_pop(Scratch<n>.follow_leads.given(s, a).after(i - 1).self), a, b)
    }
  }

  same_lead(after_pop(Scratch<n>.follow_leads.given(s, a).after(passes).self), a, b)
}

fn after_pop<n>(scratch: Scratch<n>) -> (Scratch<n>, Lead?) {
  var after = copy scratch
  lead = after.leads.pop()
  (after, lead)
}

proof fn same_lead<n>(popped: (Scratch<n>, Lead?), a: Machine, b: Machine) {
  require a.looks_like(b), a.has_named_registers()

  spec lead = popped.1 else Lead { address: 0, score: 0, step: :pointer }
  spec from = lead.step.from
  spec found = first_open(a, lead.address, from)
  claim found == first_open(b, lead.address, from)
  claim if found is some((start, _)) and lead.score <= worst_score {
    piece = piece_at(start, from, u64(a.cpu.words.width.bytes))
    after_save(popped.0, a, piece, from, :search(lead.score))
      == after_save(popped.0, b, piece, from, :search(lead.score))
  }

  machine.steps_are_same(a, b, lead.address, from)
  if found is some((start, _)) and lead.score <= worst_score {
    piece = piece_at(start, from, u64(a.cpu.words.width.bytes))
    same_save(popped.0, a, b, piece, from, :search(lead.score))
  }
}

// ## One piece

fn after_cover<n>(
  scratch: Scratch<n>,
  machine: Machine,
  part: Span,
  from: End,
  origin: Origin,
) -> (Scratch<n>, Span) {
  require machine.has_named_registers()

  var after = copy scratch
  passed = after.cover(machine, machine.memory.zone_at(part.end(from)), part, from, origin)
  (after, passed)
}

proof fn same_cover<n>(
  s: Scratch<n>,
  a: Machine,
  b: Machine,
  part: Span,
  from: End,
  origin: Origin,
) {
  require a.looks_like(b), a.has_named_registers()

  claim after_cover(s, a, part, from, origin) == after_cover(s, b, part, from, origin)

  zone = a.memory.zone_at(part.end(from))
  if zone.kind == :open { same_save(s, a, b, part.overlap(zone.span), from, origin) }
}

fn after_save<n>(
  scratch: Scratch<n>,
  machine: Machine,
  wanted: Span,
  from: End,
  origin: Origin,
) -> Scratch<n> {
  require machine.has_named_registers(), wanted.last - wanted.first < largest_slice
  require machine.memory.zone_at(wanted.end(from)).kind == :open

  var after = copy scratch
  after.save(machine, machine.memory.zone_at(wanted.end(from)), wanted, from, origin)
  after
}

proof fn same_save<n>(
  s: Scratch<n>,
  a: Machine,
  b: Machine,
  wanted: Span,
  from: End,
  origin: Origin,
) {
  require a.looks_like(b), a.has_named_registers(), wanted.last - wanted.first < largest_slice
  require a.memory.zone_at(wanted.end(from)).kind == :open

  claim after_save(s, a, wanted, from, origin) == after_save(s, b, wanted, from, origin)

  zone = a.memory.zone_at(wanted.end(from))
  memory.runs_are_same(a.memory, b.memory, wanted.end(from), wanted.other_end(from))
  open = a.memory.run_toward(zone, wanted.other_end(from))
  (added, found) = after_add(s, wanted.overlap(open), from, open)
  if found is some(piece) {
    leads.same_piece(added.leads, a, b, added.plan, zone, piece, origin)
  }
}

fn after_add<n>(
  scratch: Scratch<n>,
  wanted: Span,
  from: End,
  allowed: Span,
) -> (Scratch<n>, Piece?) {
  require allowed.has(wanted.first),
    allowed.has(wanted.last),
    wanted.last - wanted.first < largest_slice

  var after = copy scratch
  piece = after.plan.add(wanted, from, allowed)
  (after, piece)
}
