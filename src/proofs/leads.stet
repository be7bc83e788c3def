// A piece gives the same leads on two machines that differ only in private bytes. These go as the
// proofs in chooser.stet do.

part of leads

internal fn after_piece<n>(
  leads: Leads<n>,
  machine: Machine,
  plan: Plan<n>,
  zone: Zone,
  piece: Piece,
  origin: Origin,
) -> Leads<n> {
  require machine.has_named_registers(),
    zone.kind == :open,
    piece.span.last - piece.span.first < largest_piece

  var after = copy leads
  after.note_piece(machine, plan, zone, piece, origin)
  after
}

internal proof fn same_piece<n>(
  s: Leads<n>,
  a: Machine,
  b: Machine,
  plan: Plan<n>,
  zone: Zone,
  piece: Piece,
  origin: Origin,
) {
  require a.looks_like(b), a.has_named_registers(), zone.kind == :open
  require piece.span.last - piece.span.first < largest_piece

  claim after_piece(s, a, plan, zone, piece, origin) == after_piece(s, b, plan, zone, piece, origin)

  same_words(s, a, b, plan, zone, piece.span, origin.target_score())
}

fn after_words<n>(
  leads: Leads<n>,
  machine: Machine,
  plan: Plan<n>,
  zone: Zone,
  span: Span,
  score: Size,
) -> Leads<n> {
  require machine.has_named_registers(), zone.kind == :open, span.last - span.first < largest_piece

  var after = copy leads
  after.note_pointers_in(machine, plan, zone, span, score)
  after
}

proof fn same_words<n>(
  s: Leads<n>,
  a: Machine,
  b: Machine,
  plan: Plan<n>,
  zone: Zone,
  span: Span,
  score: Size,
) {
  require a.looks_like(b), a.has_named_registers(), zone.kind == :open
  require span.last - span.first < largest_piece

  claim after_words(s, a, plan, zone, span, score) == after_words(s, b, plan, zone, span, score)

  passes = min(
    Leads<n>.note_pointers_in.given(s, a, plan, zone, span, score).passes(),
    Leads<n>.note_pointers_in.given(s, b, plan, zone, span, score).passes(),
  )
  prove every i in 0..passes + 1 {
    Leads<n>.note_pointers_in.given(s, a, plan, zone, span, score).after(i).self
      == Leads<n>.note_pointers_in.given(s, b, plan, zone, span, score).after(i).self
  }
}
