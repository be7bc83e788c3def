// Every way of looking at memory gives the same answer, whatever its private bytes hold.

part of memory

internal proof fn zones_are_same(a: Memory, b: Memory, address: u64) {
  require a.looks_like(b)

  about a.looks_like(b), a.zone_at(address)
  claim a.zone_at(address) == b.zone_at(address)

  (x, y) = (a.zone_at(address), b.zone_at(address))

  // Neither zone has an edge inside it, so each ends where the other does.
  layouts_are_same(a, b, x.span.first)
  layouts_are_same(a, b, y.span.first)     // The argument is the same for either zone,
  layouts_are_same(a, b, x.span.last + 1)  // and for either end.
  layouts_are_same(a, b, y.span.last + 1)
  prove a.private == b.private
  prove every i in 0..x.bytes.size { x.bytes[i] == y.bytes[i] } by {
    open_bytes_are_same(a, b, u64(x.span.first + i))
  }
}

internal proof fn runs_are_same(a: Memory, b: Memory, address: u64, goal: u64) {
  require a.looks_like(b)

  spec zone = a.zone_at(address)
  claim a.run_toward(zone, goal) == b.run_toward(zone, goal)

  passes = min(
    Memory.run_toward.given(a, zone, goal).passes(),
    Memory.run_toward.given(b, zone, goal).passes(),
  )
  prove every i in 0..passes + 1 {
    Memory.run_toward.given(a, zone, goal).after(i).run
      == Memory.run_toward.given(b, zone, goal).after(i).run
  }
}

internal proof fn stretches_are_same(a: Memory, b: Memory, address: u64) {
  require a.looks_like(b)

  about a.looks_like(b), a.stretch_end(address)
  claim a.stretch_end(address) == b.stretch_end(address)

  layouts_are_same(a, b, a.stretch_end(address) + 1)
  layouts_are_same(a, b, b.stretch_end(address) + 1)
}

proof fn layouts_are_same(a: Memory, b: Memory, address: Int) {
  require a.looks_like(b)

  claim a.kind_at(address) == b.kind_at(address) and a.is_edge(address) == b.is_edge(address)
}

internal proof fn guesses_are_same(a: Memory, b: Memory, address: u64) {
  require a.looks_like(b)

  about a.looks_like(b), a.may_be_open(address)
  claim a.may_be_open(address) == b.may_be_open(address)
}

internal proof fn open_bytes_are_same(a: Memory, b: Memory, address: u64) {
  require a.looks_like(b), a.kind_at(address) == :open

  claim a.byte_at(address) == b.byte_at(address)
}

internal proof fn words_are_same(a: Memory, b: Memory, address: u64, words: Words) {
  require a.looks_like(b), address % words.width.bytes == 0

  about a.looks_like(b), a.word_to_follow(address, words)
  claim a.word_to_follow(address, words) == b.word_to_follow(address, words)
}

internal proof fn extents_are_same(a: Memory, b: Memory, last: u64) {
  require a.looks_like(b)

  claim a.lies_within(last) == b.lies_within(last)
}
