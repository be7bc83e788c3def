// What the writer puts in a dump, and why that's true of the machine.

part of writer

internal spec fn contents_of<n>(
  machine: Machine,
  map_limit: Size,
  scratch: Scratch<n>,
) -> Contents {
  Contents {
    words: machine.cpu.words,
    scratch_ran_out: scratch.ran_out(),
    registers: machine.registers,
    map: map_of(machine, 0, map_limit),
    ranges: filled(machine.memory, scratch.plan.chosen()),
  }
}

// The zones from `address` on, for as long as they fit in `limit` bytes.
spec fn map_of(machine: Machine, address: Int, limit: Int) -> List<Stretch> {
  decreases (1 << 64) - address

  largest = machine.cpu.words.width.largest
  if not 0 <= address <= largest { return [] }
  zone = machine.memory.zone_at(u64(address))
  span = Span { first: u64(address), last: min(zone.span.last, largest) }
  left = limit - 1 - leb128.encoding(span.size() - 1).size
  if left < 0 { return [] }
  [Stretch { span, code: map_code(zone.kind) }] + map_of(machine, span.last + 1, left)
}

spec fn filled(memory: Memory, spans: [Span]) -> List<Range> {
  spans.map(span => Range { span, bytes: memory.bytes_at(span.first, span.size()) })
}

internal spec fn is_open(memory: Memory, ranges: [Span]) -> Bool {
  every address: u64 {
    if covers(ranges, address) { memory.kind_at(address) == :open }
  }
}
