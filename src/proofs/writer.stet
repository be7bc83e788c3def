// What the writer puts in a dump, and why that's true of the machine.

part of writer

// Whether these bytes are a dump of the machine, with the ranges that the Scratch holds.
internal spec fn is_dump_of<n>(bytes: [u8], machine: Machine, scratch: Scratch<n>) -> Bool {
  machine.is_valid()
    and is_open(machine.memory, scratch.plan.chosen())
    and any map_limit in 0..=1 << 48 {
      bytes == contents_of(machine, map_limit, scratch).encoding()
    }
}

// A limit on the map that gives this dump.
internal spec fn map_limit_of<n>(bytes: [u8], machine: Machine, scratch: Scratch<n>) -> Int {
  opaque

  require is_dump_of(bytes, machine, scratch)

  claim 0 <= result <= 1 << 48 and bytes == contents_of(machine, result, scratch).encoding()

  for limit in 0..=1 << 48 {
    if bytes == contents_of(machine, limit, scratch).encoding() { return limit }
  }

  never
}

internal spec fn contents_of<n>(machine: Machine, map_limit: Int, scratch: Scratch<n>) -> Contents {
  Contents {
    words: machine.cpu.words,
    scratch_ran_out: scratch.ran_out(),
    registers: machine.registers,
    map: map_of(machine, 0, map_limit),
    ranges: filled(machine.memory, scratch.plan.chosen()),
  }
}

// The zones from `address` on, for as long as they fit in `limit` bytes.
spec fn map_of(machine: Machine, address: Int, limit: Int) -> List<Stretch> {
  decreases (1 << 64) - address
  claim result.size <= max(limit, 0)
  claim format.is_map_from(address, result, machine.cpu.words.width.largest)
  claim every stretch in result { is_true_in(machine.memory, stretch) }

  largest = machine.cpu.words.width.largest
  if not 0 <= address <= largest { return [] }
  zone = machine.memory.zone_at(u64(address))
  span = Span { first: u64(address), last: min(zone.span.last, largest) }
  left = limit - 1 - leb128.encoding(span.size() - 1).size
  if left < 0 { return [] }
  [Stretch { span, code: map_code(zone.kind) }] + map_of(machine, span.last + 1, left)
}

spec fn filled(memory: Memory, spans: [Span]) -> List<Range> {
  spans.map(span => Range { span, bytes: memory.bytes_at(span.first, span.size()) })
}

internal spec fn is_open(memory: Memory, ranges: [Span]) -> Bool {
  every address: u64 {
    if covers(ranges, address) { memory.kind_at(address) == :open }
  }
}

internal spec fn is_true_in(memory: Memory, stretch: Stretch) -> Bool {
  every address: u64 {
    if stretch.span.has(address) { stretch.code == map_code(memory.kind_at(address)) }
  }
}

internal proof fn contents_are_true<n>(machine: Machine, map_limit: Int, scratch: Scratch<n>) {
  require machine.is_valid(),
    is_open(machine.memory, scratch.plan.chosen()),
    0 <= map_limit <= 1 << 48

  spec contents = contents_of(machine, map_limit, scratch)
  claim contents.is_well_formed()
  claim every stretch in contents.map { is_true_in(machine.memory, stretch) }

  prove every range in scratch.plan.chosen() { covers(scratch.plan.chosen(), range.last) }
}
