const ram: [u8] = [10, 11, 12, 13, 14, 15, 16, 17]

test "private spans cut a region into zones" {
  regions = [Region { start: 100, bytes: ram }]
  private = [Span(106, 10), Span(102, 1)]
  memory = Memory(regions, private)
  expect memory.zone_at(7) == Zone { span: Span(0, 100), kind: :unmapped }
  expect memory.zone_at(101) == Zone { span: Span(100, 2), kind: :open, bytes: [10, 11] }
  expect memory.zone_at(102) == Zone { span: Span(102, 1), kind: :private }
  expect memory.zone_at(104) == Zone { span: Span(103, 3), kind: :open, bytes: [13, 14, 15] }
  expect memory.zone_at(110) == Zone { span: Span(106, 10), kind: :private }
  expect memory.zone_at(116).span == Span { first: 116, last: u64.max_value() }
}

test "memory that's in the image gives out no bytes" {
  regions = [Region { start: 0, bytes: ram, is_in_image: true }]
  expect Memory(regions, []).zone_at(3) == Zone { span: Span(0, 8), kind: :in_image }
}

test "a region can be empty, touch the next, or end at the last address" {
  top = u64.max_value()
  regions = [
    Region { start: top - 15, bytes: ram },
    Region { start: top - 7, bytes: [] },
    Region { start: top - 7, bytes: ram },
  ]

  memory = Memory(regions, [])
  expect memory.zone_at(top - 8) == Zone { span: Span(top - 15, 8), kind: :open, bytes: ram }
  expect memory.zone_at(top) == Zone { span: Span(top - 7, 8), kind: :open, bytes: ram }
}

test "regions that overlap, are out of order or run off the end are refused" {
  first = Region { start: 100, bytes: ram }
  expect Memory([first, Region { start: 107, bytes: ram }], []) fails :out_of_order(1)
  expect Memory([first, Region { start: 0, bytes: ram }], []) fails :out_of_order(1)
  expect Memory([Region { start: u64.max_value() - 6, bytes: ram }], []) fails :past_last_address(0)
}
