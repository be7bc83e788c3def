const ram: [u8] = [10, 11, 12, 13, 14, 15, 16, 17]

test "private spans cut a region into zones" {
  regions = [Region { start: 100, bytes: ram }]
  private = [Span(106, 10), Span(102, 1)]
  memory = Memory(regions, private)
  expect memory.zone_at(7) == Zone { span: Span(0, 100), kind: :unmapped }
  expect memory.zone_at(101) == Zone { span: Span(100, 2), kind: :open, bytes: [10, 11] }
  expect memory.zone_at(102) == Zone { span: Span(102, 1), kind: :private }
  expect memory.zone_at(104) == Zone { span: Span(103, 3), kind: :open, bytes: [13, 14, 15] }
  expect memory.zone_at(110) == Zone { span: Span(106, 10), kind: :private }
  expect memory.zone_at(116).span == Span { first: 116, last: u64.max_value() }
}

test "memory that's in the image gives out no bytes" {
  regions = [Region { start: 0, bytes: ram, is_in_image: true }]
  expect Memory(regions, []).zone_at(3) == Zone { span: Span(0, 8), kind: :in_image }
}

test "a region can be empty, touch the next, or end at the last address" {
  top = u64.max_value()
  regions = [
    Region { start: top - 15, bytes: ram },
    Region { start: top - 7, bytes: [] },
    Region { start: top - 7, bytes: ram },
  ]

  memory = Memory(regions, [])
  expect memory.zone_at(top - 8) == Zone { span: Span(top - 15, 8), kind: :open, bytes: ram }
  expect memory.zone_at(top) == Zone { span: Span(top - 7, 8), kind: :open, bytes: ram }
}

test "regions that overlap, are out of order or run off the end are refused" {
  first = Region { start: 100, bytes: ram }
  expect Memory([first, Region { start: 107, bytes: ram }], []) fails :out_of_order(1)
  expect Memory([first, Region { start: 0, bytes: ram }], []) fails :out_of_order(1)
  expect Memory([Region { start: u64.max_value() - 6, bytes: ram }], []) fails :past_last_address(0)
}

const little32 = Words { width: :bits32 }

test "a word to follow can run across regions that touch, but every byte has to be open" {
  regions = [
    Region { start: 100, bytes: ram[..6] },
    Region { start: 106, bytes: ram },
    Region { start: 114, bytes: ram, is_in_image: true },
  ]

  private = [Span(111, 1)]
  memory = Memory(regions, private)
  expect memory.word_to_follow(104, little32) == 0x0b0a_0f0e
  expect memory.word_to_follow(each(96, 108, 112, 116), little32) is none
}

test "an item's word is read at any alignment, in the machine's width and byte order" {
  regions = [Region { start: 0, bytes: ram }]
  memory = Memory(regions, [])
  expect memory.word_for_item(1, little32) == 0x0e0d_0c0b
  expect memory.word_for_item(1, Words { width: :bits32, order: :big }) == 0x0b0c_0d0e
  expect memory.word_for_item(0, Words { width: :bits64 }) == 0x1110_0f0e_0d0c_0b0a
  expect memory.word_for_item(0, Words { width: :bits64, order: :big }) == 0x0a0b_0c0d_0e0f_1011
}

test "an item's word can run across regions that touch, and into the image, but not across a gap" {
  regions = [
    Region { start: 100, bytes: ram },
    Region { start: 108, bytes: [] },
    Region { start: 108, bytes: [1] },
    Region { start: 109, bytes: ram, is_in_image: true },
    Region { start: 118, bytes: ram },
  ]

  memory = Memory(regions, [])
  expect memory.word_for_item(106, little32) == 0x0a01_1110
  expect memory.word_for_item(each(0, 99, 114, 115, 116, 117, 123, 1 << 63), little32) is none
}

test "an item's word with a private byte isn't read, even in the image" {
  regions = [Region { start: 100, bytes: ram, is_in_image: each(false, true) }]
  offset = each(0..8)
  private = [Span(u64(100 + offset), 1)]
  expect (Memory(regions, private).word_for_item(102, little32) is none) == (2 <= offset <= 5)
}

test "an item's word can end at the last address, but doesn't wrap around to 0" {
  top = each(u64(0xffff_ffff), u64.max_value())
  regions = [Region { start: 0, bytes: ram }, Region { start: top - 7, bytes: ram }]
  memory = Memory(regions, [])
  expect memory.word_for_item(top - 3, little32) == 0x1110_0f0e
  expect memory.word_for_item(top - u64(each(0..3)), little32) is none
}
