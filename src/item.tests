// Lists an item's addresses in its order, a segment at a time.
fn order_of(kind: ItemKind, span: Span) -> List<u64> {
  entry = Entry { tag: 0, kind, span }
  var order = List<u64>()
  while entry.segment_from(order.size) is some(segment) {
    addresses = List.filled_by(Int(segment.last - segment.first) + 1, i => segment.first + u64(i))
    order += if entry.leading_end() == :first { addresses } else { addresses.reversed() }
  }

  order
}

const four = Span(10, 4)

expect order_of(:block, four) == [10, 11, 12, 13]

test "a log goes from its newest byte to its oldest" {
  expect order_of(:log(0), four) == []
  expect order_of(:log(3), four) == [12, 11, 10]
  expect order_of(:log(each(4, 8)), four) == [13, 12, 11, 10]
  expect order_of(:log(6), four) == [11, 10, 13, 12]
  expect order_of(:log(u64.max_value()), four) == [12, 11, 10, 13]
}

test "a task goes up from its pointer, or down from its end if that's lost" {
  expect order_of(:task(10), four) == [10, 11, 12, 13]
  expect order_of(:task(13), four) == [13]
  expect order_of(:task(14), four) == []
  expect order_of(:task(each(0, 9, 15, u64.max_value())), four) == [13, 12, 11, 10]
}

test "an item can be all of a 64-bit address space" {
  top = u64.max_value()
  all = Span { first: 0, last: top }
  expect order_of(:log(2), all) == [1, 0]
  expect order_of(:task(top), all) == [top]
  expect Entry { tag: 0, kind: :log(top), span: all }.segment_from(1)
    == Span { first: 0, last: top - 2 }
}
