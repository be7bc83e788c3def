import leb128

const anywhere = Span { first: 0, last: u64.max_value() }

fn plan_of(room: Size, spans: [Span]) -> Plan<4> {
  var plan = Plan<4>()
  plan.start(room)
  for span in spans { _ = plan.add(span, :first, anywhere) }
  plan
}

test "ranges that touch become one, with one header" {
  plan = plan_of(100, [Span(10, 4), Span(30, 4), Span(14, 16)])
  expect plan.chosen() == [Span(10, 24)] and plan.room == 100 - 2 - 24
}

test "a gap is saved only if it's no larger than a header" {
  expect plan_of(100, [Span(10, 4), Span(16, 4)]).chosen() == [Span(10, 10)]
  expect plan_of(100, [Span(16, 4), Span(10, 4)]).chosen() == [Span(10, 10)]
  expect plan_of(100, [Span(10, 4), Span(17, 4)]).chosen() == [Span(10, 4), Span(17, 4)]
}

test "a gap that isn't allowed is never filled" {
  var plan = plan_of(100, [Span(10, 4), Span(20, 4)])
  _ = plan.add(Span(15, 4), :first, Span(15, 4))
  expect plan.chosen() == [Span(10, 4), Span(15, 4), Span(20, 4)]
}

test "a span stops at what's already there" {
  var plan = plan_of(100, [Span(20, 4)])
  expect plan.add(Span(21, 20), :first, anywhere) is none
  expect plan.add(Span(10, 30), :first, anywhere)?.span == Span(10, 10)
  expect plan.add(Span(0, 40), :last, anywhere)?.span == Span(24, 16)
}

test "what doesn't fit is cut from the end that matters less" {
  from = each(End.all)
  var plan = plan_of(10, [])
  _ = plan.add(Span(10, 20), from, anywhere)
  expect plan.chosen() == [if from == :first { Span(10, 8) } else { Span(22, 8) }]
  expect plan.is_full and plan.room == 0
}

test "with no ranges left, those that it has can still grow" {
  plan = plan_of(100, [Span(0, 1), Span(10, 1), Span(20, 1), Span(30, 1), Span(40, 1), Span(11, 1)])
  expect plan.chosen() == [Span(0, 1), Span(10, 2), Span(20, 1), Span(30, 1)]
  expect plan.has_overflowed and not plan.is_full
}

data Request { page: Page, offset: u8, size: u8, from: End }

// These are far enough apart to need varints of several sizes.
table Page | start: u64 {
  low      | 0
  near     | 0x100
  far      | 0x4100
  top      | 0xffff_ffff_ffff_fe01
}

test "the room that's left is exact, and nothing is lost" (room: u8, requests: List<Request>) {
  budget = 4 * Int(room)
  var plan = plan_of(budget, []), added = 0
  for request in requests {
    wanted = Span(request.page.start + request.offset, Int(request.size) + 1)
    if plan.add(wanted, request.from, anywhere) is some(piece) {
      added += Int(piece.span.last - piece.span.first) + 1
    }

    var headers = List<u8>(), base = u64(0), held = 0
    for index, range in plan.chosen() {
      expect index == 0 or range.first - base >= 2
      leb128.put(edit headers, range.first - base)
      leb128.put(edit headers, range.last - range.first)
      held += Int(range.last - range.first) + 1
      base = range.last
    }

    expect held == added and headers.size + held + plan.room == budget
  }
}
