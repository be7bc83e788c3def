import crashdump { Machine, Memory, Region, Scratch, Span }
import random
import ./helpers { Board, cpu32, dumped, has, saved_spans, top, written, written_with }

// Lists the addresses in the order that a growing budget takes them in.
fn order_saved(board: Board, addresses: [u64]) -> List<u64> {
  var order = List<u64>()
  for budget in 24..1000 by 4 {
    dump = board.dump(budget)
    for address in addresses {
      if has(dump, address) { order.push_unique(address) }
    }

    if order.size == addresses.size { break }
  }

  order
}

test "the stack's top, a register's target, the stack's, and then what those point to" {
  var board = Board { registers: [top, 0x14000] }
  board.store(top + 4, 0x13000)
  board.store(0x13000, 0x12000)
  board.store(0x12008, 0x11000)
  expect order_saved(board, [0x11000, 0x12000, 0x13000, 0x14000, top + 15])
    == [top + 15, 0x14000, 0x13000, 0x12000, 0x11000]
}

test "nearby memory is worth less the further it is, and less before a target than after" {
  var board = Board { registers: [top, 0x14000] }
  board.store(0x14000, 0x12000)
  expect order_saved(board, [0x12000, 0x13fff, 0x14010, 0x14020, 0x14040])
    == [0x14010, 0x12000, 0x14020, 0x13fff, 0x14040]
}

test "a pointer into private memory leads nowhere, not even next to it" {
  board = Board { registers: [top, 0x14000], private: [Span(0x14000, 1)] }
  expect board.dump(1000).saved.all(range => range.span.first > 0x1f000)
}

test "a pointer that's even partly private isn't followed" {
  var board = Board { registers: [top, 0x14000] }
  board.store(0x14004, 0x12000)
  expect has(board.dump(1000), 0x12000)

  board.private = [Span(each(u64(0x14004), 0x14007), 1)]
  expect not has(board.dump(1000), 0x12000)
}

test "nearby memory ends at a private byte" {
  board = Board { registers: [top, 0x14000], private: [Span(0x13ffd, 1), Span(0x14005, 1)] }
  expect saved_spans(board.dump(1000))[0] == Span { first: 0x13ffe, last: 0x14004 }
}

test "a pointer left by a call that has returned isn't followed" {
  var board = Board {}
  board.store(top - 4, 0x12000)
  dump = board.dump(1000)
  expect has(dump, top - 4) and not has(dump, 0x12000)
}

test "all of an empty stack is stale" {
  var board = Board { registers: [0x20000, 0x1fff0] }
  board.store(0x1fff0, 0x12000)
  dump = board.dump(1000)
  expect has(dump, 0x1fff0) and not has(dump, 0x12000)
}

test "a cycle comes to an end, and a large budget gets all that can be reached" {
  var board = Board { registers: [top, 0x14000] }
  board.store(0x14000, 0x12000)
  board.store(0x12000, 0x14000)
  expect saved_spans(board.dump(100_000)) == [Span(0x10000, 0x10000)]
}

test "two strings that nearly touch share a header" {
  board = Board { registers: [top, 0x14000, 0x14012] }
  expect saved_spans(board.dump(80))[0] == Span(0x14000, 32)
}

test "null isn't a pointer, even if there's memory at 0" {
  regions = [Region { start: 0, bytes: [1, 2, 3, 4] }]
  machine = Machine {
    cpu: cpu32,
    registers: [0x900, 0],
    stack: Span(0x900, 8),
    memory: Memory(regions, []),
  }

  expect dumped(machine, 100).saved.is_empty()
}

test "copies of one pointer don't crowd out the others" {
  var board = Board {}
  for slot in 0..100 { board.store(top + u64(4 * slot), 0x14000) }
  board.store(top + 400, 0x12000)

  var scratch = Scratch<4>()
  dump = board.dump_with(edit scratch, 1000)
  expect has(dump, 0x12000) and not dump.scratch_ran_out
}

test "a small scratch keeps the best pointers, fills the budget, and says that it ran out" {
  board = Board { registers: [top, 0x15000, 0x14000, 0x13000, 0x12000, 0x11000] }
  var scratch = Scratch<3>()
  bytes = board.run(machine => written_with(machine, edit scratch, 1000))
  dump = crashdump.read(bytes)
  expect bytes.size == 1000 and dump.scratch_ran_out
  expect has(dump, top) and has(dump, 0x15000) and has(dump, 0x14000) and dump.saved.size == 3
}

test "a piece that there's no range for doesn't end the search, however large it is" {
  var scratch = Scratch<1>()
  dump = Board { private: [Span(top + 8, 4)] }.dump_with(edit scratch, 400)
  expect has(dump, top + 7) and has(dump, top - 300)
}

test "an array whose items are all pointed to is saved past its end" {
  // That's 64 pointers with the stack pointer, and they make 3 ranges.
  var board = Board {}, scratch = Scratch<64>()
  for item in 0..63 { board.store(top + u64(4 * item), 0x14000 + u64(16 * item)) }
  board.private = [Span(top + 252, 1)]
  dump = board.dump_with(edit scratch, 4096)
  expect has(dump, 0x14000 + 16 * 63) and not dump.scratch_ran_out
}

test "a pointer that was turned away is followed if it's found again when there's room" {
  var board = Board { registers: [top, 0x14000, 0x14001, 0x14002, 0x12000] }, scratch = Scratch<4>()
  board.store(0x14000, 0x12000)
  expect has(board.dump_with(edit scratch, 1000), 0x12000)
}

test "memory that's nothing but pointers fills the budget with the right bytes" {
  var board = Board { private: [Span(0x15000, 100)] }, rng = random.new(each(1, 2))
  for at in 0x10000..0x20000 by 4 { board.store(u64(at), u64(0x10000 + rng.below(0x10000))) }

  budget = each(4096, 60_000)
  bytes = board.run(machine => written(machine, budget))
  expect budget - 11 <= bytes.size <= budget
  for range in crashdump.read(bytes).saved {
    expect range.bytes == board.ram[Int(range.span.first) - 0x10000..][..range.bytes.size]
    expect range.span.last < 0x15000 or range.span.first >= 0x15000 + 100
  }
}
