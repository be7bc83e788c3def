import crashdump { Cpu, Dump, Options, Span }
import ./helpers { Board, cpu32, dumped, has, saved_spans, top }

const frames = [top + 0x200, top + 0x400, top + 0x600]

// Three calls with large buffers, and a register that competes with them for the budget.
fn three_calls() -> Board {
  var board = Board { cpu: Cpu { ..cpu32, frame_pointer: 1 }, registers: [top, frames[0], 0x12000] }
  for depth, frame in frames {
    board.store(frame, frames.get(depth + 1) else 0)
    board.store(frame + 4, 0x100 + u64(depth))
  }

  board
}

// The budget has room for the registers, the top of the stack and three records, and no more.
fn tight_dump(board: Board) -> Dump { board.dump(21 + (4 + 16) + 3 * (3 + 8)) }

test "the backtrace comes before what the registers point to" {
  dump = tight_dump(three_calls())
  expect frames.map(frame => dump.word_at(frame + 4)) == [0x100, 0x101, 0x102]
  expect not has(dump, 0x12000)
}

test "only as many frames as were asked for come first" {
  options = Options { stack_bytes: 16, frames: 1, map_bytes: 0 }
  dump = three_calls().run(machine => dumped(machine, 21 + (4 + 16) + (3 + 8) + 20, options))
  expect has(dump, frames[0]) and has(dump, 0x12000) and not has(dump, frames[2])
}

test "the walk ends at a link that loops, is unaligned, or leaves the stack" {
  var board = three_calls()
  board.store(frames[1], each(frames[0], frames[1], frames[2] + 1, 0x1fffc, 0x13000, 0xffff_fffc))
  dump = tight_dump(board)
  expect has(dump, frames[1]) and has(dump, 0x12000) and not has(dump, frames[2] + 1)
}

test "a private link isn't followed" {
  dump = Board { ..three_calls(), private: [Span(frames[1] + 3, 1)] }.dump(200)
  expect has(dump, frames[0]) and not has(dump, frames[2])
}

test "a record that starts in the top of the stack is finished" {
  var board = three_calls()
  board.registers[1] = top + 12
  board.store(top + 16, 0x123)
  expect board.dump(21 + (4 + 20)).word_at(top + 16) == 0x123
}

test "a record is finished even if the top of the stack starts and ends inside it" {
  // The stack pointer is wild, so the top is at 0x1f000, in the middle of the record.
  var board = Board { cpu: Cpu { ..cpu32, frame_pointer: 1 }, registers: [0, 0x1effc, 0x12000] }
  board.store(0x1f000, 0x123)
  options = Options { stack_bytes: 1, map_bytes: 0 }
  expect board.run(machine => dumped(machine, 21 + (4 + 8), options)).word_at(0x1f000) == 0x123
}

test "the backtrace survives a wild stack pointer" {
  var board = three_calls()
  board.registers[0] = each(u64(0), 0xdead_beef)
  expect tight_dump(board).word_at(frames[2] + 4) == 0x102
}

test "the oldest frames are saved on both sides of a record that's among them" {
  var board = three_calls()
  board.registers = [0xdead_beef, 0x1fff0, 0x12000]
  options = Options { stack_bytes: 32, map_bytes: 0 }
  dump = board.run(machine => dumped(machine, 21 + (4 + 32), options))
  expect saved_spans(dump) == [Span(0x1ffe0, 32)]
}

test "an empty stack has no frames to walk" {
  var board = three_calls()
  board.registers[0] = 0x20000
  dump = tight_dump(board)
  expect has(dump, 0x12000) and not has(dump, frames[1])
}
