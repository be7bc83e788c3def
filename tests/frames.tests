import crashdump { Cpu, Dump, Options, Span }
import ./helpers { Crash, cpu32, has, saved_spans, short_top, top }

pub const records = [top + 0x200, top + 0x400, top + 0x600]

// Three calls with large buffers, and a register that competes with them for the budget.
pub fn three_calls() -> Crash {
  var crash = Crash {
    cpu: Cpu { ..cpu32, frame_pointer: 1 },
    pointer: top,
    other_registers: [records[0], 0x2000_2000],
  }

  for depth, frame in records {
    crash.store(frame, records.get(depth + 1) else 0)
    crash.store(frame + 4, 0x100 + u64(depth))
  }

  crash
}

// The budget has room for the registers, the top of the stack and three records, and no more.
fn tight_dump(crash: Crash) -> Dump { crash.dump(21 + (6 + 16) + 3 * (3 + 8), short_top) }

test "the backtrace comes before what the registers point to" {
  dump = tight_dump(three_calls())
  expect records.map(frame => dump.word_at(frame + 4)) == [0x100, 0x101, 0x102]
  expect not has(dump, 0x2000_2000)
}

test "only as many frames as were asked for come first" {
  options = Options { stack_bytes: 16, frames: 1, map_bytes: 0 }
  dump = three_calls().dump(21 + (6 + 16) + (3 + 8) + 20, options)
  expect has(dump, records[0]) and has(dump, 0x2000_2000) and not has(dump, records[2])
}

test "the walk ends at a link that loops, is unaligned, or leaves the stack" {
  var crash = three_calls()
  crash.store(
    records[1],
    each(records[0], records[1], records[2] + 1, 0x2000_fffc, 0x2000_3000, 0xffff_fffc),
  )
  dump = tight_dump(crash)
  expect has(dump, records[1]) and has(dump, 0x2000_2000) and not has(dump, records[2] + 1)
}

test "a record that starts in the top of the stack is finished" {
  var crash = three_calls()
  crash.other_registers[0] = top + 12
  crash.store(top + 16, 0x123)
  expect crash.dump(21 + (6 + 20), short_top).word_at(top + 16) == 0x123
}

test "a record is finished even if the top of the stack starts and ends inside it" {
  // The stack pointer is wild, so the top is at 0x2000_f000, in the middle of the record.
  var crash = Crash {
    cpu: Cpu { ..cpu32, frame_pointer: 1 },
    pointer: 0,
    other_registers: [0x2000_effc, 0x2000_2000],
  }

  crash.store(0x2000_f000, 0x123)
  options = Options { stack_bytes: 1, map_bytes: 0 }
  expect crash.dump(21 + (6 + 8), options).word_at(0x2000_f000) == 0x123
}

test "the backtrace survives a wild stack pointer" {
  var crash = three_calls()
  crash.pointer = each(u64(0), 0xdead_beef)
  expect tight_dump(crash).word_at(records[2] + 4) == 0x102
}

test "the oldest frames are saved on both sides of a record that's among them" {
  var crash = three_calls()
  (crash.pointer, crash.other_registers[0]) = (0xdead_beef, 0x2000_fff0)
  options = Options { stack_bytes: 32, map_bytes: 0 }
  dump = crash.dump(21 + (6 + 32), options)
  expect saved_spans(dump) == [Span(0x2000_ffe0, 32)]
}

test "an empty stack has no frames to walk" {
  var crash = three_calls()
  crash.pointer = 0x2001_0000
  dump = tight_dump(crash)
  expect has(dump, 0x2000_2000) and not has(dump, records[1])
}
