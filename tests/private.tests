// Private bytes are never saved or followed, and cost a dump as little else as they can. These are
// the examples, and rules.tests tries the rule on random machines.

import crashdump { Item, ItemContents, Missing, Options, Span }
import ./frames { records, three_calls }
import ./helpers {
  Crash, block, contents_at, crash_with, dumped, has, has_all, log, log_at, saved_spans, short_top,
  task_at, top,
}
import ./stack { overhead, stopped_at }
import ./touching_regions { crowded }

// ## Marking a secret

// A session key, whose size is 0 if there's no session.
const key: u64 = 0x2000_4000

fn private_for(key_size: u64) -> List<Span> {
  if Span.unless_empty(key, key_size) is some(span) { [span] } else { [] }
}

test "a key of size 0 hides nothing, and doesn't lose the dump" {
  crash = Crash { pointer: top, other_registers: [key], private: private_for(0) }
  dump = crash.dump(200, short_top)
  expect has(dump, top) and has(dump, key)
}

test "any other key is left out" {
  crash = Crash { pointer: top, other_registers: [key, key + 16], private: private_for(16) }
  dump = crash.dump(200, short_top)
  expect dump.byte_at(key + 15) fails Missing { .. }
  expect not has(dump, key) and has(dump, key + 16)
}

// ## The top of the stack, and the frames

test "a secret on the stack is stepped over" {
  dump =
    dumped(stopped_at([0x1900], [Span(0x1909, 1)]), overhead + 2 + 20, Options { stack_bytes: 20 })
  expect saved_spans(dump) == [Span(0x1900, 9), Span(0x190a, 11)]
}

test "a stack that overflowed across a secret is saved on both sides of it" {
  dump = dumped(stopped_at([0x17e0], [Span(0x17e8, 4)]), overhead + 2 + 40)
  expect saved_spans(dump) == [Span(0x17e0, 8), Span(0x17ec, 32)]
}

test "a stack pointer isn't followed into private memory outside the stack" {
  dump = dumped(stopped_at([0x1100], [Span(0x1100, 4)]), overhead + 40)
  expect saved_spans(dump) == [Span(0x1800, 40)]
}

test "a private link isn't followed" {
  dump = Crash { ..three_calls(), private: [Span(records[1] + 3, 1)] }.dump(200, short_top)
  expect has(dump, records[0]) and not has(dump, records[2])
}

test "pointers in the oldest frames are followed, unless they're private" {
  var crash = Crash { pointer: 0xdead_beef, private: [Span(0x2000_ff00, 16)] }
  crash.store(0x2000_fff0, 0x2000_4000)
  crash.store(0x2000_ff00, 0x2000_2000)
  dump = crash.dump(1024)
  expect has_all(dump, 0x2000_fe00, 0x2000_feff) and has_all(dump, 0x2000_ff10, 0x2000_ffff)
  expect has_all(dump, 0x2000_4000, 0x2000_400f)
  expect dump.byte_at(0x2000_ff00) fails Missing { reason: :private, .. }
  expect dump.byte_at(0x2000_2000) fails Missing { reason: :not_chosen, .. }
}

test "private bytes count toward the stack's last addresses" {
  var crash = Crash { pointer: 0xdead_beef, private: [Span(0x2000_fff0, 8)] }
  crash.store(0x2000_fff8, 0x2000_4000)

  // That's the register, the 24 bytes that are left of the last 32, and 16 that they point to.
  budget = 13 + (4 + 16) + (2 + 8) + (6 + 16)
  expect saved_spans(crash.dump(budget, Options { stack_bytes: 32, map_bytes: 0 }))
    == [Span(0x2000_4000, 16), Span(0x2000_ffe0, 16), Span(0x2000_fff8, 8)]
}

// ## The search

test "a pointer into private memory leads nowhere, not even next to it" {
  crash = Crash { pointer: top, other_registers: [0x2000_4000], private: [Span(0x2000_4000, 1)] }
  expect crash.dump(1000, short_top).saved.all(range => range.span.first > 0x2000_f000)
}

test "a pointer that's even partly private isn't followed" {
  var crash = Crash { pointer: top, other_registers: [0x2000_4000] }
  crash.store(0x2000_4004, 0x2000_2000)
  expect has(crash.dump(1000, short_top), 0x2000_2000)

  crash.private = [Span(each(u64(0x2000_4004), 0x2000_4007), 1)]
  expect not has(crash.dump(1000, short_top), 0x2000_2000)
}

test "nearby memory ends at a private byte" {
  crash = Crash {
    pointer: top,
    other_registers: [0x2000_4000],
    private: [Span(0x2000_3ffd, 1), Span(0x2000_4005, 1)],
  }

  expect saved_spans(crash.dump(1000, short_top))[0]
    == Span { first: 0x2000_3ffe, last: 0x2000_4004 }
}

test "a piece that goes on into a second region ends at a private byte there" {
  dump = Crash { ..crowded(), private: [Span(0x2000_2004, 1)] }.dump(1024)
  expect has_all(dump, 0x2000_1ffc, 0x2000_2003) and not has(dump, 0x2000_2005)
}

// ## The search steps over a secret that has live stack on both sides

test "the frames above a secret are saved, and their pointers are followed, but not its own" {
  var crash = Crash { pointer: 0x2000_f800, private: [Span(0x2000_fa40, 16)] }
  plain = crash.dump(4096)
  expect has_all(plain, 0x2000_f800, 0x2000_fa3f) and has_all(plain, 0x2000_fa50, 0x2000_ffff)
  expect plain.byte_at(0x2000_fa40) fails Missing { reason: :private, .. }

  crash.store(0x2000_fa40, 0x2000_2000)
  crash.store(0x2000_fa50, 0x2000_3000)
  dump = crash.dump(4096)
  expect has_all(dump, 0x2000_3000, 0x2000_300f) and not has(dump, 0x2000_2000)
}

test "with a lost stack pointer, the frames below a secret are saved" {
  bytes = Crash { pointer: 0xdead_beef, private: [Span(0x2000_fd00, 16)] }.written(2048)
  dump = crashdump.read(bytes)
  expect has_all(dump, 0x2000_f900, 0x2000_fcff) and has_all(dump, 0x2000_fd10, 0x2000_ffff)
  expect bytes.size >= 2048 - 11
}

test "nearby memory ends at a secret that's outside the stack, or has stale stack on one side" {
  private: List<Span> = [Span(0x2000_2010, 16), Span(0x2000_fef0, 16)]
  expect saved_spans(Crash { other_registers: [0x2000_2000], private }.dump(1024))
    == [Span { first: 0x2000_1d47, last: 0x2000_200f }, Span(0x2000_ff00, 256)]
}

test "a pointer to a secret on the stack leads nowhere, not even beyond it" {
  dump = Crash {
    pointer: 0x2000_f000,
    other_registers: [0x2000_fa48],
    private: [Span(0x2000_fa40, 16)],
  }.dump(1024)

  expect saved_spans(dump).all(span => span.last < 0x2000_fa00)
}

// ## Items

test "a private byte ends a log's contents, but is stepped over by the writer" {
  dump = Crash { ..crash_with([log(20)]), private: [Span(0x2000_100e, 1)] }.dump(1024)
  missing = Missing { address: 0x2000_100e, reason: :private }
  expect contents_at(dump, 0) == ItemContents { bytes: "PQRST".bytes, missing }
  expect dump.byte_at(0x2000_1004) == 'E'
}

test "private addresses count toward the limit" {
  long = Item { ..block(0x2000_2000, 256), limit: 40 }
  crash = Crash { private: [Span(0x2000_2000, 20)], items: [block(0x2000_2018, 8), long] }
  expect saved_spans(crash.dump(1024))[0] == Span(0x2000_2014, 20)
}

test "an item's pointers are followed, unless they're private" {
  var crash = Crash { items: [block(0x2000_2000, 4)] }
  crash.store(0x2000_2000, 0x2000_3000)
  expect has_all(crash.dump(1024), 0x2000_3000, 0x2000_300f)

  crash.private = [Span(0x2000_2000, 4)]
  dump = crash.dump(1024)
  expect contents_at(dump, 0)
    == ItemContents { bytes: [], missing: Missing { address: 0x2000_2000, reason: :private } }
  expect not has(dump, 0x2000_3000)
}

test "an item whose word has a private byte is dropped, and nothing of it is saved" {
  var crash = crash_with([each(log_at(0x2000_0800), task_at(0x2000_0800))])
  crash.private = [Span(0x2000_0800 + u64(each(0..4)), 1)]
  dump = crash.dump(1024)
  expect dump.items.is_empty() and dump.item_was_dropped
  expect dump.saved == Crash { ..crash, items: [] }.dump(1024).saved
}
