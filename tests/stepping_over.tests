// The search steps over bytes that can't be saved, if they have live stack on both sides.

import crashdump { Missing, Span }
import ./helpers { Crash, has, has_all, saved_spans }

test "the frames above a secret are saved, and their pointers are followed, but not its own" {
  var crash = Crash { pointer: 0x2000_f800, private: [Span(0x2000_fa40, 16)] }
  plain = crash.dump(4096)
  expect has_all(plain, 0x2000_f800, 0x2000_fa3f) and has_all(plain, 0x2000_fa50, 0x2000_ffff)
  expect plain.byte_at(0x2000_fa40) fails Missing { reason: :private, .. }

  crash.store(0x2000_fa40, 0x2000_2000)
  crash.store(0x2000_fa50, 0x2000_3000)
  dump = crash.dump(4096)
  expect has_all(dump, 0x2000_3000, 0x2000_300f) and not has(dump, 0x2000_2000)
}

test "with a lost stack pointer, the frames below a secret are saved" {
  bytes = Crash { pointer: 0xdead_beef, private: [Span(0x2000_fd00, 16)] }.written(2048)
  dump = crashdump.read(bytes)
  expect has_all(dump, 0x2000_f900, 0x2000_fcff) and has_all(dump, 0x2000_fd10, 0x2000_ffff)
  expect bytes.size >= 2048 - 11
}

test "nearby memory ends at a secret that's outside the stack, or has stale stack on one side" {
  private: List<Span> = [Span(0x2000_2010, 16), Span(0x2000_fef0, 16)]
  expect saved_spans(Crash { other_registers: [0x2000_2000], private }.dump(1024))
    == [Span { first: 0x2000_1d47, last: 0x2000_200f }, Span(0x2000_ff00, 256)]
}

test "a pointer to a secret on the stack leads nowhere, not even beyond it" {
  dump = Crash {
    pointer: 0x2000_f000,
    other_registers: [0x2000_fa48],
    private: [Span(0x2000_fa40, 16)],
  }.dump(1024)

  expect saved_spans(dump).all(span => span.last < 0x2000_fa00)
}
