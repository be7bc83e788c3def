import crashdump { Cpu, Machine, Memory, Region, Scratch, Span, Words }
import random
import ./helpers { Crash, cpu32, dumped, has, ram_start, saved_spans, short_top, top }

// Lists the addresses in the order that a growing budget takes them in.
fn order_saved(crash: Crash, addresses: [u64]) -> List<u64> {
  var order = List<u64>()
  for budget in 24..1000 by 4 {
    dump = crash.dump(budget, short_top)
    for address in addresses {
      if has(dump, address) { order.push_unique(address) }
    }

    if order.size == addresses.size { break }
  }

  order
}

test "the stack's top, a register's target, the stack's, and then what those point to" {
  var crash = Crash { pointer: top, other_registers: [0x2000_4000] }
  crash.store(top + 4, 0x2000_3000)
  crash.store(0x2000_3000, 0x2000_2000)
  crash.store(0x2000_2008, 0x2000_1000)
  expect order_saved(crash, [0x2000_1000, 0x2000_2000, 0x2000_3000, 0x2000_4000, top + 15])
    == [top + 15, 0x2000_4000, 0x2000_3000, 0x2000_2000, 0x2000_1000]
}

test "nearby memory is worth less the further it is, and less before a target than after" {
  var crash = Crash { pointer: top, other_registers: [0x2000_4000] }
  crash.store(0x2000_4000, 0x2000_2000)
  expect order_saved(crash, [0x2000_2000, 0x2000_3fff, 0x2000_4010, 0x2000_4020, 0x2000_4040])
    == [0x2000_4010, 0x2000_2000, 0x2000_4020, 0x2000_3fff, 0x2000_4040]
}

test "a pointer left by a call that has returned isn't followed" {
  var crash = Crash { pointer: top }
  crash.store(top - 4, 0x2000_2000)
  dump = crash.dump(1000, short_top)
  expect has(dump, top - 4) and not has(dump, 0x2000_2000)
}

test "all of an empty stack is stale" {
  var crash = Crash { pointer: 0x2001_0000, other_registers: [0x2000_fff0] }
  crash.store(0x2000_fff0, 0x2000_2000)
  dump = crash.dump(1000, short_top)
  expect has(dump, 0x2000_fff0) and not has(dump, 0x2000_2000)
}

test "a cycle comes to an end, and a large budget gets all that can be reached" {
  var crash = Crash { pointer: top, other_registers: [0x2000_4000] }
  crash.store(0x2000_4000, 0x2000_2000)
  crash.store(0x2000_2000, 0x2000_4000)
  expect saved_spans(crash.dump(100_000, short_top)) == [Span(ram_start, 0x10000)]
}

test "two strings that nearly touch share a header" {
  crash = Crash { pointer: top, other_registers: [0x2000_4000, 0x2000_4012] }
  expect saved_spans(crash.dump(82, short_top))[0] == Span(0x2000_4000, 32)
}

test "null isn't a pointer, even if there's memory at 0" {
  regions = [Region { start: 0, bytes: [1, 2, 3, 4] }]
  machine = Machine {
    cpu: cpu32,
    registers: [0x900, 0],
    stack: Span(0x900, 8),
    memory: Memory(regions, []),
  }

  expect dumped(machine, 100).saved.is_empty()
}

test "tag bits aren't stripped from a pointer" {
  cpu = Cpu { words: Words { width: :bits64 }, stack_pointer: 0 }
  expect saved_spans(Crash { cpu, other_registers: [0x2000_2000] }.dump(1024)) == [
    Span { first: 0x2000_1f80, last: 0x2000_21c5 },
    Span { first: 0x2000_fe80, last: 0x2000_ffff },
  ]
  expect saved_spans(Crash { cpu, other_registers: [0xb400_0000_2000_2000] }.dump(1024))
    == [Span { first: 0x2000_fc35, last: 0x2000_ffff }]
}

test "copies of one pointer don't crowd out the others" {
  var crash = Crash { pointer: top }
  for slot in 0..100 { crash.store(top + u64(4 * slot), 0x2000_4000) }
  crash.store(top + 400, 0x2000_2000)

  var scratch = Scratch<4>()
  dump = crash.dump_with(edit scratch, 1000)
  expect has(dump, 0x2000_2000) and not dump.scratch_ran_out
}

test "a small scratch keeps the best pointers, fills the budget, and says that it ran out" {
  crash = Crash {
    pointer: top,
    other_registers: [0x2000_5000, 0x2000_4000, 0x2000_3000, 0x2000_2000, 0x2000_1000],
  }

  var scratch = Scratch<3>()
  bytes = crash.written_with(edit scratch, 1000)
  dump = crashdump.read(bytes)
  expect bytes.size == 1000 and dump.scratch_ran_out
  expect has(dump, top)
    and has(dump, 0x2000_5000)
    and has(dump, 0x2000_4000)
    and dump.saved.size == 3
}

test "a piece that there's no range for doesn't end the search, however large it is" {
  var scratch = Scratch<1>()
  dump = Crash { pointer: top, private: [Span(top + 8, 4)] }.dump_with(edit scratch, 400)
  expect has(dump, top + 7) and has(dump, top - 300)
}

test "an array whose items are all pointed to is saved past its end" {
  // That's 64 pointers with the stack pointer, and they make 3 ranges.
  var crash = Crash { pointer: top }, scratch = Scratch<64>()
  for item in 0..63 {
    crash.store(top + u64(4 * item), 0x2000_4000 + u64(16 * item))
  }

  crash.private = [Span(top + 252, 1)]
  dump = crash.dump_with(edit scratch, 4096)
  expect has(dump, 0x2000_4000 + 16 * 63) and not dump.scratch_ran_out
}

test "a pointer that was turned away is followed if it's found again when there's room" {
  var crash = Crash {
    pointer: top,
    other_registers: [0x2000_4000, 0x2000_4001, 0x2000_4002, 0x2000_2000],
  }

  var scratch = Scratch<4>()
  crash.store(0x2000_4000, 0x2000_2000)
  expect has(crash.dump_with(edit scratch, 1000), 0x2000_2000)
}

test "memory that's nothing but pointers fills the budget with the right bytes" {
  var crash = Crash { pointer: top, private: [Span(0x2000_5000, 100)] }
  var rng = random.new(each(1, 2))
  for at in ram_start..ram_start + 0x10000 by 4 {
    crash.store(at, ram_start + u64(rng.below(0x10000)))
  }

  budget = each(4096, 60_000)
  var scratch = Scratch<256>()
  bytes = crash.written_with(edit scratch, budget)
  expect budget - 11 <= bytes.size <= budget
  for range in crashdump.read(bytes).saved {
    expect range.bytes == crash.ram[Int(range.span.first - ram_start)..][..range.bytes.size]
    expect range.span.last < 0x2000_5000 or range.span.first >= 0x2000_5000 + 100
  }
}
