// What's saved of the items.

import crashdump { Dump, Item, ItemContents, Missing, Span }
import ./helpers {
  Block, Crash, block, contents_at, crash_with, has, has_all, log, ram_start, saved_spans, task,
  three_items, whole,
}

test "a log is saved as far as it was written, and nothing beside it is" {
  (count, text) = each((20, "EFGHIJKLMNOPQRST"), (3, "QRS"), (0, ""))
  dump = crash_with([Item { ..log(u64(count)), tag: 9 }]).dump(1024)
  expect contents_at(dump, 0) == whole(text)
  expect dump.items.map(entry => entry.tag) == [9] and not dump.item_was_dropped
  expect not has(dump, 0x2000_0fff) and not has(dump, 0x2000_1000 + u64(text.size))
}

test "items take turns, so that none starves" {
  dump = Crash { items: three_items }.dump(1024)
  (variables, ring, stack) = (contents_at(dump, 0), contents_at(dump, 1), contents_at(dump, 2))
  expect stack.bytes.size == 64 and ring.bytes.size >= 256
  expect 0 <= variables.bytes.size - ring.bytes.size <= 16
  expect ring.missing is some(Missing { address: 0x2000_4e00..=0x2000_4fff, reason: :not_chosen })
  expect saved_spans(dump) == [
    Span(0x2000_2000, variables.bytes.size),
    Span(0x2000_4000, 8),
    Span(0x2000_5000 - u64(ring.bytes.size - 8), ring.bytes.size - 8),
    Span(0x2000_6800, 64),
    Span(0x2000_ff00, 256),
  ]
}

fn with_task(pointer: u64) -> Dump { Crash { items: [task(pointer)] }.dump(1024) }

test "a task is saved from its pointer up" {
  (pointer, size) = each((0x2000_60f0, 16), (0x2000_6100, 0))
  expect contents_at(with_task(u64(pointer)), 0) == whole(List.filled(size, u8(7)))
}

test "a task whose pointer is lost keeps its oldest frames" {
  dump = with_task(0xdead_beef)
  missing = Missing { address: 0x2000_60df, reason: :not_chosen }
  expect contents_at(dump, 0) == ItemContents { bytes: List.filled(32, u8(7)), missing }
  expect saved_spans(dump)[0] == Span(0x2000_60e0, 32) and dump.items[0].kind == :task(0xdead_beef)
}

test "a task whose stack ends at the last address can't be given as empty" {
  stack = Block { start: 0xffff_ff00, bytes: List.filled(256, u8(7)) }
  wrapped = Item { tag: 0, kind: :task(0), span: Span(stack.start, 256), limit: 32 }
  dump = Crash { other_blocks: [stack], items: [wrapped] }.dump(1024)
  missing = Missing { address: 0xffff_ffdf, reason: :not_chosen }
  expect dump.items.size == 1 and not dump.item_was_dropped
  expect contents_at(dump, 0) == ItemContents { bytes: List.filled(32, u8(7)), missing }
  expect saved_spans(dump).last() == Span(0xffff_ffe0, 32)

  too_wide = Item { ..wrapped, kind: :task(1 << 32) }
  dropped = Crash { other_blocks: [stack], items: [too_wide] }.dump(1024)
  expect dropped.items.is_empty() and dropped.item_was_dropped
}

test "corrupt items don't harm a sound one" {
  items: List<Item> = [
    Item { ..block(0xffff_fff0, 32), tag: 1 },
    Item { tag: 2, kind: :block, span: Span(0, 1 << 32), limit: 65_535 },
    Item { ..block(0x2000_2000, 16), tag: 3 },
  ]

  dump = Crash { items }.dump(1024)
  expect dump.items.map(entry => entry.tag) == [2, 3] and dump.item_was_dropped
  expect contents_at(dump, 0)
    == ItemContents { bytes: [], missing: Missing { address: 0, reason: :unmapped } }
  expect contents_at(dump, 1) == whole(List.filled(16, u8(7)))
}

test "the largest limit is reached exactly" {
  whole_ram = Item { tag: 0, kind: :block, span: Span(ram_start, 0x10000), limit: 65_535 }
  dump =
    Crash { pointer: 0x2001_0000, stack: Span(0x2001_0000, 1), items: [whole_ram] }.dump(70_000)
  expect saved_spans(dump) == [Span(ram_start, 65_535)]
}

test "listing the crashed task doesn't cut its stack short" {
  crashed = Item { tag: 0, kind: :task(0x2000_f1f0), span: Span(0x2000_f000, 0x1000), limit: 64 }
  dump = Crash { pointer: 0x2000_f000, items: [crashed] }.dump(1024)
  expect has_all(dump, 0x2000_f000, 0x2000_f2ff) and contents_at(dump, 0).bytes.size >= 272
}

test "memory next to an item only scores if that memory is in the crashed stack" {
  // The stack is empty and its pointer leads to a private byte, so only the item leads anywhere.
  crash = Crash {
    pointer: 0x2000_8100,
    stack: Span(0x2000_8000, 0x100),
    private: [Span(0x2000_8100, 1)],
  }

  start = each(u64(0x2000_7ffc), 0x2000_8000)
  expect saved_spans(Crash { ..crash, items: [block(start, 4)] }.dump(1024))
    == [Span { first: start, last: 0x2000_80ff }]
  expect saved_spans(Crash { ..crash, items: [block(0x2000_7ffb, 4)] }.dump(1024))
    == [Span(0x2000_7ffb, 4)]
}

test "only the crashed stack has a stale part" {
  other = Item { ..task(0x2000_6080), limit: 16 }
  var crash = Crash { items: [other, block(0x2000_607c, 4), block(0x2000_f000, 4)] }
  crash.store(0x2000_607c, 0x2000_3000)
  crash.store(0x2000_f000, 0x2000_4000)
  dump = crash.dump(1024)
  expect has(dump, 0x2000_3000) and has(dump, 0x2000_f000) and not has(dump, 0x2000_4000)
}
