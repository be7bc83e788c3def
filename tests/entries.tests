// Which items a dump lists.

import crashdump { Cpu, Entry, Item, ItemKind, Machine, Memory, Options, Scratch, Span, Words }
import ./helpers {
  Crash, contents_at, crash_with, log, saved_spans, three_items, whole, with_checksum, written_with,
}

fn entry_of(item: Item) -> Entry { Entry { tag: item.tag, kind: item.kind, span: item.span } }

// With these, nothing comes between the register, which takes 13 bytes, and the entries.
const only_items = Options { stack_bytes: 0, map_bytes: 0 }

test "a dump lists its items in order" {
  dump = Crash { items: three_items }.dump(1024)
  expect dump.items == three_items.map(entry_of) and not dump.item_was_dropped
}

test "a dump with entries, worked by hand" {
  items: List<Item> = [
    Item { tag: 300, kind: :block, span: Span(0x10, 4), limit: 4 },
    Item { tag: 0, kind: :block, span: Span(1 << 32, 4), limit: 4 },
    Item { tag: 7, kind: :log(128), span: Span(0x20, 16), limit: 0 },
    Item { tag: 7, kind: :task(0x35), span: Span(0x30, 8), limit: 9 },
  ]

  header: [u8] = [0xcd, 2, 8 | 16, 1, 0, 0, 0, 0, 0]
  entries: [u8] = [1, 0xac, 2, 0x10, 3, 2, 7, 0x20, 15, 0x80, 1, 3, 7, 0x30, 7, 0x35, 0]
  expect Crash { pointer: 0, items }.written(100, only_items)
    == with_checksum(concat([header, entries]))
}

test "with no items, a dump is as it always was" {
  bytes = Crash {}.written(24)
  expect bytes.map(byte => byte.hex(2)).join(" ")
    == "cd 02 00 01 00 ff 00 20 00 80 fe 83 80 02 04 07 07 07 07 07 39 c0 8d 97"

  dump = crashdump.read(bytes)
  expect dump.items.is_empty() and not dump.item_was_dropped
}

test "items take nothing from the register or the top of the stack, and their loss is reported" {
  crash = Crash { items: three_items }
  (smallest, small) = (crash.dump(13), crash.dump(200))
  expect smallest.registers == [0x2000_ff00] and smallest.saved.is_empty()
  expect saved_spans(small) == [Span { first: 0x2000_ff00, last: 0x2000_ffb3 }]
  for dump in [smallest, small] { expect dump.items.is_empty() and dump.item_was_dropped }
}

test "the map can leave no room for an item" {
  var crash = crash_with([log(20)])
  crash.pointer = 0x2000_fe00
  crash.private = List.filled_by(60, i => Span(0x2000_8000 + u64(0x100 * i), 16))
  dump = crash.dump(768)
  expect dump.items.is_empty() and dump.item_was_dropped
  expect saved_spans(dump) == [Span { first: 0x2000_fdff, last: 0x2000_ffff }]

  without_map = crash.dump(768, Options { map_bytes: 0 })
  expect without_map.items == [entry_of(log(20))] and not without_map.item_was_dropped
  expect contents_at(without_map, 0) == whole("EFGHIJKLMNOPQRST")
}

test "the largest entry of a 32-bit machine takes 20 bytes, with the overhead" {
  kind: ItemKind = each(:log(0xffff_ffff), :task(0xffff_ffff))
  item = Item { tag: 65_535, kind, span: Span(0x8000_0000, 0x8000_0000), limit: 1 }
  expect Crash { items: [item] }.dump(13 + 20, only_items).items == [entry_of(item)]
  expect Crash { items: [item] }.dump(13 + 19, only_items).item_was_dropped
}

test "after an entry that doesn't fit, a smaller one is dropped too" {
  small = Item { tag: 1, kind: :block, span: Span(0, 1), limit: 1 }
  dump = Crash { items: [small, three_items[2], small] }.dump(13 + 15, only_items)
  expect dump.items == [entry_of(small)] and dump.item_was_dropped
}

const too_wide: List<Item> = [
  Item { tag: 9, kind: :block, span: Span(0xffff_ffff, 2), limit: 1 },
  Item { tag: 9, kind: :log(1 << 32), span: Span(0x2000_1000, 16), limit: 16 },
  Item { tag: 9, kind: :task(u64.max_value()), span: Span(0x2000_1000, 16), limit: 16 },
]

test "an item that doesn't fit the machine's word is dropped, and the others carry on" {
  var items = copy three_items
  items.insert(each(0..4), too_wide[each(0..3)])
  dump = Crash { items }.dump(1024)
  expect dump.items == three_items.map(entry_of) and dump.item_was_dropped
  expect dump.saved == Crash { items: three_items }.dump(1024).saved
}

test "those items fit a 64-bit machine" {
  cpu = Cpu { words: Words { width: :bits64 }, stack_pointer: 0 }
  machine = Machine { cpu, registers: [0], stack: Span(0, 1), memory: Memory([], []) }
  var scratch = Scratch<1>()
  dump = crashdump.read(written_with(machine, edit scratch, 100, items: too_wide))
  expect dump.items == too_wide.map(entry_of) and not dump.item_was_dropped
}
