// Items that say where their count or pointer is kept.

import crashdump { Cpu, Dump, Item, ItemContents, Missing, Span, Words }
import ./helpers { Block, block, crash_with, has, log, log_at, saved_spans, task_at, whole }

fn all_contents(dump: Dump) -> List<ItemContents> { dump.items.map(entry => dump.contents(entry)) }

test "a log's count is read each time that a dump is written, and its word isn't saved" {
  var crash = crash_with([log_at(0x2000_0800)])
  dump = crash.dump(1024)
  expect all_contents(dump) == [whole("EFGHIJKLMNOPQRST")] and dump.items[0].kind == :log(20)
  expect not has(dump, 0x2000_0800)
  expect crash.written(1024) == crash_with([log(20)]).written(1024)

  crash.store(0x2000_0800, 3)
  expect all_contents(crash.dump(1024)) == [whole("QRS")]
}

test "a task's pointer is read, and may turn out to be lost" {
  var crash = crash_with([task_at(0x2000_0900)])
  crash.store(0x2000_0900, 0x2000_60f0)
  expect all_contents(crash.dump(1024)) == [whole(List.filled(16, u8(7)))]

  crash.store(0x2000_0900, 0x2000_3000)
  dump = crash.dump(1024)
  expect all_contents(dump)[0].bytes.size == 32 and dump.items[0].kind == :task(0x2000_3000)
  expect saved_spans(dump)[0] == Span(0x2000_60e0, 32) and not has(dump, 0x2000_3000)
}

test "an item whose word can't be read is dropped, and the others carry on" {
  dump = crash_with([
    Item { ..log_at(0x3000_0000), tag: 1 },
    Item { ..task_at(0x2000_fffe), tag: 2 },
    Item { ..log_at(0xffff_ffff_ffff_fffe), tag: 3 },
    Item { ..log_at(0x2000_0800), tag: 4 },
    Item { ..log(3), tag: 5 },
  ]).dump(1024)

  expect dump.items.map(entry => entry.tag) == [4, 5] and dump.item_was_dropped
  expect all_contents(dump) == [whole("EFGHIJKLMNOPQRST"), whole("QRS")]
}

test "a word needn't be aligned, and can run across two regions" {
  var crash = crash_with([log_at(0x2000_0801)])
  crash.store_bytes(0x2000_0801, [0x14, 0, 0, 0])
  crash.cuts = [0x2000_0802]
  expect crash.written(1024) == crash_with([log_at(0x2000_0800)]).written(1024)
}

test "a word can be in the image" {
  var crash = crash_with([log_at(0x0800_0000)])
  crash.other_blocks = [Block { start: 0x0800_0000, bytes: [3, 0, 0, 0], is_in_image: true }]
  dump = crash.dump(1024)
  expect all_contents(dump) == [whole("QRS")] and not dump.item_was_dropped
  expect dump.byte_at(0x0800_0000) fails Missing { address: 0x0800_0000, reason: :in_image }
}

test "a word can be at address 0" {
  var crash = crash_with([log_at(0)])
  crash.other_blocks = [Block { start: 0, bytes: [20, 0, 0, 0] }]
  dump = crash.dump(1024)
  expect all_contents(dump) == [whole("EFGHIJKLMNOPQRST")] and dump.items[0].kind == :log(20)
  expect dump.byte_at(0) fails Missing { address: 0, reason: :not_chosen }
}

test "a word has the machine's width and byte order" {
  var crash = crash_with([log_at(0x2000_0800)])
  crash.store_bytes(0x2000_0800, [0, 0, 0, 1, 0, 0, 0, 2])
  crash.cpu = Cpu { words: Words { width: :bits64, order: :big }, stack_pointer: 0 }
  dump = crash.dump(1024)
  expect dump.items[0].kind == :log(4_294_967_298)
  expect all_contents(dump) == [whole("STEFGHIJKLMNOPQR")]
}

test "an address that's too wide for the machine isn't cut down" {
  dump = crash_with([log_at(0x1_2000_0800)]).dump(1024)
  expect dump.items.is_empty() and dump.item_was_dropped
}

test "a word can be in the stale part of the crashed stack" {
  var crash = crash_with([log_at(0x2000_f000)])
  crash.store(0x2000_f000, 3)
  expect all_contents(crash.dump(1024)) == [whole("QRS")]
}

test "a block has no word to read" {
  variable = block(0x2000_1000, 16)
  expect crash_with([Item { ..variable, is_indirect: true }]).written(1024)
    == crash_with([variable]).written(1024)
}
