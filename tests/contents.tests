// Reading an item. Each of these has a limit of 0, and is saved for being at the top of the stack.

import crashdump { Item, ItemContents, ItemKind, Missing, Options, Span }
import ./helpers { Crash, whole }

const start: u64 = 0x2000_ff00

// The item is "abcdefgh", and only that much of the stack is sure to be saved.
fn contents_of(kind: ItemKind, private: List<Span> = []) -> ItemContents {
  var crash = Crash { private, items: [Item { tag: 0, kind, span: Span(start, 8), limit: 0 }] }
  crash.store_bytes(start, "abcdefgh")
  dump = crash.dump(200, Options { stack_bytes: 8 })
  dump.contents(dump.items[0])
}

test "a log reads oldest first, and the others in order of address" {
  expect contents_of(:block) == whole("abcdefgh")
  expect contents_of(:log(0)) == whole("")
  expect contents_of(:log(3)) == whole("abc")
  expect contents_of(:log(11)) == whole("defghabc")
  expect contents_of(:task(start + 5)) == whole("fgh")
  expect contents_of(:task(start + 8)) == whole("")
  expect contents_of(:task(start + 9)) == whole("abcdefgh")
}

test "contents end at the first missing address in the item's order" {
  private: List<Span> = [Span(start + 5, 1)]
  missing = Missing { address: start + 5, reason: :private }
  expect contents_of(:block, private) == ItemContents { bytes: "abcde".bytes, missing }
  expect contents_of(:log(11), private) == ItemContents { bytes: "ghabc".bytes, missing }
  expect contents_of(:log(14), private) == ItemContents { bytes: [], missing }
  expect contents_of(:task(start + 2), private) == ItemContents { bytes: "cde".bytes, missing }
  expect contents_of(:task(0), private) == ItemContents { bytes: "gh".bytes, missing }
}

test "what's missing beyond an item's end doesn't count against it" {
  expect contents_of(:log(5), [Span(start + 5, 1)]) == whole("abcde")
  expect contents_of(:task(start + 6), [Span(start + 5, 1)]) == whole("gh")
}
