// Decides which items get entries in a dump, and writes those. Neither depends on what memory
// holds.

import ./format { entries_end_size }
import ./item { Entry, Item }
import ./varint { put_byte, put_varint, varint_size }
import ./words { Width }

// Of the first `count` items, each one that fits the machine's word has an entry. `size` is how
// many bytes those take.
internal data Listing { count: Size, size: Size, has_dropped: Bool }

// Takes the items in order, until one has no room.
internal fn Listing.new(items: [Item], width: Width, room: Size) -> Listing {
  var size: Size = 0, has_dropped = false
  for index, item in items {
    if item.entry().fits(width) {
      grown = max(size, entries_end_size) + entry_size(item.entry())
      if grown > room { return Listing { count: index, size, has_dropped: true } }
      size = grown
    } else {
      has_dropped = true
    }
  }

  Listing { count: items.size, size, has_dropped }
}

fn entry_size(entry: Entry) -> Size {
  size = 1
    + varint_size(entry.tag)
    + varint_size(entry.span.first)
    + varint_size(entry.span.last - entry.span.first)
  if entry.kind.word() is some(word) { size + varint_size(word) } else { size }
}

// Writes an entry for each item that fits the machine's word, and their end if there are any.
internal fn put_entries(items: [Item], width: Width, edit out: [u8], edit at: Size) {
  start = at
  for item in items {
    if item.entry().fits(width) { put_entry(item.entry(), edit out, edit at) }
  }

  if at > start { put_byte(edit out, edit at, format.entries_end) }
}

fn put_entry(entry: Entry, edit out: [u8], edit at: Size) {
  put_byte(edit out, edit at, format.kind_code(entry.kind))
  put_varint(edit out, edit at, entry.tag)
  put_varint(edit out, edit at, entry.span.first)
  put_varint(edit out, edit at, entry.span.last - entry.span.first)
  if entry.kind.word() is some(word) { put_varint(edit out, edit at, word) }
}

internal spec fn entries_of(items: [Item], width: Width) -> List<Entry> {
  items.filter(item => item.entry().fits(width)).map(item => item.entry())
}
