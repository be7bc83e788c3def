// Decides which items get entries in a dump, and writes those. Neither depends on what memory
// holds, apart from the counts and pointers that are read from it.

import ./format { entries_bytes, entries_end_size, entry_bytes }
import ./item { Entry, Item, are_alike }
import ./machine { Machine }
import ./span { largest_slice }
import ./varint { put_byte, put_varint, varint_size }

// Of the first `count` items, each one that can have an entry does. `size` is how many bytes those
// take.
internal data Listing { count: Size, size: Size, has_dropped: Bool }

// Takes the items in order, until one has no room.
internal fn Listing.new(items: [Item], machine: Machine, room: Size) -> Listing {
  require room <= largest_slice

  claim result.count <= items.size and result.size <= room
  claim {
    entries = entries_of(items[..result.count], machine)
    result.size == entries_bytes(entries).size and result.has_dropped == (entries.size < items.size)
  }

  claim result.count == items.size
    or entries_bytes(entries_of(items[..result.count + 1], machine)).size > room

  var size: Size = 0, has_dropped = false
  for index, item in items {
    if item.entry(machine) is some(entry) {
      grown = max(size, entries_end_size) + entry_size(entry)
      if grown > room { return Listing { count: index, size, has_dropped: true } }
      size = grown
    } else {
      has_dropped = true
    }
  }

  Listing { count: items.size, size, has_dropped }
}

fn entry_size(entry: Entry) -> Size {
  claim result == entry_bytes(entry).size and result <= 41

  size = 1
    + varint_size(entry.tag)
    + varint_size(entry.span.first)
    + varint_size(entry.span.last - entry.span.first)
  if entry.kind.word() is some(word) { size + varint_size(word) } else { size }
}

// Writes an entry for each item that can have one, and their end if there are any.
internal fn put_entries(items: [Item], machine: Machine, edit out: [u8], edit at: Size) {
  proved require at + entries_bytes(entries_of(items, machine)).size <= out.size
  claim at == old at + entries_bytes(entries_of(items, machine)).size
  claim out[..at] == (old out)[..old at] + entries_bytes(entries_of(items, machine))

  start = at
  for i, item in items {
    invariant at == start + bytes_of(items[..i], machine).size
    invariant (at > start) == (entries_of(items[..i], machine).size > 0)
    invariant out[..at] == (old out)[..start] + bytes_of(items[..i], machine)

    // This shows that there's room. An importer's release can't find it without the lemma.
    proof entries_split(items, i + 1, machine)
    if item.entry(machine) is some(entry) { put_entry(entry, edit out, edit at) }
  }

  if at > start { put_byte(edit out, edit at, format.entries_end) }
}

fn put_entry(entry: Entry, edit out: [u8], edit at: Size) {
  proved require at + entry_bytes(entry).size <= out.size
  claim at == old at + entry_bytes(entry).size
  claim out[..at] == (old out)[..old at] + entry_bytes(entry)

  put_byte(edit out, edit at, format.kind_code(entry.kind))
  put_varint(edit out, edit at, entry.tag)
  put_varint(edit out, edit at, entry.span.first)
  put_varint(edit out, edit at, entry.span.last - entry.span.first)
  if entry.kind.word() is some(word) { put_varint(edit out, edit at, word) }
}

internal spec fn entries_of(items: [Item], machine: Machine) -> List<Entry> {
  opaque

  claim result.size <= items.size
  claim every entry in result { entry.fits(machine.cpu.words.width) }

  items.filter_map(item => item.entry(machine))
}

internal proof fn entries_split(items: [Item], count: Int, machine: Machine) {
  require 0 <= count <= items.size

  spec front = items[..count]
  spec back = items[count..]
  claim entries_of(items, machine) == entries_of(front, machine) + entries_of(back, machine)
  claim bytes_of(items, machine) == bytes_of(front, machine) + bytes_of(back, machine)
}

spec fn bytes_of(items: [Item], machine: Machine) -> List<u8> {
  entries_of(items, machine).flat_map(entry => entry_bytes(entry))
}

// ## Items that are alike

internal proof fn same_entries(xs: [Item], a: Machine, ys: [Item], b: Machine, count: Int) {
  require are_alike(xs, a, ys, b), 0 <= count <= xs.size

  claim entries_of(xs[..count], a) == entries_of(ys[..count], b)

  if count > 0 { same_entries(xs, a, ys, b, count - 1) }
}

internal proof fn same_listing(xs: [Item], a: Machine, ys: [Item], b: Machine, room: Size) {
  require are_alike(xs, a, ys, b), room <= largest_slice, xs.size <= largest_slice

  claim Listing(xs, a, room) == Listing(ys, b, room)

  // Neither stops before the other, since the next entry would then have had room.
  (x, y) = (Listing(xs, a, room).count, Listing(ys, b, room).count)
  same_entries(xs, a, ys, b, x)
  if x < y {
    same_entries(xs, a, ys, b, x + 1)
    entries_split(ys[..y], x + 1, b)
  }

  if y < x {
    same_entries(xs, a, ys, b, y + 1)
    entries_split(xs[..x], y + 1, a)
  }
}
