// When a Dump says what was written.

part of dump

internal spec fn Dump.says(self, contents: Contents) -> Bool {
  @words == contents.words
    and @scratch_ran_out == contents.scratch_ran_out
    and @item_was_dropped == contents.item_was_dropped
    and @items == contents.entries
    and @registers == contents.registers
    and agrees(@map, contents.map)
    and are_same(@saved, contents.ranges)
}

spec fn is_written_as(contents: Contents, flags: u8, body: [u8]) -> Bool {
  contents.is_well_formed() and flags == contents.flags() and body == contents.body()
}

spec fn starts_with_entries(bytes: [u8], entries: [Entry], width: Width) -> Bool {
  entries.size > 0
    and (every entry in entries { entry.fits(width) })
    and bytes.starts_with(entries_bytes(entries))
}

spec fn are_same(saved: [Saved], ranges: [Range]) -> Bool {
  saved.size == ranges.size and every i in 0..saved.size {
    saved[i].span == ranges[i].span and saved[i].bytes == ranges[i].bytes
  }
}

// Whether each reason is one that the stretches give. The reader merges those of one kind.
spec fn agrees(map: [Gap], stretches: [Stretch]) -> Bool {
  every gap in map {
    every address: u64 {
      if gap.span.has(address) { is_given(stretches, address, gap.reason) }
    }
  }
}

internal spec fn is_given(stretches: [Stretch], address: u64, reason: Reason) -> Bool {
  any stretch in stretches {
    stretch.span.has(address) and reason_for(stretch.code) == reason
  }
}

// Whether the entries follow one another from address 0 on.
spec fn are_consecutive(map: [Gap]) -> Bool {
  every i in 0..map.size {
    map[i].span.first == if i == 0 { 0 } else { map[i - 1].span.last + 1 }
  }
}

// The first address that the map doesn't reach.
spec fn end_of(map: [Gap]) -> Int {
  if map.last() is some(gap) { gap.span.last + 1 } else { 0 }
}
