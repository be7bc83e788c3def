// What a dump says of the machine that it came from, once it has been written and read.

import ./chooser { Scratch }
import ./dump { Dump, Reason }
import ./format { Contents, covers }
import ./item { Item }
import ./listing { entries_of }
import ./machine { Machine }
import ./memory { Kind }
import ./span { Span, largest_slice }
import ./writer

pub spec fn is_true_of(found: Dump, crashed: Machine) -> Bool {
  memory = crashed.memory
  found.words == crashed.cpu.words
    and found.registers == crashed.registers
    and (every address: u64 {
      every byte: u8 {
        if found.holds(address, byte) {
          memory.holds(address, byte) and memory.kind_at(address) == :open
        }
      }
    })
    and every address: u64 {
      every reason: Reason {
        if found.gives(address, reason) {
          reason == :unknown or reason == true_reason(memory.kind_at(address))
        }
      }
    }
}

pub spec fn true_reason(kind: Kind) -> Reason {
  match kind {
    :open => :not_chosen
    :private => :private
    :in_image => :in_image
    :unmapped => :unmapped
  }
}

// Whether the dump has all the ranges that the writer chose, and no others.
pub spec fn has_choice<n>(found: Dump, scratch: Scratch<n>) -> Bool {
  found.saved.map(range => range.span) == scratch.plan.chosen()
    and found.scratch_ran_out == scratch.ran_out()
}

// Whether the dump has the top `size` bytes of the stack, from its red zone on, as far as they're
// open and in one region. It says nothing if the stack has overflowed, or its pointer is wild.
pub spec fn has_stack_top(found: Dump, crashed: Machine, size: Int) -> Bool {
  pointer = crashed.registers.get(crashed.cpu.stack_pointer) else return false
  if not crashed.stack.first <= pointer <= crashed.stack.last + 1 { return true }
  top = max(pointer - crashed.cpu.red_zone, crashed.stack.first)
  zone = crashed.memory.zone_at(u64(top))
  zone.kind != :open or every address: u64 {
    if top <= address < top + size and zone.span.has(address) and crashed.stack.has(address) {
      found.has(address)
    }
  }
}

pub spec fn has_all_of<n>(found: Dump, earlier: Scratch<n>) -> Bool {
  every address: u64 {
    if earlier.plan.has(address) { found.has(address) }
  }
}

// Whether the dump lists the first of the items that can have entries, each as it was given or
// read, and says that one was dropped exactly when it has fewer than all.
pub spec fn lists(found: Dump, crashed: Machine, items: [Item]) -> Bool {
  found.items.is_prefix_of(entries_of(items, crashed))
    and found.item_was_dropped == (found.items.size < items.size)
}

pub proof fn reads_back<n>(
  crashed: Machine,
  items: [Item],
  count: Size,
  scratch: Scratch<n>,
  bytes: [u8],
) {
  require writer.is_dump_of(bytes, crashed, items, count, scratch), bytes.size <= largest_slice
  require items.size <= largest_slice

  claim is_true_of(dump.read(bytes), crashed) and has_choice(dump.read(bytes), scratch)
  claim lists(dump.read(bytes), crashed, items)
  claim every address: u64 { dump.read(bytes).has(address) == scratch.plan.has(address) }

  map_limit = writer.map_limit_of(bytes, crashed, items, count, scratch)
  contents = writer.contents_of(crashed, map_limit, items, count, scratch)
  writer.contents_are_true(crashed, map_limit, items, count, scratch)
  listing.entries_split(items, min(count, items.size), crashed)
  if dump.read(bytes) returns found { says_truth(found, contents, crashed, scratch.plan.chosen()) }
}

proof fn says_truth(found: Dump, contents: Contents, crashed: Machine, ranges: [Span]) {
  require found.says(contents), writer.is_open(crashed.memory, ranges)
  require contents.words == crashed.cpu.words, contents.registers == crashed.registers
  require contents.ranges == writer.filled(crashed.memory, ranges)
  require every stretch in contents.map { writer.is_true_in(crashed.memory, stretch) }

  claim is_true_of(found, crashed) and found.saved.map(range => range.span) == ranges
  claim every address: u64 { found.has(address) == covers(ranges, address) }
}
