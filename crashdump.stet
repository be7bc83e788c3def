// Chooses the most useful bytes of a crashed machine to fit a tiny dump, and reads them back.

pub module

import ./src/chooser
import ./src/dump
import ./src/item
import ./src/machine
import ./src/memory
import ./src/round_trip
import ./src/span
import ./src/words
import ./src/writer

// ## Describing a machine

pub type Machine = machine.Machine
pub type Cpu = machine.Cpu
pub type Words = words.Words
pub type Width = words.Width
pub type ByteOrder = words.ByteOrder
pub type Memory = memory.Memory
pub type Region = memory.Region
pub type Span = span.Span
pub type BadSpan = span.BadSpan
pub type BadRegion = memory.BadRegion
pub type BadMachine = machine.BadMachine

// Whether an address may be saved, or else why not. Only claims need it, for `Memory.kind_at`.
pub type Kind = memory.Kind

// ## Writing

pub type Scratch<n> = chooser.Scratch<n>
pub type Options = writer.Options
pub type Item = item.Item
pub type ItemKind = item.ItemKind
pub type BudgetTooSmall = writer.BudgetTooSmall

// Writes a dump at the start of `out`, whose size is the budget, and returns how many bytes it
// took. No item or stack span can make it fail. A handler in another language can still abort on
// its way here, and README.md says how to avoid that.
pub fn write<n>(
  crashed: Machine,
  edit scratch: Scratch<n>,
  edit out: [u8],
  options: Options = Options {},
  items: [Item] = [],
) -> Size fails BadMachine | BudgetTooSmall {
  // At least this much is left after the registers, since the format's own bytes are at most 18.
  spec room = old out.size - crashed.registers.size * crashed.cpu.words.width.bytes - 18

  spec before_items = writer.before_items(old scratch, crashed, out.size, options)

  claim if crashed.is_valid() and room >= 0 { succeeds }
  claim if succeeds { result <= out.size } else { out == old out }

  // `read` accepts the dump. It has the machine's registers and the ranges that were chosen, each
  // byte is the machine's own and isn't private, and each reason that it gives is true. The top of
  // the stack gets all the room that its header of at most 20 bytes leaves. Nothing that was chosen
  // before the items is lost to them, and they're listed in order.
  claim if succeeds {
    found = read(out[..result])
    round_trip.is_true_of(found, crashed)
      and round_trip.has_choice(found, scratch)
      and round_trip.has_stack_top(found, crashed, min(options.stack_bytes, room - 20))
      and round_trip.has_all_of(found, before_items)
      and round_trip.lists(found, crashed, items)
  } by {
    round_trip.reads_back(
      crashed,
      items,
      writer.listed_count(before_items, crashed, items),
      scratch,
      out[..result],
    )
  }

  claim never allocates
  claim never panics
  claim terminates

  writer.write(crashed, edit scratch, edit out, options, items)
}

// ## Reading

pub type Dump = dump.Dump
pub type Saved = dump.Saved
pub type Entry = item.Entry
pub type ItemContents = dump.ItemContents
pub type Gap = dump.Gap
pub type Reason = dump.Reason
pub type Missing = dump.Missing
pub type Damaged = dump.Damaged

// Reads exactly the bytes that `write` wrote, with nothing after them.
pub fn read(input: [u8]) -> Dump fails Damaged {
  claim terminates

  dump.read(input)
}
