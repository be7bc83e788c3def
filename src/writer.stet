part proofs/writer

import leb128
import ./chooser { Scratch }
import ./format {
  Contents, Range, Stretch, are_apart, checksum_size, covers, header_size, map_end_size,
  ranges_size,
}
import ./item { Item, are_alike }
import ./listing { Listing, entries_of, put_entries }
import ./machine { BadMachine, Machine }
import ./memory { Kind, Memory }
import ./span { Span, largest_slice }
import ./varint { put_byte, put_varint, varint_size }

pub data Options {
  // How much of the top of the stack comes before any other memory. If the stack pointer is lost,
  // as much of the stack's other end comes after the map.
  stack_bytes: Size = 512,

  frames: Size = 16,      // How many frame records come next, if the Cpu has a frame pointer.
  map_bytes: Size = 256,  // The most to spend on the map, which says why a byte was left out.
}

// The budget has no room for the registers, which take `needed` bytes with the format's own.
pub data BudgetTooSmall { needed: Int }

BudgetTooSmall is Shown {
  fn text(self) -> Text { "a dump of this machine needs at least {@needed} bytes" }
}

pub fn write<n>(
  machine: Machine,
  edit scratch: Scratch<n>,
  edit out: [u8],
  options: Options,
  items: [Item],
) -> Size fails BadMachine | BudgetTooSmall {
  // Whatever memory holds, a sound machine with room for its registers is never refused.
  claim if machine.check() succeeds { succeeds == (out.size >= smallest_size(machine)) }
  claim if fails { out == old out }

  // The plan counts every byte that's written, and no others.
  claim if succeeds { result + scratch.plan.room == out.size }

  // The top of the stack gets the room that the registers leave, before anything else does.
  claim if succeeds {
    has_top(scratch, machine, out.size - smallest_size(machine), options)
  }

  // This names each step, so that two calls can be compared.
  spec rooted = before_map(old scratch, machine, out.size, options)
  spec limit = min(options.map_bytes, rooted.plan.room)
  spec mapped = after_giving_up(rooted, size_of_map(machine, limit))
  spec with_oldest = chooser.after_oldest_frames(mapped, machine, options.stack_bytes)
  spec expected = Listing(items, machine, with_oldest.plan.room)
  spec with_entries = after_giving_up(with_oldest, expected.size)
  spec with_items = chooser.after_items(with_entries, machine, items[..expected.count])
  claim if succeeds {
    scratch == chooser.after_leads(with_items, machine)
      and out[..result] == contents_of(machine, limit, items, expected.count, scratch).encoding()
  }

  // Items cost nothing that was chosen before them.
  claim if succeeds {
    every address: u64 {
      if with_oldest.plan.has(address) { scratch.plan.has(address) }
    }
  }

  // The dump says what the machine held, in the ranges that were chosen.
  claim if succeeds {
    is_dump_of(out[..result], machine, items, expected.count, scratch)
  }

  machine.check()
  needed = smallest_size(machine)
  if out.size < needed { fail BudgetTooSmall { needed } }

  var at: Size = header_size
  put_registers(machine, edit out, edit at)

  choose_roots(machine, edit scratch, out.size - needed, options)
  map_limit = min(options.map_bytes, scratch.plan.room)
  map_size = put_map(machine, map_limit, edit out, edit at)
  scratch.plan.give_up(map_size)
  scratch.save_oldest_frames(machine, options.stack_bytes)

  listed = Listing(items, machine, scratch.plan.room)
  put_entries(items[..listed.count], machine, edit out, edit at)
  scratch.plan.give_up(listed.size)
  scratch.save_items(machine, items[..listed.count])
  scratch.follow_leads(machine)

  put_ranges(machine.memory, scratch.plan.chosen(), edit out, edit at)
  spec contents = contents_of(machine, map_limit, items, listed.count, scratch)
  prove out[header_size..at] == contents.body()
  put_header(machine, scratch.ran_out(), listed, edit out)
  put_checksum(edit out, edit at)
  at
}

// Chooses all that comes before the map.
fn choose_roots<n>(machine: Machine, edit scratch: Scratch<n>, room: Size, options: Options) {
  require machine.has_named_registers(), room <= largest_slice

  claim scratch.plan.budget() == room and scratch.plan.room <= room and scratch.has_only_roots()
  claim is_open(machine.memory, scratch.plan.chosen())
  claim has_top(scratch, machine, room, options)

  scratch.start(machine, room)
  scratch.save_stack_top(machine, options.stack_bytes)
  scratch.save_frames(machine, options.frames)
}

fn smallest_size(machine: Machine) -> Int {
  claim 9 <= result - machine.registers.size * machine.cpu.words.width.bytes <= 18
  claim result == header_size + registers_size(machine) + map_end_size + checksum_size

  count = machine.registers.size
  size = varint_size(u64(count)) + count * machine.cpu.words.width.bytes
  header_size + size + map_end_size + checksum_size
}

fn put_header(machine: Machine, scratch_ran_out: Bool, listed: Listing, edit out: [u8]) {
  proved require out.size >= header_size
  claim out
    == format.magic
      + [format.flags_for(machine.cpu.words, scratch_ran_out, listed.size > 0, listed.has_dropped)]
      + (old out)[header_size..]

  var flags = u8(0)
  if machine.cpu.words.width == :bits64 { flags |= format.flag_64_bit }
  if machine.cpu.words.order == :big { flags |= format.flag_big_endian }
  if scratch_ran_out { flags |= format.flag_scratch_ran_out }
  if listed.size > 0 { flags |= format.flag_has_entries }
  if listed.has_dropped { flags |= format.flag_item_was_dropped }
  out[..format.magic.size].copy_from(format.magic)
  out[format.flags_at] = flags
}

spec fn registers_size(machine: Machine) -> Int {
  leb128.encoding(machine.registers.size).size
    + machine.registers.size * machine.cpu.words.width.bytes
}

fn put_registers(machine: Machine, edit out: [u8], edit at: Size) {
  proved require machine.is_valid() and at + registers_size(machine) <= out.size
  claim at == old at + registers_size(machine)
  claim out[..at]
    == (old out)[..old at] + format.registers_bytes(machine.cpu.words, machine.registers)

  put_varint(edit out, edit at, u64(machine.registers.size))
  for i, value in machine.registers {
    invariant at
      == old at + leb128.encoding(machine.registers.size).size + i * machine.cpu.words.width.bytes
    invariant out[..at]
      == (old out)[..old at]
        + leb128.encoding(machine.registers.size)
        + machine.registers[..i].flat_map(each => machine.cpu.words.bytes_of(each))

    machine.cpu.words.store(edit out[at..], value)
    at += machine.cpu.words.width.bytes
  }
}

// Describes as much of memory as fits in `limit` bytes, and returns how many bytes they took. That
// leaves out the map's end, which every dump has room for.
fn put_map(machine: Machine, limit: Size, edit out: [u8], edit at: Size) -> Size {
  proved require at + limit + map_end_size <= out.size
  claim result == size_of_map(machine, limit)
  claim result <= limit and at == old at + result + map_end_size
  claim out[..at] == (old out)[..old at] + format.map_bytes(map_of(machine, 0, limit))

  last_address = machine.cpu.words.width.largest
  var address = u64(0), size: Size = 0
  loop {
    invariant address <= last_address and size <= limit and at == old at + size
    invariant out[..at] + format.map_bytes(map_of(machine, address, limit - size))
      == (old out)[..old at] + format.map_bytes(map_of(machine, 0, limit))
    decreases last_address - address

    last = min(machine.memory.stretch_end(address), last_address)
    entry_size = 1 + varint_size(last - address)
    if size + entry_size > limit { break }
    size += entry_size
    put_byte(edit out, edit at, map_code(machine.memory.zone_at(address).kind))
    put_varint(edit out, edit at, last - address)
    if last == last_address { break }
    address = last + 1
  }

  put_byte(edit out, edit at, format.map_end)
  size
}

internal table map_code(kind: Kind) -> u8 {
  :open     => format.map_open
  :private  => format.map_private
  :in_image => format.map_in_image
  :unmapped => format.map_unmapped
}

fn put_ranges(memory: Memory, ranges: [Span], edit out: [u8], edit at: Size) {
  proved require are_apart(ranges) and at + ranges_size(0, ranges) <= out.size
  proved require is_open(memory, ranges)
  claim at == old at + ranges_size(0, ranges)
  claim out[..at] == (old out)[..old at] + format.ranges_bytes(0, filled(memory, ranges))

  var base = u64(0)
  for i, range in ranges {
    invariant base == if i == 0 { 0 } else { ranges[i - 1].last }
    invariant at + ranges_size(base, ranges[i..]) == old at + ranges_size(0, ranges)
    invariant out[..at] + format.ranges_bytes(base, filled(memory, ranges)[i..])
      == (old out)[..old at] + format.ranges_bytes(0, filled(memory, ranges))

    put_varint(edit out, edit at, range.first - base)
    put_varint(edit out, edit at, range.last - range.first)
    end = at + Int(range.last - range.first) + 1
    memory.copy_to(edit out[at..end], range.first)
    (at, base) = (end, range.last)
  }
}

fn put_checksum(edit out: [u8], edit at: Size) {
  proved require at + checksum_size <= out.size
  claim at == old at + checksum_size
  claim out[..at] == format.with_checksum((old out)[..old at])

  out.store_le32(at, format.checksum(out[..at]))
  at += checksum_size
}
