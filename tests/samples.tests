// Small random machines, with the awkward parts made common: regions that touch or are empty, both
// ends of the address space, private spans of a byte or two, and stacks, frames and pointers that
// are unaligned or wild.

import crashdump {
  ByteOrder, Cpu, Item, ItemKind, Machine, Memory, Options, Reason, Region, Scratch, Span, Width,
  Words,
}
import random { Rng }
import ./helpers { Block, written, written_with }

pub data Sample {
  cpu: Cpu,
  registers: List<u64>,
  stack: Span,
  blocks: List<Block>,
  private: List<Span>,
  options: Options,
  items: List<Item> = [],
}

// Every block, private span and planted pointer is within this many bytes.
const extent = 1600

pub fn Sample.new(seed: Int) -> Sample {
  var rng = random.new(seed)
  words = Words { width: Width.all[rng.below(2)], order: ByteOrder.all[rng.below(2)] }
  base = [u64(0), 0x2000_0000, words.width.largest - (extent - 1)][rng.below(3)]
  alignment = [8, 8, 4, 1][rng.below(4)]
  stack = Span(
    base + u64(alignment * rng.below(1200 / alignment)),
    alignment * (1 + rng.below(400 / alignment)),
  )

  var image = List.filled_by(extent, _ => u8(rng.below(256)))
  for _ in 0..rng.below(80) {
    plant(edit image, words, rng.below(extent), base + u64(rng.below(extent)))
  }

  var frames = List.filled_by(4, _ => inside(stack, words, edit rng))
  frames.sort()
  for i in 0..3 {
    link = if rng.below(6) == 0 { wild(base, stack, words, edit rng) } else { frames[i + 1] }
    plant(edit image, words, Int(frames[i] - base), link)
  }

  // From 128 registers on, their number takes a second byte.
  count = [1, 2, 3, 4, 4, 4, 17, 33, 127, 128][rng.below(10)]
  var registers = List.filled_by(count, _ => {
    if rng.below(count) < 2 { wild(base, stack, words, edit rng) } else { u64(rng.below(9)) }
  })

  // These may be the same register.
  (stack_pointer, frame_pointer) = (rng.below(count), rng.below(count))
  for (register, usual) in [
    (frame_pointer, frames[0]),
    (stack_pointer, inside(stack, words, edit rng)),
  ] {
    registers[register] = if rng.below(3) == 0 { wild(base, stack, words, edit rng) } else { usual }
  }

  Sample {
    cpu: Cpu {
      words,
      stack_pointer,
      frame_pointer: if rng.below(3) == 0 { none } else { frame_pointer },
      red_zone: [0, 0, 0, 3, 16, 128][rng.below(6)],
    },
    registers,
    stack,
    blocks: cut_into_blocks(image, base, edit rng),
    private: List.filled_by(rng.below(8), _ => {
      Span(base + u64(rng.below(extent - 60)), 1 + rng.below([2, 60][rng.below(2)]))
    }),
    options: Options {
      stack_bytes: rng.below(100),
      frames: rng.below(5),
      map_bytes: [0, 12, 999][rng.below(3)],
    },
  }
}

// The same machine, with items that overlap anything, and are sometimes corrupt. Up to three more
// have their count or pointer stored in its memory.
pub fn Sample.with_items(seed: Int) -> Sample {
  var sample = Sample(seed), rng = random.new(~seed)
  sample.items = List.filled_by(1 + rng.below(6), _ => random_item(sample, edit rng))
  for _ in 0..rng.below(4) {
    address = wild(sample.blocks[0].start, sample.stack, sample.cpu.words, edit rng)
      ^ if rng.below(12) == 0 { 1 << 32 } else { 0 }
    item = sample.made_indirect(random_item(sample, edit rng), address)
    sample.items.insert(rng.below(sample.items.size + 1), item)
  }

  sample
}

// The same machine, with either end of its stack anywhere, even past the machine's last address.
pub fn Sample.with_corrupt_stack(self, seed: Int) -> Sample {
  var rng = random.new(seed)
  largest = @cpu.words.width.largest
  ends = [@stack.first, @stack.last].map(end => {
    [end, end, 0, largest, largest +% 1, largest +% 50, end ^ (1 << 32), u64.max_value()][rng.below(
      8
    )]
  })

  Sample { ..self, stack: Span { first: min(ends[0], ends[1]), last: max(ends[0], ends[1]) } }
}

// Stores as much of an item's word as is mapped, and returns an item that gives its address.
fn Sample.made_indirect(edit self, item: Item, address: u64) -> Item {
  if item.kind is :log(word) | :task(word) {
    var bytes = copy word.le_bytes()[..@cpu.words.width.bytes]
    if @cpu.words.order == :big { bytes.reverse() }
    for i, byte in bytes {
      at = address +% u64(i)
      edit block = @blocks[@block_at(at) else continue]
      block.bytes[Int(at - block.start)] = byte
    }
  }

  Item { ..with_word(item, address), is_indirect: true }
}

fn with_word(item: Item, word: u64) -> Item {
  kind: ItemKind = match item.kind {
    :block => :block
    :log(_) => :log(word)
    :task(_) => :task(word)
  }

  Item { ..item, kind }
}

fn random_item(sample: Sample, edit rng: Rng) -> Item {
  (base, words) = (sample.blocks[0].start, sample.cpu.words)
  first = wild(base, sample.stack, words, edit rng)
  span = match rng.below(12) {
    0 | 1 => sample.stack
    2 => Span { first, last: [words.width.largest, u64.max_value()][rng.below(2)] }
    else => Span { first, last: first.saturating_add(u64(rng.below([3, 40, 300][rng.below(3)]))) }
  }

  corrupt = [words.width.largest, words.width.largest +% 1, u64.max_value()][rng.below(3)]
  kind: ItemKind = match rng.below(12) {
    0..=2 => :block
    3..=5 => :log(u64(rng.below([4, 60, 9999][rng.below(3)])))
    6 => :log(corrupt)
    7 | 8 => :task(span.first +% u64(rng.below(40)))
    9 | 10 => :task(wild(base, span, words, edit rng))
    else => :task(corrupt)
  }

  limit = [0, 16, 400, rng.below(40), rng.below(400)][rng.below(5)]
  Item { tag: [u16(0), 9, 300, 65_535][rng.below(4)], kind, span, limit: u16(limit) }
}

// The address of a word that has a byte of the stack.
fn inside(stack: Span, words: Words, edit rng: Rng) -> u64 {
  address = stack.first + u64(rng.below(Int(stack.last - stack.first) + 1))
  address - address % u64(words.width.bytes)
}

// What a corrupt pointer might hold.
fn wild(base: u64, stack: Span, words: Words, edit rng: Rng) -> u64 {
  largest = words.width.largest
  match rng.below(9) {
    0 => [0, 1, largest - 7, largest][rng.below(4)]
    1 | 2 => ([stack.first, stack.last][rng.below(2)] +% u64(rng.below(33)) -% 16) & largest
    3 | 4 => base + u64(8 * rng.below(extent / 8))
    5 => (stack.last +% 1) & largest  // That's no corruption in the pointer to an empty stack.
    else => base + u64(rng.below(extent))
  }
}

// Stores a pointer in the word that `offset` is in.
fn plant(edit image: [u8], words: Words, offset: Int, pointer: u64) {
  size = words.width.bytes
  edit word = image.chunk(offset / size, size)
  word.copy_from(pointer.le_bytes()[..size])
  if words.order == :big { word.reverse() }
}

fn cut_into_blocks(image: [u8], base: u64, edit rng: Rng) -> List<Block> {
  var blocks = List<Block>(), at = 0
  while at < extent {
    end = min(at + rng.below([3, 100, 900][rng.below(3)]), extent)
    blocks.push(Block {
      start: base + u64(at),
      bytes: copy image[at..end],
      is_in_image: rng.below(8) == 0,
    })

    at = end + [0, 0, 0, 1, 2, 40][rng.below(6)]
  }

  blocks
}

pub fn Sample.run<R: Owned>(self, use: fn(Machine) -> R) -> R {
  var regions = List<Region>()
  for block in @blocks { regions.push(block.region()) }
  use(Machine {
    cpu: @cpu,
    registers: @registers,
    stack: @stack,
    memory: Memory(regions, @private),
  })
}

pub fn Sample.written(self, budget: Size) -> List<u8> {
  @run(machine => written(machine, budget, @options, @items))
}

pub fn Sample.written_with<n>(self, edit scratch: Scratch<n>, budget: Size) -> List<u8> {
  @run(machine => written_with(machine, edit scratch, budget, @options, @items))
}

// The rest answers questions about a sample without the package's help.

// The budget that has room for the registers and nothing else.
pub fn Sample.least_budget(self) -> Size {
  @registers.size * @cpu.words.width.bytes + if @registers.size < 128 { 9 } else { 10 }
}

pub fn Sample.block_at(self, address: u64) -> Int? {
  @blocks.find_where(
    block => block.start <= address and address - block.start < u64(block.bytes.size)
  )
}

pub fn Sample.byte_at(self, address: u64) -> u8? {
  block = @blocks[try @block_at(address)]
  block.bytes[Int(address - block.start)]
}

// Why this address would be missing, if it were.
pub fn Sample.reason_at(self, address: u64) -> Reason {
  if @private.any(span => span.first <= address <= span.last) { return :private }
  index = @block_at(address) else return :unmapped
  if @blocks[index].is_in_image { :in_image } else { :not_chosen }
}

// Nothing outside this is mapped.
pub fn Sample.extent(self) -> Span { Span(@blocks[0].start, extent) }

// Every address that could be mapped, and both ends of the address space.
pub fn Sample.addresses(self) -> List<u64> {
  List.filled_by(extent, i => @blocks[0].start + u64(i)) + [0, @cpu.words.width.largest]
}

// The addresses that can be saved, and are in the stack but not stale, in order.
pub fn Sample.live_addresses(self) -> List<u64> {
  pointer = i128(@registers[@cpu.stack_pointer])
  lowest = if pointer > i128(@stack.last) + 1 { 0 } else { pointer - i128(@cpu.red_zone) }
  @addresses()[..extent].filter(address => {
    @stack.has(address) and i128(address) >= lowest and @reason_at(address) == :not_chosen
  })
}

// The item with its count or pointer as a value, or none if that can't be read.
pub fn Sample.made_direct(self, item: Item) -> Item? {
  if not item.is_indirect { return item }
  direct = Item { ..item, is_indirect: false }
  :log(address) | :task(address) = item.kind else return direct
  size = @cpu.words.width.bytes
  var word = u64(0)
  for i in 0..size {
    at = try address.checked_add(u64(if @cpu.words.order == :big { i } else { size - 1 - i }))
    if @reason_at(at) == :private { return none }
    word = word * 256 + u64(try @byte_at(at))
  }

  with_word(direct, word)
}

// The items that are only dropped for lack of room, each with its count or pointer as a value.
pub fn Sample.sound_items(self) -> List<Item> {
  largest = @cpu.words.width.largest
  @items.filter_map(item => @made_direct(item)).filter(item => {
    is_too_wide = item.kind is :log(word) | :task(word) and word > largest
    item.span.last <= largest and not is_too_wide
  })
}

pub fn goes_downward(item: Item) -> Bool {
  match item.kind {
    :block => false
    :log(_) => true
    :task(pointer) => not i128(item.span.first) <= i128(pointer) <= i128(item.span.last) + 1
  }
}

// The first `most` addresses in an item's order.
pub fn addresses_of(item: Item, most: Size) -> List<i128> {
  (first, last) = (i128(item.span.first), i128(item.span.last))
  size = last - first + 1
  listed = List.filled_by(most, i => i128(i))
  match item.kind {
    :block => listed.filter(i => i < size).map(i => first + i)
    :log(count) => {
      listed.filter(i => i < min(size, i128(count))).map(i => first + (i128(count) - 1 - i) % size)
    }
    :task(_) if goes_downward(item) => listed.map(i => last - i).filter(address => address >= first)
    :task(pointer) => listed.map(i => i128(pointer) + i).filter(address => address <= last)
  }
}
