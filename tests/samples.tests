// Small random machines, with the awkward parts made common: regions that touch or are empty, both
// ends of the address space, private spans of a byte or two, and pointers that are unaligned or
// wild.

import crashdump { ByteOrder, Cpu, Machine, Memory, Options, Reason, Region, Span, Width, Words }
import random { Rng }

pub data Block { start: u64, bytes: List<u8>, is_in_image: Bool }

pub data Sample {
  cpu: Cpu,
  registers: List<u64>,
  stack: Span,
  blocks: List<Block>,
  private: List<Span>,
  options: Options,
}

// Every block, private span and planted pointer is within this many bytes.
const extent = 1600

pub fn Sample.new(seed: Int) -> Sample {
  var rng = random.new(seed)
  words = Words { width: Width.all[rng.below(2)], order: ByteOrder.all[rng.below(2)] }
  base = [u64(0), 0x2000_0000, words.width.largest - (extent - 1)][rng.below(3)]
  stack = Span(base + 8 * u64(rng.below(150)), 8 * (1 + rng.below(50)))

  var image = List.filled_by(extent, _ => u8(rng.below(256)))
  for _ in 0..rng.below(80) {
    plant(edit image, words, rng.below(extent), base + u64(rng.below(extent)))
  }

  stack_pointer = if rng.below(4) == 0 {
    base + u64(rng.below(extent))
  } else {
    inside(stack, edit rng)
  }

  var frames = List.filled_by(4, _ => inside(stack, edit rng))
  frames.sort()
  for i in 0..3 {
    plant(edit image, words, Int(frames[i] - base), frames[i + 1])
  }

  Sample {
    cpu: Cpu {
      words,
      stack_pointer: 0,
      frame_pointer: if rng.below(3) == 0 { none } else { 1 },
      red_zone: [0, 0, 16][rng.below(3)],
    },
    registers: [stack_pointer, frames[0], base + u64(rng.below(extent)), u64(rng.below(9))],
    stack,
    blocks: cut_into_blocks(image, base, edit rng),
    private: List.filled_by(rng.below(8), _ => {
      Span(base + u64(rng.below(extent - 60)), 1 + rng.below([2, 60][rng.below(2)]))
    }),
    options: Options {
      stack_bytes: rng.below(100),
      frames: rng.below(5),
      map_bytes: [0, 12, 999][rng.below(3)],
    },
  }
}

fn inside(stack: Span, edit rng: Rng) -> u64 {
  stack.first + 8 * u64(rng.below(Int(stack.last - stack.first) / 8 + 1))
}

// Stores a pointer in the word that `offset` is in.
fn plant(edit image: [u8], words: Words, offset: Int, pointer: u64) {
  size = words.width.bytes
  edit word = image.chunk(offset / size, size)
  word.copy_from(pointer.le_bytes()[..size])
  if words.order == :big { word.reverse() }
}

fn cut_into_blocks(image: [u8], base: u64, edit rng: Rng) -> List<Block> {
  var blocks = List<Block>(), at = 0
  while at < extent {
    end = min(at + rng.below([3, 100, 900][rng.below(3)]), extent)
    blocks.push(Block {
      start: base + u64(at),
      bytes: copy image[at..end],
      is_in_image: rng.below(8) == 0,
    })

    at = end + [0, 0, 0, 1, 2, 40][rng.below(6)]
  }

  blocks
}

pub fn Sample.run<R: Owned>(self, use: fn(Machine) -> R) -> R {
  var regions = List<Region>()
  for block in @blocks {
    regions.push(Region { start: block.start, bytes: block.bytes, is_in_image: block.is_in_image })
  }

  use(Machine {
    cpu: @cpu,
    registers: @registers,
    stack: @stack,
    memory: Memory(regions, @private),
  })
}

// The rest answers questions about a sample one byte at a time, without the package's help.

pub fn Sample.block_at(self, address: u64) -> Int? {
  @blocks.find_where(
    block => block.start <= address and address - block.start < u64(block.bytes.size)
  )
}

pub fn Sample.byte_at(self, address: u64) -> u8? {
  block = @blocks[try @block_at(address)]
  block.bytes[Int(address - block.start)]
}

// Why this address would be missing, if it were.
pub fn Sample.reason_at(self, address: u64) -> Reason {
  if @private.any(span => span.first <= address <= span.last) { return :private }
  index = @block_at(address) else return :unmapped
  if @blocks[index].is_in_image { :in_image } else { :not_chosen }
}

// Every address that could be mapped, and both ends of the address space.
pub fn Sample.addresses(self) -> List<u64> {
  List.filled_by(extent, i => @blocks[0].start + u64(i)) + [0, @cpu.words.width.largest]
}
