import crashdump {
  Cpu, Dump, Item, ItemContents, Machine, Memory, Options, Region, Scratch, Span, Words,
}
import crc

pub const cpu32 = Cpu { words: Words { width: :bits32 }, stack_pointer: 0 }

// ## Writing and reading

// The tests' one call of `write`. The buffer starts full of `filler`, which should never show.
pub fn written_with<n>(
  machine: Machine,
  edit scratch: Scratch<n>,
  budget: Size,
  options: Options = Options {},
  items: [Item] = [],
  filler: u8 = 0xee,
) -> List<u8> {
  var out = List.filled(budget, filler)
  out.truncate(crashdump.write(machine, edit scratch, edit out, options, items))
  out
}

// The same, with a new Scratch of 256.
pub fn written(
  machine: Machine,
  budget: Size,
  options: Options = Options {},
  items: [Item] = [],
) -> List<u8> {
  var scratch = Scratch<256>()
  written_with(machine, edit scratch, budget, options, items)
}

pub fn dumped(machine: Machine, budget: Size, options: Options = Options {}) -> Dump {
  crashdump.read(written(machine, budget, options))
}

// Puts just 16 bytes of the stack first, and has no map, so that small budgets show the search.
pub const short_top = Options { stack_bytes: 16, map_bytes: 0 }

pub fn with_checksum(bytes: [u8]) -> List<u8> {
  concat([bytes, crc.crc32(u32(bytes.size), bytes).le_bytes()])
}

// ## Looking at a dump

pub fn saved_spans(dump: Dump) -> List<Span> { dump.saved.map(range => range.span) }
pub fn has(dump: Dump, address: u64) -> Bool { dump.saved.any(range => range.span.has(address)) }

pub fn has_all(dump: Dump, first: u64, last: u64) -> Bool {
  dump.saved.any(range => range.span.has(first) and range.span.has(last))
}

pub fn contents_at(dump: Dump, index: Size) -> ItemContents { dump.contents(dump.items[index]) }

pub fn whole(bytes: [u8]) -> ItemContents { ItemContents { bytes, missing: none } }

// ## The machine in most examples

// A region that owns its bytes.
pub data Block { start: u64, bytes: List<u8>, is_in_image: Bool = false }

pub fn Block.region(self) -> Region {
  Region { start: @start, bytes: @bytes, is_in_image: @is_in_image }
}

pub const ram_start: u64 = 0x2000_0000

// A stack pointer that has more live stack above it than a dump puts first.
pub const top: u64 = 0x2000_f800

// A 32-bit machine with 64 KB of RAM, which ends with a stack of 4 KB. Its first register is the
// stack pointer.
pub data Crash {
  cpu: Cpu = cpu32,
  pointer: u64 = 0x2000_ff00,
  other_registers: List<u64> = [],
  stack: Span = Span(0x2000_f000, 0x1000),
  private: List<Span> = [],
  items: List<Item> = [],
  ram: List<u8> = List.filled(0x10000, u8(7)),
  cuts: List<u64> = [],    // Where one region of the RAM ends and the next starts.
  holes: List<Span> = [],  // Parts of the RAM that are left out of its regions.
  other_blocks: List<Block> = [],
}

pub fn Crash.store(edit self, address: u64, word: u64) {
  @ram.store_le32(Int(address - ram_start), u32(word))
}

pub fn Crash.store_bytes(edit self, address: u64, bytes: [u8]) {
  at = Int(address - ram_start)
  @ram[at..at + bytes.size].copy_from(bytes)
}

// It's written with a new Scratch of 128, unless the test passes its own.
pub fn Crash.written(self, budget: Size, options: Options = Options {}) -> List<u8> {
  var scratch = Scratch<128>()
  @written_with(edit scratch, budget, options)
}

pub fn Crash.written_with<n>(
  self,
  edit scratch: Scratch<n>,
  budget: Size,
  options: Options = Options {},
) -> List<u8> {
  cuts = @cuts + @holes.flat_map(hole => [hole.first, hole.last + 1])
  edges = [0] + cuts.sorted().map(cut => Int(cut - ram_start)) + [@ram.size]
  var regions = List<Region>()
  for i in 1..edges.size {
    start = ram_start + u64(edges[i - 1])
    if @holes.any(hole => hole.has(start)) { continue }
    regions.push(Region { start, bytes: @ram[edges[i - 1]..edges[i]] })
  }

  for block in @other_blocks { regions.push(block.region()) }
  regions.sort_by(region => region.start)

  registers = [@pointer] + @other_registers
  machine = Machine { cpu: @cpu, registers, stack: @stack, memory: Memory(regions, @private) }
  written_with(machine, edit scratch, budget, options, @items)
}

pub fn Crash.dump(self, budget: Size, options: Options = Options {}) -> Dump {
  crashdump.read(@written(budget, options))
}

pub fn Crash.dump_with<n>(
  self,
  edit scratch: Scratch<n>,
  budget: Size,
  options: Options = Options {},
) -> Dump {
  crashdump.read(@written_with(edit scratch, budget, options))
}

// ## Items

pub fn block(start: u64, size: u16) -> Item {
  Item { tag: 0, kind: :block, span: Span(start, size), limit: size }
}

pub fn log(count: u64) -> Item {
  Item { tag: 0, kind: :log(count), span: Span(0x2000_1000, 16), limit: 16 }
}

pub fn task(pointer: u64) -> Item {
  Item { tag: 0, kind: :task(pointer), span: Span(0x2000_6000, 0x100), limit: 32 }
}

pub fn log_at(address: u64) -> Item { Item { ..log(address), is_indirect: true } }
pub fn task_at(address: u64) -> Item { Item { ..task(address), is_indirect: true } }

// The letters from A to T have been written to the log, and the word at 0x20000800 holds 20.
pub fn crash_with(items: List<Item>) -> Crash {
  var crash = Crash { items }
  crash.store_bytes(0x2000_1000, "QRSTEFGHIJKLMNOP")
  crash.store(0x2000_0800, 20)
  crash
}

pub const three_items: List<Item> = [
  Item { tag: 1, kind: :block, span: Span(0x2000_2000, 4096), limit: 4096 },
  Item { tag: 2, kind: :log(4104), span: Span(0x2000_4000, 4096), limit: 4096 },
  Item { tag: 3, kind: :task(0x2000_6800), span: Span(0x2000_6000, 4096), limit: 64 },
]
