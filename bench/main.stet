// Times the writer and the reader on a 64-bit machine with 256 MB of RAM.

import crashdump { Cpu, Item, Machine, Memory, Region, Scratch, Span, Words }
import random
import extra/timing

const ram_start: u64 = 0x7f00_0000_0000
const ram_size = 256 << 20
const stack = Span(ram_start + ram_size - 0x1_0000, 0x1_0000)
const cpu = Cpu { words: Words { width: :bits64 }, stack_pointer: 0 }

// One word in `spacing` is a pointer, and the rest are small numbers.
fn random_ram(spacing: Int) -> List<u8> {
  var rng = random.new(1), ram = List.filled(ram_size, u8(0))
  for at in 0..ram_size by 8 {
    word = if rng.below(spacing) == 0 {
      ram_start + u64(8 * rng.below(ram_size / 8))
    } else {
      u64(rng.below(999))
    }

    ram.store_le64(at, word)
  }

  ram
}

fn main() {
  var typical = random_ram(8)
  dense = random_ram(1)
  one_secret = [Span(ram_start, 32)]
  many_secrets = List.filled_by(1000, i => Span(ram_start + u64(i) * 200_000, 32))
  tasks = List.filled_by(16, i => {
    span = Span(ram_start + u64(i + 1) * 0x1_0000, 0x1000)
    Item { tag: u16(i), kind: :task(span.first + 0x800), span, limit: 256 }
  })

  // The same tasks, whose pointers are kept just below their stacks.
  for task in tasks {
    typical.store_le64(Int(task.span.first - ram_start) - 8, task.span.first + 0x800)
  }

  indirect = tasks.map(task => Item { ..task, kind: :task(task.span.first - 8), is_indirect: true })

  // In memory that's all pointers, this keeps the Scratch full of ones that haven't been saved.
  array = [Item { tag: 0, kind: :block, span: Span(ram_start + 0x1000, 4096), limit: 4096 }]

  // These are the slowest items, since they take every turn and never spend the budget.
  unmapped = List.filled(100, Item { tag: 0, kind: :block, span: Span(0, 1 << 32), limit: 65_535 })

  // Each crash has its own stack pointer, so that the processor can't learn one by heart.
  crashes = timing.inputs(List.filled_by(64, i => stack.first + u64(i) * 1000 / 8 * 8))
  var scratch = Scratch<256>(), out = List.filled(1 << 20, u8(0))
  upload = copy out[..write(typical, one_secret, stack.first, edit scratch, edit out[..4096])]
  uploads = timing.inputs([upload])

  report = timing.run((edit bench) => {
    for (name, budget) in [("1 KB", 1 << 10), ("4 KB", 4 << 10), ("1 MB", 1 << 20)] {
      bench.time("write {name}", crashes, top => {
        write(typical, one_secret, top, edit scratch, edit out[..budget])
      })
    }

    bench.time("write 4 KB, all pointers", crashes, top => {
      write(dense, one_secret, top, edit scratch, edit out[..4096])
    })

    bench.time("write 4 KB, an item that's all pointers", crashes, top => {
      write(dense, one_secret, top, edit scratch, edit out[..4096], array)
    })

    bench.time("write 4 KB, 1000 secrets", crashes, top => {
      write(typical, many_secrets, top, edit scratch, edit out[..4096])
    })

    for (name, items) in [
      ("16 tasks", tasks),
      ("16 tasks by address", indirect),
      ("100 wild items", unmapped),
    ] {
      bench.time("write 4 KB, {name}", crashes, top => {
        write(typical, one_secret, top, edit scratch, edit out[..4096], items)
      })
    }

    bench.time("read 4 KB, and list gaps", uploads, bytes => crashdump.read(bytes).left_out().size)
  })

  Console.print(report.text())
}

fn write(
  ram: [u8],
  private: [Span],
  top: u64,
  edit scratch: Scratch<256>,
  edit out: [u8],
  items: [Item] = [],
) -> Size {
  regions = [Region { start: ram_start, bytes: ram }]
  registers = [top]
  crashdump.write(
    Machine { cpu, registers, stack, memory: Memory(regions, private) },
    edit scratch,
    edit out,
    items: items,
  )
}
