# crashdump
A Stet package that chooses the most useful bytes of a crashed machine to fit a dump of a few kilobytes, by following pointers outward from the faulting stack. Its reader returns each saved byte, and lists everything that was left out. Machines can have 32-bit or 64-bit words, in either byte order.

Add it to a project with `stet add DIR local/crashdump`, where DIR is this folder.

```stet
import local/crashdump { Cpu, Machine, Memory, Region, Scratch, Span, Words }

fn main() {
  // A stopped machine with 64 KB of RAM. Register 0 is its stack pointer.
  ram = List.filled(0x10000, u8(7))
  regions = [Region { start: 0x2000_0000, bytes: ram }]
  private = [Span(0x2000_0400, 16)]
  machine = Machine {
    cpu: Cpu { words: Words { width: :bits32 }, stack_pointer: 0 },
    registers: [0x2000_f800, 0x2000_03f0],
    stack: Span(0x2000_f000, 0x1000),
    memory: Memory(regions, private),
  }

  // On the device. The budget is the size of the buffer.
  var scratch = Scratch<128>(), out = [u8(0); 2048]
  size = crashdump.write(machine, edit scratch, edit out)

  // At the receiver.
  dump = crashdump.read(out[..size])
  for address in [u64(0x2000_03ff), 0x2000_0400] {
    byte = dump.byte_at(address) catch missing {
      Console.print("{missing}")  // memory at 20000400 is missing (private)
      continue
    }

    Console.print("{address.hex(8)} held {byte}")  // 200003ff held 7
  }

  for gap in dump.left_out() { Console.print("{gap.span} {gap.reason.description}") }
}
```

demo/main.stet is a longer example, which recovers a backtrace and a message from a dump of 1 KB. Build and run it with `stet build demo/main.stet -o tmp/demo && tmp/demo`.

## What's saved
In this order, until the budget is spent:

1. The registers. The smallest budget is their size plus 9 bytes, if there are fewer than 128.
2. The top 512 bytes of the stack (`Options.stack_bytes`).
3. The link and return address of the top 16 frames (`Options.frames`), if the `Cpu` has a `frame_pointer`.
4. Up to 256 bytes of a map that says why each address was left out (`Options.map_bytes`).
5. Other memory, in pieces of four words, lowest score first:

| Memory | Score |
|-|-|
| What the registers and the words of steps 2 and 3 point to | 0 |
| The piece after one that's saved, including the rest of the stack | That one's, plus 1 |
| What a word in a saved piece points to | That one's, plus 2 |
| The piece before one that's saved | That one's, plus 3 |

Private memory is never saved or followed, and nor is a region marked `is_in_image`, since the receiver already has it. Each range has a header, usually of 2 to 5 bytes. Ranges are merged if they touch, or if the gap between them is no larger than the smallest header. The format is described in src/format.stet.

A `Scratch<n>` takes about 72 n bytes, and holds n ranges and n waiting pointers. If it fills up, the best ones are kept, the rest of the budget goes to what they lead to, and the dump says `scratch_ran_out`.

## Reading
`read` fails if the dump's checksum is wrong, as when its upload was cut short.

| On a `Dump` | Gives |
|-|-|
| `registers` | The registers, in the order that they were given |
| `byte_at(address)`, `word_at(address)`, `bytes_at(address, size)` | All that was asked for, or else fails with the first `Missing` address and its reason |
| `saved` | The saved ranges, with their bytes |
| `left_out()` | Every other address, as ranges that are `not_chosen`, `private`, `in_image`, `unmapped`, or `unknown` if the map ran out of room |

## Speed
On one x86-64 core, a 4 KB dump of a machine with 256 MB takes about 14 µs to write, and 3 µs to read. The time depends mostly on the budget and on the number of private spans, and 1,000 of those make it 0.35 ms. bench/main.stet measures these.

## What's proved
- A dump is never larger than its budget, and writing one never uses the heap.
- A machine whose description is valid is refused only if the budget is too small for its registers, and a refusal leaves the buffer as it was.
- The one lookup through which the writer sees memory's contents never gives out a private byte. The bytes that it does give out are the machine's own, and those that are copied into a range are the ones at that range's addresses.
- No input makes the reader panic. `byte_at` succeeds exactly when one of the dump's ranges has the address, and returns that range's byte. `left_out` lists exactly the addresses that no range has.

The claims about `write` are proved for a few sizes of `Scratch`, and are about calls that return. That the chosen ranges fit the budget, and have no private byte, is checked on every call: a bug there would panic, and not overrun or leak.

## What's only tested
- That the writer finishes without a panic, and that the ranges and registers which are read back are the ones that were written.
- That the dump is the same whatever private memory holds, and that the reasons in the map are true.
- The order in which memory is chosen, against a plain model on random machines, and that at most 11 bytes of the budget go unused while there's more to save.
- That a dump which is cut short or has a flipped bit is refused. The checksum is a CRC-32, so it doesn't stop a forgery.
