# crashdump
A Stet package that chooses the most useful bytes of a crashed machine to fit a dump of a few kilobytes, by following pointers outward from the faulting stack. Its reader returns each saved byte, and lists everything that was left out. Machines can have 32-bit or 64-bit words, in either byte order.

Add it to a project with `stet add DIR local/crashdump`, where DIR is this folder.

```stet
import local/crashdump { Cpu, Machine, Memory, Region, Scratch, Span, Words }

fn main() {
  // A stopped machine with 64 KB of RAM. Register 0 is its stack pointer.
  ram = List.filled(0x10000, u8(7))
  regions = [Region { start: 0x2000_0000, bytes: ram }]

  // A session key, whose size would be 0 if there were no session.
  key = Span.unless_empty(0x2000_0400, 16)
  private: [Span] = if key is some(span) { [span] } else { [] }

  machine = Machine {
    cpu: Cpu { words: Words { width: :bits32 }, stack_pointer: 0 },
    registers: [0x2000_f800, 0x2000_03f0],
    stack: Span(0x2000_f000, 0x1000),
    memory: Memory(regions, private),
  }

  // On the device. The budget is the size of the buffer.
  var scratch = Scratch<128>(), out = [u8(0); 2048]
  size = crashdump.write(machine, edit scratch, edit out)

  // At the receiver.
  dump = crashdump.read(out[..size])
  for address in [u64(0x2000_03ff), 0x2000_0400] {
    byte = dump.byte_at(address) catch missing {
      Console.print("{missing}")  // memory at 20000400 is missing (private)
      continue
    }

    Console.print("{address.hex(8)} held {byte}")  // 200003ff held 7
  }

  for gap in dump.left_out() { Console.print("{gap.span} {gap.reason.description}") }
}
```

`Span.unless_empty(start, size)` never panics, so use it for a size that's only known at the crash. Size 0 gives none. It fails with `BadSpan` if the span would run past the last 64-bit address, or the size is negative, so a corrupt size can't pass for "no secret". Don't then write a dump with that secret unmarked.

demo/main.stet is a longer example, which recovers a backtrace and a message from a dump of 1 KB. Build and run it with `stet build demo/main.stet -o tmp/demo && tmp/demo`.

## What's saved
In this order, until the budget is spent:

1. The registers. The smallest budget is their size plus 9 bytes, if there are fewer than 128.
2. The top 512 bytes of the stack (`Options.stack_bytes`). If the `Cpu` has a `red_zone`, that comes first, and counts toward them.
3. The link and return address of the top 16 frames (`Options.frames`), if the `Cpu` has a `frame_pointer`.
4. Up to 256 bytes of a map that says why each address was left out (`Options.map_bytes`).
5. If the stack pointer is lost, the oldest frames (see below).
6. Other memory, in pieces of four words, lowest score first:

| Memory | Score |
|-|-|
| What the registers and the words of steps 2, 3 and 5 point to | 0 |
| The piece after one that's saved, including the rest of the stack | That one's, plus 1 |
| What a word in a saved piece points to | That one's, plus 2 |
| The piece before one that's saved | That one's, plus 3 |

Private memory is never saved or followed, and nor is a region marked `is_in_image`, since the receiver already has it. Each range has a header, usually of 2 to 5 bytes. Ranges are merged if they touch, or if the gap between them is no larger than the smallest header. The format is described in src/format.stet.

A `Scratch<n>` takes about 72 n bytes, and holds n ranges and n waiting pointers. If it fills up, the best ones are kept, the rest of the budget goes to what they lead to, and the dump says `scratch_ran_out`.

### If the stack pointer is lost
It's lost if it's below the stack, or above the place where the stack is empty, which is just past its last byte. Nothing tells an overflow from a corrupt pointer, so the distance makes no difference. Step 5 then saves the stack's last `stack_bytes` addresses, or all of a smaller stack. It goes from the highest downward, so a short budget keeps the highest. Bytes that can't be saved are stepped over, and count toward those addresses.

The limit of this rule is that those are the oldest frames, and not the ones that crashed. On a deeper stack, the newest are only saved if the search or the frame pointer leads to them. Steps 1 to 4 still come first, so a pointer into the heap spends `stack_bytes` there, and a budget or a Scratch that those steps fill has no room for step 5. A corrupt pointer that lands inside the stack is believed.

## Reading
`read` fails if the dump's checksum is wrong, as when its upload was cut short.

| On a `Dump` | Gives |
|-|-|
| `registers` | The registers, in the order that they were given |
| `byte_at(address)`, `word_at(address)`, `bytes_at(address, size)` | All that was asked for, or else fails with the first `Missing` address and its reason |
| `saved` | The saved ranges, with their bytes |
| `left_out()` | Every other address, as ranges that are `not_chosen`, `private`, `in_image`, `unmapped`, or `unknown` if the map ran out of room |

## Speed
On one x86-64 core, a 4 KB dump of a machine with 256 MB takes about 14 µs to write, and 3 µs to read. The time depends mostly on the budget and on the number of private spans, and 1,000 of those make it 0.4 ms. bench/main.stet measures these. The map can take a pass over the regions too, which is about 6 ms if those 256 MB are given as pages of 4 KB.

## What's proved
Of `write`, whatever the machine's memory holds:
- It never panics, always ends, and never uses the heap.
- A dump is never larger than its budget. The room that the writer counts as spent is exactly the size of what it writes.
- A machine whose description is valid is refused only if the budget is too small for its registers, and a refusal leaves the buffer as it was.
- Two machines that differ only in what their private bytes hold give the same dump, byte for byte, from the same Scratch and buffer. That says nothing of how long each takes.

Of a dump that's written and then read:
- `read` accepts it, and gives back the registers, and exactly the ranges that the writer chose.
- Each saved byte is the one that the machine had at that address. None is private or in the image.
- Each reason that's given for a missing address is true, or is `unknown`.
- If the stack pointer is inside the stack or the stack is empty, the top `stack_bytes` of the stack are saved, counting from the far end of the red zone, as far as the budget goes after the registers and 38 bytes for headers. The proof stops at the first byte that can't be saved, and at the end of a region.
- If any one byte of it is changed, `read` refuses it.

Of the reader, on any input:
- It never panics, and `read` and `left_out` always end.
- `byte_at`, `word_at` and `bytes_at` return what was saved. Within the machine's addresses, they succeed exactly when all that they ask for is saved, and otherwise `byte_at` and `bytes_at` name the first address that's missing. `left_out` lists exactly the addresses that aren't saved, in order.

Of `Span.unless_empty`, for any start and size:
- It never panics or uses the heap. It gives none exactly when the size is 0, fails exactly when the size is negative or runs past the last 64-bit address, and otherwise gives just the addresses that were asked for.

The claims are on `write` in crashdump.stet, and in proved.stet, which states the rules that take several calls. `stet prove --list-claims` lists them, and `stet prove proved.stet -v` shows every size that each is proved for. They rely on the claims of Stet's `cursor`, `leb128` and `crc`.

Stet proves generic code one size at a time, so the claims about writing are proved for a `Scratch` of 1, 64, 128 and 256. For another size, add it to `choose_sizes` in proved.stet. A program that imports the package can be released with any size, and needs no proofs of its own. It can also prove the first rule for its own size, by putting `claim never panics` and `claim terminates` on a function that calls `write`. `must not panic` won't do there, since it doesn't use a package's claims.

## What's only tested
The proofs say nothing of which memory is chosen after the top of the stack, or of how much. So these are tested, by example and on random machines:
- The order in which memory is chosen, against a plain model. That includes the frame records, the oldest frames when the stack pointer is lost, a stack that has overflowed or has private bytes in it, and that a pointer into private memory leads to nothing near its target.
- That at most 11 bytes of the budget go unused while there's more to save. With a Scratch that has filled up, that means while any saved range could grow.
- That ranges are merged across small gaps.
- That the map has a reason for every address if it has room, and that cutting memory into more regions doesn't make it longer.
- That a small Scratch gives the same dump as a large one, or else sets `scratch_ran_out`.
- That a Scratch keeps nothing from its last use.
- That the bytes are laid out as the comment in src/format.stet says, by dumps that were worked by hand. The proofs show that the writer and the reader agree.
- That a new program which adds the package can be released, at several sizes of Scratch (test/importer.sh).
- That a dump which is cut short or padded is refused, even if what's added is a transport's own CRC-32. The checksum is a CRC-32, so it can miss damage to several bytes, once in about four billion times, and it doesn't stop a forgery.

That writing takes at most 8 KB of stack on x86-64 isn't proved either. test/stack.sh checks the figure that `stet release --lib c` gives for a Scratch of 1, 64, 4,096 and 65,536, which is about 5.7 KB. Making a Scratch can take more, such as 64 KB for one of 4,096, so make it before the crash.

`Span(start, size)` and `Scratch<n>()` check their arguments at run time, and panic if a span is empty or runs past the last address, or if n is 0.
