# crashdump
A device in the field can often upload only a few kilobytes after a crash. This Stet package chooses which bytes those should be. It saves the registers and the top of the stack, then any logs, variables and other tasks that you ask for, and then the memory that live pointers lead to. It works for machines with 32-bit or 64-bit words, in either byte order.

A dump never exceeds its budget, and never includes memory that you mark as private. The reader returns the byte that the machine had, or says that it's missing.

The basics come first: [writing and reading a dump](#writing-and-reading-a-dump), [what's proved](#whats-proved) and [what's only tested](#whats-only-tested). The rest has the details and limits of [how memory is chosen](#how-memory-is-chosen), [items](#items-logs-variables-and-other-tasks), [importing the package](#importing-the-package), [a handler in C](#a-handler-in-another-language) and [speed](#speed).

## Writing and reading a dump
Add the package to a project with `stet add DIR local/crashdump`, where DIR is this folder. Then put this in src/main.stet, and run it with `stet run src/main.stet`.

```stet file=first_dump.stet
import local/crashdump { Cpu, Machine, Memory, Region, Scratch, Span, Words }

fn main() {
  // A stopped machine with 64 KB of RAM. Register 0 is its stack pointer.
  ram = List.filled(0x10000, u8(7))
  regions = [Region { start: 0x2000_0000, bytes: ram }]

  // A session key, whose size would be 0 if there were no session.
  key = Span.unless_empty(0x2000_0400, 16)
  private: [Span] = if key is some(span) { [span] } else { [] }

  machine = Machine {
    cpu: Cpu { words: Words { width: :bits32 }, stack_pointer: 0 },
    registers: [0x2000_f800, 0x2000_03f0],
    stack: Span(0x2000_f000, 0x1000),
    memory: Memory(regions, private),
  }

  // On the device. The budget is the size of the buffer.
  var scratch = Scratch<128>(), out = [u8(0); 2048]
  size = crashdump.write(machine, edit scratch, edit out)

  // At the receiver.
  dump = crashdump.read(out[..size])
  for address in [u64(0x2000_03ff), 0x2000_0400] {
    byte = dump.byte_at(address) catch missing {
      Console.print("{missing}")  // memory at 20000400 is missing (private)
      continue
    }

    Console.print("{address.hex(8)} held {byte}")  // 200003ff held 7
  }

  for gap in dump.left_out() { Console.print("{gap.span} {gap.reason.description}") }
}
```

The second register points just below the key. The dump has the memory there, but not the key, so the program prints:

```text file=first_dump.txt
200003ff held 7
memory at 20000400 is missing (private)
00000000-1fffffff unmapped
20000000-200002cf not chosen
20000400-2000040f private
20000410-2000f6df not chosen
2000fd7e-2000ffff not chosen
20010000-ffffffff unmapped
```

demo/main.stet is a longer example, which recovers a backtrace and a message from a dump of 1 KB. Run it with `stet run demo/main.stet`.

### On the device
`write` takes a `Machine`, a `Scratch` to work in and a buffer, and returns the size of the dump. The machine's memory is a list of regions, and a list of the spans that are private. Mark a region `is_in_image` if the receiver already has it in the firmware image. A byte *can be saved* if it's in a region, and is neither private nor in the image.

`write` fails with `BudgetTooSmall` if the buffer can't hold the registers, which need their own size plus 9 bytes if there are fewer than 128. It fails with `BadMachine` if the `Cpu` names a register that isn't there, or if a register, a region or a private span doesn't fit the machine's word. You can save other facts as more registers, but one that's wider than a word, such as a cycle count, needs two: `count & 0xffff_ffff` and `count >> 32`.

### At the receiver
**A dump doesn't hold its own length, so the device has to send that too.** `read` needs exactly the bytes that were written, and fails with `Damaged` if their checksum is wrong. Don't find the end by trimming padding, since a dump can itself end in 0x00 or 0xff, and trimming would spoil it.

| On a `Dump` | Gives |
|-|-|
| `registers` | The registers, in the order that they were given |
| `byte_at(address)`, `word_at(address)`, `bytes_at(address, size)` | All that was asked for, or else fails with the first `Missing` address and its reason |
| `saved` | The saved ranges, with their bytes |
| `left_out()` | Every other address, as ranges that are `not_chosen`, `private`, `in_image`, `unmapped`, or `unknown` if the dump had no room to say why |
| `scratch_ran_out` | Whether the Scratch filled up, so that useful memory may have been passed over |
| `items`, `contents(entry)`, `item_was_dropped` | The logs, variables and other tasks that the device asked for, which are called [items](#items-logs-variables-and-other-tasks) |

## What's proved
The rules about writing are proved for a `Scratch` of 1, 64, 128 and 256, whatever the machine's memory holds and whatever the items are. The claims are on `write` in crashdump.stet, and in proved.stet, and `stet prove --list-claims` lists them all. They rely on the claims of Stet's `cursor`, `leb128` and `crc`.

These are proved of `write`:
- It never panics, always ends, and in a native build never uses the heap.
- A dump is never larger than its budget.
- A machine whose description fits its `Cpu` is refused only if the budget is too small for its registers. Its stack can have any span. A refusal leaves the buffer as it was.
- Changing what private bytes hold doesn't change the dump. That says nothing of how long writing takes, or of the buffer past the dump's end. Privacy goes by address, so a copy of a secret in a register, or anywhere that isn't marked, is saved like any other value.
- Giving an item's count or pointer by address gives the same dump, byte for byte, as giving the value that's there, if none of its bytes is private. That holds for any mix of the two forms.

These are proved of a dump that's written and then read:
- `read` accepts it, and gives back the registers and all the memory that was saved.
- Each saved byte is the one that the machine had at that address. None is private or in the image.
- Each reason that's given for a missing address is true, or is `unknown`.
- The top of the stack is saved, unless the stack pointer is [lost](#if-the-stack-pointer-is-lost). That's proved for as much of it as fits after the registers and 38 bytes of headers, up to the first byte that can't be saved or the end of a region.
- Items cost it nothing that's chosen before them.
- Items are listed in order, each with the tag, kind and span that it was given, and with the value in place of any address. One is only skipped if it doesn't fit the machine's word, or its count or pointer can't be read. The list may stop early, and the dump says that an item was dropped exactly when it lists fewer than were given.
- No item's count or pointer comes from private or unmapped memory.
- If any one byte of it is changed, `read` refuses it.

These are proved of the reader, on any input:
- It never panics, and `read`, `left_out` and `contents` always end.
- `byte_at`, `word_at` and `bytes_at` return what was saved. Within the machine's addresses, they succeed exactly when all that they ask for is saved, and otherwise `byte_at` and `bytes_at` name the first address that's missing.
- `left_out` lists exactly the addresses that aren't saved, in order.
- `contents` returns an item's own saved bytes, from the start of its order, with none skipped. It says that the item is whole exactly when it returns them all. Otherwise, for an item that the dump lists, it names the next address, which isn't saved.

`Span.unless_empty(start, size)` is proved never to panic, nor to use the heap in a native build. It gives none exactly when the size is 0, fails with `BadSpan` exactly when the size is negative or runs past the last 64-bit address, and otherwise gives just the addresses that were asked for.

## What's only tested
The top of the stack is the only memory that's proved to be saved. The proofs would still hold if a dump had no other memory, and followed no pointer. So the rest is tested, by example and on random machines:
- Memory is chosen in the order that's given below, which is compared with a plain model. That includes frame records, a lost stack pointer, the items' turns and scores, and a stack that has overflowed, has private bytes in it or has a corrupt span.
- A pointer into private memory leads to nothing near its target.
- A dump with room to spare has all of the live stack that can be saved, if it has any.
- At most 11 bytes of the budget go unused while there's more to save. With a Scratch that has filled up, that means while any saved range could grow, and is only tested without items.
- An item whose span, count and pointer fit the machine's word is only dropped for lack of room, or for a word that can't be read. Its entry takes the room that's given below.
- The search goes on across regions that touch, and ranges are merged across small gaps.
- Given room, a dump has a reason for every missing address, and cutting memory into more regions doesn't make those take more.
- A small Scratch gives the same dump as a large one, or else sets `scratch_ran_out`. Pointers to memory that has since been saved don't crowd out others, within the limit below. A Scratch keeps nothing from its last use.
- The bytes are laid out as src/format.stet says, and a dump with no items has the format that it had before there were any. Those tests use dumps that were worked by hand, since the proofs only show that the writer and the reader agree.
- A dump that's cut short or padded is refused, even if what's added is a transport's own CRC-32. The checksum is a CRC-32, so it can miss damage to several bytes, once in about four billion times, and it doesn't stop a forgery.
- This page's programs can be released by a new project, the first at several sizes of Scratch (test/importer.sh).
- The handler in C gets a dump after wild stores to its workspace, its items and its stack's span (test/handler.sh).
- Making a Scratch and writing take at most 8 KB of stack on x86-64. test/stack.sh checks the figure that `stet release --lib c` gives for a Scratch of 1, 64, 4,096 and 65,536, which is about 5.7 KB.

## How memory is chosen
A dump gets these, in this order, until its budget is spent:

1. The registers.
2. The top 512 bytes of the stack (`Options.stack_bytes`). If the `Cpu` has a `red_zone`, that comes first, and counts toward them.
3. The records of the top 16 frames (`Options.frames`), if the `Cpu` has a `frame_pointer`.
4. Up to 256 bytes of a map that says why each address was left out (`Options.map_bytes`).
5. The oldest frames, if the stack pointer is lost.
6. An entry for each item, and then the items' bytes.
7. Other memory, which a search finds.

Only one layout of frame record is walked. The frame pointer has to point at the caller's frame pointer, with the return address in the next word, as on x86 and AArch64. With another layout, such as RISC-V's, the backtrace may be cut short.

Each saved range has a header, usually of 2 to 5 bytes. Ranges are merged if they touch, or if the gap between them is no larger than the smallest header.

### The search
The search saves pieces of four words, lowest score first:

| Memory | Score |
|-|-|
| What the registers and the words of steps 2, 3 and 5 point to | 0 |
| What an item's words point to | 2 |
| The piece after one that's saved, including the rest of the stack | That one's, plus 1 |
| What a word in a saved piece points to | That one's, plus 2 |
| The piece before one that's saved | That one's, plus 3 |

Tag bits aren't stripped, so a pointer with a tag in its top byte, as AArch64 allows, leads nowhere.

A piece goes on across regions that touch, and ends at a byte that can't be saved. The search goes no further that way, unless such bytes have live stack on both sides. Those sides then count as next to each other, upward and downward, so a secret in one frame doesn't cost the frames beyond it. The *live stack* is the part of the crashed stack that isn't below its pointer and red zone, or all of it if the pointer is lost.

### If the stack pointer is lost
The pointer is *lost* if it's below the stack, or above the place where the stack is empty, which is just past its last byte. Nothing tells an overflow from a corrupt pointer, so the distance makes no difference, and a corrupt one that lands inside the stack is believed.

Step 5 then saves the stack's last `stack_bytes` addresses, or all of a smaller stack. It goes from the highest downward, so a short budget keeps the highest. Bytes that can't be saved are stepped over, and count toward those addresses.

Those are the oldest frames, and not the ones that crashed. On a deeper stack, the newest are only saved if the search or the frame pointer leads to them. Steps 1 to 4 still come first, so a pointer into the heap spends `stack_bytes` there, and a budget or a Scratch that those steps fill has no room for step 5.

### The size of the Scratch
A `Scratch<n>` takes about 72 n bytes, and holds n ranges and n waiting pointers. If it fills up, the best ones are kept, and the rest of the budget goes to what they lead to.

A pointer whose target is saved while it waits, as in a pool of linked nodes, gives up its place. A full Scratch looks for those at most once for each n / 4 words that are saved, or each n if the last look freed next to nothing. No pointer is turned away so long as at most three quarters of n are waiting for memory that isn't saved yet. Past that, one can be turned away while others wait for what was saved in the last n words. A pointer to a part of an item that's yet to have its turn keeps its place, so a large pool whose links reach far ahead can still need a larger Scratch.

## Items: logs, variables and other tasks
An item is memory that the device wants in the dump, whether or not a pointer leads to it.

```stet file=items.stet
import local/crashdump { Cpu, Item, Machine, Memory, Region, Scratch, Span, Words }

fn main() {
  // "booted; link down" has been written to a ring buffer of 12 bytes.
  var ram = List.filled(0x10000, u8(7))
  ram[0x1000..0x100c].copy_from(" downd; link")
  regions = [Region { start: 0x2000_0000, bytes: ram }]
  machine = Machine {
    cpu: Cpu { words: Words { width: :bits32 }, stack_pointer: 0 },
    registers: [0x2000_ff00],
    stack: Span(0x2000_f000, 0x1000),
    memory: Memory(regions, []),
  }

  // On the device. A log has its count of bytes written, and a task has its saved stack pointer.
  items = [
    Item { tag: 1, kind: :log(17), span: Span(0x2000_1000, 12), limit: 256 },
    Item { tag: 2, kind: :task(0x2000_6800), span: Span(0x2000_6000, 0x1000), limit: 64 },
  ]

  var scratch = Scratch<128>(), out = [u8(0); 1024]
  size = crashdump.write(machine, edit scratch, edit out, items: items)

  // At the receiver, which needs no symbol table.
  dump = crashdump.read(out[..size])
  if dump.item_was_dropped { Console.print("Some items aren't listed.") }
  for entry in dump.items {
    contents = dump.contents(entry)
    match entry.kind {
      :log(_) => Console.print("log: {contents.bytes.utf8_lossy()}")  // log: d; link down
      :task(pointer) => Console.print("task at {pointer.hex(8)}: {contents.bytes.size} bytes")
      :block => Console.print("block {entry.tag}: {contents.bytes.size} bytes")
    }

    if contents.missing is some(missing) {
      Console.print("{missing}")  // memory at 20006840 is missing (not chosen)
    }
  }
}
```

A tag is any number up to 65,535, and needn't be unique. Items may overlap anything. Each kind puts its addresses in order:

| Kind | Its order |
|-|-|
| `:block` | From its first address upward |
| `:log(count)` | From the newest byte to the oldest. Byte k of the `count` that were ever written is at offset k modulo the size. Addresses that were never written aren't part of it. |
| `:task(pointer)` | From the pointer up to the stack's end, with no red zone. If the pointer is lost, it's the whole stack, from the highest address downward. |

Each item gets an `Entry` with its `tag`, `kind` and `span`, in the list's order, until one doesn't fit. That one and the rest are dropped. An entry takes at most 20 bytes on a 32-bit machine, and 35 on a 64-bit one. An item whose span, count or pointer doesn't fit the machine's word is dropped too, and the others carry on.

The items with entries then take turns, round after round. A turn covers the item's next 16 addresses, and stops at its `limit` or its end. Addresses that can't be saved, or already are, count toward both the turn and the limit.

At the receiver, `contents(entry)` gives the item's saved `bytes`, as far as they go unbroken in its order, which may be past its limit. A log's are oldest first, and the others' are in order of address. `missing` is the first address that's missing, with its reason, or none if the item is whole.

Items have these limits:
- The map and the entries come first, and can leave the items' bytes no room. With 512 bytes of live stack, a dump of 1 KB lists 32 tasks, but 30 of them are empty. With 60 private spans, the map leaves a dump of 768 bytes no room even for an entry. List fewer items, or lower `map_bytes`.
- Generous limits can in turn leave the search no room.
- Each item takes one of the Scratch's ranges, or more if it wraps or has private bytes in it.
- The search doesn't pass through an item, so if a block is only part of a struct, a pointer to that part no longer leads to the rest. Memory next to an item's bytes only scores if that memory is in the crashed stack, where it gets 1 after them and 3 before them.
- The reader trusts an entry's count or pointer, so a log whose count is corrupt or has wrapped can be short or out of order, and still be called whole.
- A reader from before there were items refuses a dump that has any as `malformed`, so update the receiver first.

### Making the list once, at boot
Counts and pointers change all the time, and fetching one in the crash handler can be a second crash. With `is_indirect`, an item's kind has the address of the word that holds it, and `write` reads that word. The receiver gets the value, and not the address. Make the list a constant if you can, since a wild store can reach one in RAM.

```stet file=boot_items.stet
const ring = Span(0x2000_1000, 12)
const task_stack = Span(0x2000_6000, 0x1000)

// The log's count is kept at 0x20000800, and the task's saved pointer at 0x20000900.
const items: List<Item> = [
  Item { tag: 1, kind: :log(0x2000_0800), is_indirect: true, span: ring, limit: 256 },
  Item { tag: 2, kind: :task(0x2000_0900), is_indirect: true, span: task_stack, limit: 64 },
]
```

The word has the machine's width and byte order, so a 64-bit machine's count has to take 8 bytes. It needn't be aligned, and may be in the image or run across regions that touch. Reading the word doesn't save it. If any byte of it is unmapped, past the last address or private, the item is dropped and the others carry on. A private word can't be used because the item's entry would show it.

## Importing the package
A panic in a crash handler loses the dump. `Span(start, size)` panics if the span is empty or runs past the last address, and `Scratch<n>()` panics if n is 0. So take care with values that are only known at the crash, and may be corrupt:
- Make a secret's or an item's span with `Span.unless_empty`, where a corrupt size can't pass for "no secret". If that fails, don't write a dump with the secret unmarked.
- Make the stack's span in a way that can't panic, such as `Span { first: low, last: if high < low { u64.max_value() } else { high } }`. Its addresses past the machine's last one count as unmapped.

A program that imports the package can be released with any size of Scratch, and needs no proofs of its own. If it does want proofs, these are the limits:
- With `must only panic explicitly`, it can't release the first example as it stands, since `out[..size]` isn't proved to be in range there. Write `out.first_items(size)` instead.
- It can put `claim never panics`, `claim terminates` and `claim never allocates` on a function that calls `write`, and prove them for its own size. `must not panic` won't do there, since it doesn't use a package's claims.
- Stet proves generic code one size at a time. To prove the other rules for another size, add it to `choose_sizes` in proved.stet, and run `stet prove --thorough`. `stet prove proved.stet -v` shows the sizes that each is proved for.

## A handler in another language
What this page promises of `write` starts once the call has reached it, with arguments that are valid Stet values. Stet tests most of what C passes before that, and aborts if it's bad, so there's no dump. These are the limits:

| Limit | Otherwise | To stay within it |
|-|-|-|
| Neither the buffer nor the Scratch lies in a listed region, or overlaps another argument | It aborts, even if they're marked private | List the RAM on each side of them as two regions. The dump calls their addresses `unmapped`. |
| The Scratch is as the library left it | It isn't tested, so anything can happen, such as a segmentation fault | Make it in the handler, just before the call. Its memory can hold anything until then. |
| Every field of an item is set | It aborts, or takes what was there, and may drop the item | Assign a whole struct, which zeroes the fields that aren't named. |
| An item's kind is one of the three, its `first` is no more than its `last`, and `is_indirect` is 0 or 1 | It aborts, or may misread the item | Test a list that's kept in RAM, and replace each bad item with one that's sure to be dropped. |
| The stack's `first` is no more than its `last` | It aborts | Test it, and give a bad one the highest `last`. |
| The same holds of each private span, and the `Cpu` and the options are in range | It aborts | Make them `const`. C has no defaults, so set each option. |
| The regions' pointers and sizes are true, and their bytes don't change during the call | It isn't tested | Work them out from constants, and run the handler on a stack that's outside them. |

Put this in handler.stet, and build it with `stet release handler.stet --lib c -o out`.

```stet file=handler.stet
import local/crashdump {
  BadMachine, BadRegion, BudgetTooSmall, Cpu, Item, Machine, Memory, Options, Region, Scratch, Span,
}

pub type Lent { scratch: Scratch<128> }

export fn Lent.new() -> Lent { Lent { scratch: Scratch() } }

// C can't pass a Machine, so it passes the parts.
export fn on_crash(
  cpu: Cpu,
  registers: [u64],
  stack: Span,
  regions: [Region],
  private: [Span],
  edit lent: Lent,
  edit out: [u8],
  options: Options,
  items: [Item],
) -> Size fails BadMachine | BadRegion | BudgetTooSmall {
  machine = Machine { cpu, registers, stack, memory: Memory(regions, private) }
  crashdump.write(machine, edit lent.scratch, edit out, options, items)
}
```

This handler stays within those limits, even if its workspace and its items are in the RAM that it saves.

```c file=crash.c
#include "handler.h"
#include <string.h>

typedef struct { handler_Lent lent; uint8_t dump[1024]; } Workspace;

static const uint64_t ram_start = 0x20000000, ram_size = 0x10000;
static const handler_Cpu cpu = {.words = {handler_Width_bits32, handler_ByteOrder_little}};
static const handler_Options options = {.stack_bytes = 512, .frames = 16, .map_bytes = 256};
static const handler_Span secrets[] = {{0x20000400, 0x2000040f}};

// Its count can't be read, so the dump will say that an item was dropped.
static const handler_Item dropped = {
    .kind = {.kind = handler_ItemKind_log, .log = UINT64_MAX}, .is_indirect = true};

void on_boot(handler_Item *items) {
  items[0] = (handler_Item){.tag = 1, .kind = {.kind = handler_ItemKind_log, .log = 20},
                            .span = {0x20001000, 0x2000100f}, .limit = 16};
}

static bool is_valid(const handler_Item *item) {
  uint8_t is_indirect;  // C takes any bool to be 0 or 1, so this looks at its byte.
  memcpy(&is_indirect, &item->is_indirect, 1);
  return item->kind.kind <= handler_ItemKind_task && item->span.first <= item->span.last &&
         is_indirect <= 1;
}

// `work` is somewhere in `ram`. Returns the size of work->dump, or 0 if there's none.
size_t on_crash(const uint8_t *ram, Workspace *work, uint64_t stack_pointer, handler_Span stack,
                handler_Item *items, size_t count) {
  size_t below = (const uint8_t *)work - ram, above = below + sizeof *work;
  handler_Region regions[] = {
      {.start = ram_start, .bytes = {ram, below}},
      {.start = ram_start + above, .bytes = {ram + above, ram_size - above}},
  };

  if (stack.last < stack.first) stack.last = UINT64_MAX;
  for (size_t i = 0; i < count; i++) {
    if (!is_valid(&items[i])) items[i] = dropped;
  }

  handler_Lent_new(&work->lent);
  handler_IntOrBadMachineOrBadRegionOrBudgetTooSmall size = handler_on_crash(
      &cpu, (handler_U64Slice){&stack_pointer, 1}, &stack, (handler_RegionSlice){regions, 2},
      (handler_SpanSlice){secrets, 1}, &work->lent,
      (handler_MutableBytes){work->dump, sizeof work->dump}, &options,
      (handler_ItemSlice){items, count});
  return size.kind == handler_IntOrBadMachineOrBadRegionOrBudgetTooSmall_ok ? size.ok : 0;
}
```

## Speed
On one x86-64 core, a 4 KB dump of a machine with 256 MB takes about 14 µs to write, and 3 µs to read. The time depends mostly on the budget and on the number of private spans, and 1,000 of those make it 0.4 ms. bench/main.stet measures these. The map can take a pass over the regions too, which is about 6 ms if those 256 MB are given as pages of 4 KB.

Memory that's nearly all pointers keeps the Scratch full, and looking for those that have been saved then adds up to about 30%. Stepping over bytes in the live stack takes a lookup for each private span or region among them, which is about 1 ms for 1,000 private spans that touch.

Asking for 16 tasks adds about 5 µs. A turn takes time even if it saves nothing, and each round looks at the whole list. So an item with the largest limit that's all unmapped costs about 70 µs, or 7 ms with 1,000 private spans. Keep limits as small as they need to be.

A word that's given by address is read again in each round, up to its item's limit, since there's nowhere to keep it. That adds about 9 µs to those 16 tasks. With the largest limit it can add 0.3 ms an item, or 5 ms with 1,000 private spans, even if the word can't be read.
