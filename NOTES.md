# Notes

## Open questions about the spec
None.

## Rules that must always hold
These hold once a call has reached the package, with arguments that are valid Stet values. A handler in another language can abort or crash before that, unless it keeps to the limits in README.md.

1. A dump is never larger than its budget.
2. No private byte is in a dump, and no pointer is followed into or out of private memory. No item's count or pointer is read from it. Whatever private memory holds, the dump is the same, even where the search steps over it.
3. The reader gives the byte that the machine had, or says that it's missing. It never makes one up, and refuses a dump that was damaged on the way.
4. Every address is either saved or listed as left out, and a reason that's given is true.
5. The registers and the top of the stack are saved first, then the oldest frames if the stack pointer is lost (below the stack, or above where it's empty), then the items, and then memory in order of how directly live pointers lead to it.
6. Writing a dump takes no memory but the fixed scratch space and a little stack (at most 8 KB on x86-64, whatever the Scratch's size), and finishes without a panic however corrupt the machine's memory, its stack's span or the items are. No stack span makes a write fail.
7. An item's contents are an unbroken run of its own bytes, as the machine had them. They're never joined across a missing byte.
8. Items never cost a dump anything that comes before them, and none that reaches the package can make a write fail.
9. With no items, a dump has the format that it had before there were items, and old dumps still read. It's the same byte for byte, unless the search steps over bytes in the live stack, a piece goes on into another region, or a pointer takes the place of one whose target has been saved.
10. A count or pointer that's read from memory gives the same dump, byte for byte, as that value given directly. If any byte of the word is unmapped, private or past the last address, the item is dropped, the others carry on, and the dump says so. No address makes a write fail or panic.
11. Code that reads dumps needs no change for items that give addresses, since the format is the same for both. Nor does Stet code that builds items with values. A handler in another language has to set every field of an item, including `is_indirect`.

## Other rules
- Privacy goes by address. A key that the program had loaded into a register, or copied to the stack, is saved like any other value. So is one that's visible at a second address, unless that is marked too. An item's tag, span, count and pointer are saved as they were given or read, even if the bytes in that span are private.
- The reader lists every missing address, but past the end of the dump's map, the reason is `unknown`.
- A budget that's too small for the registers is refused, and the failure says how many bytes are needed. That depends only on how many registers there are and how wide they are, so it can be found before a device ships.
- The red zone is saved first, from its far end. So with no more than `red_zone` bytes to spare, a dump has nothing at or above the stack pointer.
- Any aligned word whose value is an address that may be saved counts as a pointer, apart from 0. Tag bits aren't stripped.
- A word is only followed if none of its bytes is private. A pointer to private memory is saved as a value, but nothing near its target is saved on its account.
- The top of the stack, the oldest frames and the items step over bytes that can't be saved. They don't count toward `stack_bytes` in the top, but do in the oldest frames. Below the stack, the top and a frame record only step over private bytes, and at any other they skip to the stack's lowest address.
- The search only steps over such bytes in the live stack. Memory that the stack has overflowed into isn't live, and all of a stack whose pointer is lost is.
- The crashed stack below the stack pointer and its red zone is stale. It can be saved, but its words aren't followed, even if they're an item's. No other task's stack has a stale part.
- If the stack pointer is below the stack, however far, the top of the stack is saved from where it points. If that memory can't be saved, the top is saved from the stack's lowest address. If the stack pointer is just past the stack's last byte, the stack is empty, apart from its red zone. Any higher, and the stack has no top, and the pointer is followed like any other register.
- The walk of frames ends at a link that's null, unaligned, unreadable, past the stack's end, or no higher than the last.
- Choosing stops at the first piece or turn that doesn't fit, which is saved in part. An entry that doesn't fit only ends the entries, and leaves its room to the turns and the search.
- An item gets an entry even if it's empty, its limit is 0, or none of its bytes can be saved.
- An item's count or pointer can be read from address 0, or from the stale part of the crashed stack. A block has neither, so saying that it gives an address changes nothing.
- A task whose stack ends at the machine's last address can't be given as empty. The address just past it doesn't fit a word, so that item is dropped, and a pointer that has wrapped to 0 is outside the stack.
- For memory next to an item's bytes to score, it's that memory which has to be in the crashed stack, and not the item.
- Ranges are merged across a gap only if the gap can be saved, and is in the same region as that end of the piece that's being added.
- A dump's map shows where private memory is, though not what it holds. Regions of one kind that touch share an entry in it, but each private span has its own.
- Regions have to be in order of address, and apart. Private spans can be in any order, and can overlap. A span has at least one byte.
- A stack that goes past the machine's last address isn't cut down. So if its pointer is lost, its oldest frames are at addresses that are unmapped.
- `read` takes exactly the bytes that were written, so padding has to be removed first.
- `read` refuses a dump of version 1 as `not_a_dump`.
