# Notes

## Open questions about the spec
None.

## Rules that must always hold
These hold once a call has reached the package, with arguments that are valid Stet values.

1. A dump is never larger than its budget.
2. No private byte is in a dump, no pointer is followed into or out of private memory, and no item's count or pointer is read from it. Whatever private memory holds, the dump is the same.
3. The reader gives the byte that the machine had, or says that it's missing. It never makes one up, and refuses a dump that was damaged on the way.
4. Every address is either saved or listed as left out, and a reason that's given is true.
5. The registers and the top of the stack are saved first, then the oldest frames if the stack pointer is lost, then the items, and then memory in order of how directly live pointers lead to it. Items never cost a dump anything that comes before them.
6. A write always ends without a panic. Nothing in the machine's memory, its stack's span or the items can make it fail, however corrupt they are.
7. A write takes no memory but the Scratch and a little stack, which is at most 8 KB on x86-64 whatever the Scratch's size.
8. An item's contents are its own bytes, as the machine had them. They're never joined across a missing byte.
9. A count or pointer that's read from memory gives the same dump, byte for byte, as that value given directly. If any byte of its word is unmapped, private or past the last address, the item is dropped, the others carry on, and the dump says so.
10. Old dumps still read, back to the first of format version 2. A dump with no items is in that first format, so its receiver needn't know of items.

## Other rules
- A secret that's visible at a second address is saved from there, unless that is marked too. An item's tag, span, count and pointer are saved even if the bytes in that span are private.
- A budget that's too small for the registers is refused, and the failure says how many bytes are needed. That depends only on how many registers there are and how wide they are, so it can be found before a device ships.
- The red zone is saved from its far end. So with no more than `red_zone` bytes to spare, a dump has nothing at or above the stack pointer.
- Any aligned word whose value is an address that may be saved counts as a pointer, apart from 0.
- A word is only followed if all of its bytes can be saved. A pointer to private memory is saved as a value, but nothing near its target is saved on its account.
- The top of the stack steps over bytes that can't be saved, and they don't count toward its `stack_bytes`. Below the stack, the top and a frame record only step over private bytes, and at any other they skip to the stack's lowest address.
- The crashed stack below the stack pointer and its red zone is stale. It can be saved, but its words aren't followed, even if they're an item's. No other task's stack has a stale part.
- If the stack pointer is below the stack, however far, the top of the stack is saved from where it points. If that memory can't be saved, the top is saved from the stack's lowest address. If the stack pointer is just past the stack's last byte, the stack is empty, apart from its red zone. Any higher, and the stack has no top, and the pointer is followed like any other register.
- The walk of frames ends at a link that's null, unaligned, unreadable, past the stack's end, or no higher than the last.
- Choosing stops at the first piece or turn that doesn't fit, which is saved in part. An entry that doesn't fit only ends the entries, and leaves its room to the turns and the search.
- An item gets an entry even if it's empty, its limit is 0, or none of its bytes can be saved.
- An item's count or pointer can be read from address 0, or from the stale part of the crashed stack. A block has neither, so saying that it gives an address changes nothing.
- A task whose stack ends at the machine's last address can't be given as empty. The address just past it doesn't fit a word, so that item is dropped, and a pointer that has wrapped to 0 is outside the stack.
- Ranges are merged across a gap only if the gap can be saved, and is in the same region as that end of the piece that's being added.
- A dump's map shows where private memory is, though not what it holds. Regions of one kind that touch share an entry in it, but each private span has its own.
- Regions have to be in order of address, and apart. Private spans can be in any order, and can overlap.
- A stack that goes past the machine's last address isn't cut down. So if its pointer is lost, its oldest frames are at addresses that are unmapped.
- `read` refuses a dump of version 1 as `not_a_dump`.
