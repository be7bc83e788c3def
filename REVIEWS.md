# Reviews

## 2027-01-07, at 668c406
One bug, in how a device passes its items. None in what `write` saves or `read` returns.

### Bug: some devices that give values do need a change
The ticket says "Receivers need no change, and nor do devices that give values", and so does rule 11 in NOTES.md. Each device below works with the package at f2a3bcd, before the ticket, so it should give the same dump now.

**A C device builds without a warning, and then has no dump.** It calls an `export fn` that passes `items: [Item]` on to `write`, as in test/stack.sh. The machine is the ticket's. It's rebuilt against the new header with `gcc -O1 -Wall -Wextra`, and sets each field that it knew of:

```c
handler_Item it;
memset(&it, 0xa5, sizeof it);  // Stands for whatever the stack or the heap held before.
it.tag = 1; it.kind.kind = handler_ItemKind_log; it.kind.log = 20;
it.span.first = 0x20001000; it.span.last = 0x2000100f; it.limit = 16;
```

| What the memory held | At f2a3bcd | Now |
|-|-|-|
| 0xa5 | The dump lists the log | The call aborts with "handler: Where at the boundary" |
| 0x01 | The dump lists the log | The dump lists nothing, and says that an item was dropped |
| 0x00 | The dump lists the log | The same |

**A Stet device that takes an item apart no longer builds.** `Item { tag, kind, span, limit } = item` now gives the error `fields-left`. One that only builds items is unaffected.

README.md warns of neither.

### For the owner to decide
Each of these follows the rules as they're written, but could hurt a user. The machine is the ticket's, unless it says otherwise.

1. **A count that has wrapped gives a wrong log, which is called whole.** After 4 GiB a 32-bit count starts again, and a device that gives its address can't correct it. After 2^32 + 20 bytes, a ring of 12 that ends with "ABCDEFGHIJKL" reads back as "IJKLABCDEFGH". After 2^32 + 3, a full ring of 16 reads back as 3 bytes. A 4-byte count on a 64-bit machine puts the log out of order too, though README.md warns of that.
2. **Listing a variable can lose the struct that crashed.** With a register that holds 0x20002000, the 448 bytes from there on are saved. List the first 4 as a block, and only those are. The ticket settled this.
3. **Entries can leave no room for contents.** With 512 bytes of live stack and 32 tasks of limit 64, a dump of 1 KB lists all 32, and 30 are empty. With 16 tasks, 3 are empty.
4. **An item that points into itself uses up the Scratch.** A block at 0x20002000 has 192 nodes of 16 bytes. Each points to the next, and the last to 0x20008000. With a budget of 4,096 and a Scratch of 128, the dump has just 2 ranges and says `scratch_ran_out`. It misses 0x20008000, and saves 717 bytes of stale stack. A Scratch of 4,096 saves it.
5. **Items past the Scratch's size get entries and no bytes.** Of 200 separate blocks of 4 bytes, with a budget of 8,192, 73 are empty. If the 256 bytes below the stack are private, 1,613 bytes of the budget go unused too. The dump says `scratch_ran_out`.
6. **An item is dropped if one byte of its word is private,** which is the open question in NOTES.md. The dump doesn't say which item, or why.
7. **A lost stack pointer or a red zone can take a small budget.** With the pointer at 0x20001000, a dump of 512 bytes has heap and no stack. On a 64-bit machine with a red zone of 128, a dump of 140 bytes has nothing at or above the pointer. A copy of a secret in a register is saved too. An earlier ticket settled all three.

### What was tried
- 12,000 random machines, through a program that imports the package, and a separate reader in Python. They had both widths and byte orders, memory at each end of the addresses and across 2^31, 2^32 and 2^63, empty and touching regions, up to 40 items in both forms, wild words, the largest options, and a Scratch of 1, 5, 128 or 4,096. Every saved byte, entry, item's contents and gap was right, and the buffer past the dump was untouched. Each dump was the same with values for addresses, and with other private bytes.
- About 27,000 dumps padded to a block's size with 0x00, 0xff or 0x1a. None had a good checksum, as worked out in Python.
- Times. 16 MB that's all pointers took 82 ms for a dump of 1 MB. A stack under 20,000 private spans took 0.5 s. With the largest limit, 256 unmapped items and 1,000 private spans took 2 s, and 65,535 unreadable items took 4 s. That agrees with README.md.
- The demo, and the release of an importer that claims, for a Scratch of 37, that writing ends without a panic or the heap.
