# Reviews

## 2027-01-07, at 668c406
One bug, in how a device passes its items. None in what `write` saves or `read` returns.

### Bug: some devices that give values do need a change
The ticket says "Receivers need no change, and nor do devices that give values", and so does rule 11 in NOTES.md. Each device below works with the package at f2a3bcd, before the ticket, so it should give the same dump now.

**A C device builds without a warning, and then has no dump.** It calls an `export fn` that passes `items: [Item]` on to `write`, as in test/stack.sh. The machine is the ticket's. It's rebuilt against the new header with `gcc -O1 -Wall -Wextra`, and sets each field that it knew of:

```c
handler_Item it;
memset(&it, 0xa5, sizeof it);  // Stands for whatever the stack or the heap held before.
it.tag = 1; it.kind.kind = handler_ItemKind_log; it.kind.log = 20;
it.span.first = 0x20001000; it.span.last = 0x2000100f; it.limit = 16;
```

| What the memory held | At f2a3bcd | Now |
|-|-|-|
| 0xa5 | The dump lists the log | The call aborts with "handler: Where at the boundary" |
| 0x01 | The dump lists the log | The dump lists nothing, and says that an item was dropped |
| 0x00 | The dump lists the log | The same |

**A Stet device that takes an item apart no longer builds.** `Item { tag, kind, span, limit } = item` now gives the error `fields-left`. One that only builds items is unaffected.

README.md warns of neither.

### For the owner to decide
Each of these follows the rules as they're written, but could hurt a user. The machine is the ticket's, unless it says otherwise.

1. **A count that has wrapped gives a wrong log, which is called whole.** After 4 GiB a 32-bit count starts again, and a device that gives its address can't correct it. After 2^32 + 20 bytes, a ring of 12 that ends with "ABCDEFGHIJKL" reads back as "IJKLABCDEFGH". After 2^32 + 3, a full ring of 16 reads back as 3 bytes. A 4-byte count on a 64-bit machine puts the log out of order too, though README.md warns of that.
2. **Listing a variable can lose the struct that crashed.** With a register that holds 0x20002000, the 448 bytes from there on are saved. List the first 4 as a block, and only those are. The ticket settled this.
3. **Entries can leave no room for contents.** With 512 bytes of live stack and 32 tasks of limit 64, a dump of 1 KB lists all 32, and 30 are empty. With 16 tasks, 3 are empty.
4. **An item that points into itself uses up the Scratch.** A block at 0x20002000 has 192 nodes of 16 bytes. Each points to the next, and the last to 0x20008000. With a budget of 4,096 and a Scratch of 128, the dump has just 2 ranges and says `scratch_ran_out`. It misses 0x20008000, and saves 717 bytes of stale stack. A Scratch of 4,096 saves it.
5. **Items past the Scratch's size get entries and no bytes.** Of 200 separate blocks of 4 bytes, with a budget of 8,192, 73 are empty. If the 256 bytes below the stack are private, 1,613 bytes of the budget go unused too. The dump says `scratch_ran_out`.
6. **An item is dropped if one byte of its word is private,** which is the open question in NOTES.md. The dump doesn't say which item, or why.
7. **A lost stack pointer or a red zone can take a small budget.** With the pointer at 0x20001000, a dump of 512 bytes has heap and no stack. On a 64-bit machine with a red zone of 128, a dump of 140 bytes has nothing at or above the pointer. A copy of a secret in a register is saved too. An earlier ticket settled all three.

### What was tried
- 12,000 random machines, through a program that imports the package, and a separate reader in Python. They had both widths and byte orders, memory at each end of the addresses and across 2^31, 2^32 and 2^63, empty and touching regions, up to 40 items in both forms, wild words, the largest options, and a Scratch of 1, 5, 128 or 4,096. Every saved byte, entry, item's contents and gap was right, and the buffer past the dump was untouched. Each dump was the same with values for addresses, and with other private bytes.
- About 27,000 dumps padded to a block's size with 0x00, 0xff or 0x1a. None had a good checksum, as worked out in Python.
- Times. 16 MB that's all pointers took 82 ms for a dump of 1 MB. A stack under 20,000 private spans took 0.5 s. With the largest limit, 256 unmapped items and 1,000 private spans took 2 s, and 65,535 unreadable items took 4 s. That agrees with README.md.
- The demo, and the release of an importer that claims, for a Scratch of 37, that writing ends without a panic or the heap.

## 2027-01-07, at 2696df3
One small bug, in which bytes are chosen. No byte was wrong or private. The code hasn't changed since the review above, so its bug and its questions are still open.

The machine is the ticket's, unless a case says otherwise.

### Bug: a pointer's target is cut short where two regions touch
The registers are 0x2000ff00 and 0x20001ffc. The stack's 64 live words hold 0x20004000, 0x20004100 and so on. The RAM is given as two regions, and the second starts at 0x20002000. Pages of 4 KB give the same result.

- **The right answer** has the 16 bytes from 0x20001ffc on, as it does when the RAM is one region. README.md says that memory is saved "in pieces of four words, lowest score first", and that what a register points to scores 0. NOTES.md ends nearby memory only at a byte that can't be saved, and these can be.
- **The dump** has just 4 of them, and 0x20002000 is missing as not chosen. Yet 37 targets of the stack's words get all 16, and `scratch_ran_out` is false.

It takes a target in a region's last three words, and a budget that's spent before score 1. The model in tests/ cuts a piece there too, so if that's meant, NOTES.md needs the rule.

### For the owner to decide
Each of these follows the rules as they're written, but could hurt a user.

1. **A secret on the stack can lose every frame above it.** The stack pointer is 0x2000f800, there's no frame pointer, the 16 bytes at 0x2000fa40 are private, and the budget is 4,096. None of the 1,456 live bytes above the secret is saved, while 3,479 below the pointer are. With no secret, the whole live stack is saved. If the stack is the only region and is full, with the secret at 0x2000f240, the dump takes 616 of its 4,096 bytes and leaves out 3,504 live ones. A secret within the top `stack_bytes` is stepped over.
2. **A C device can lose its dump before `write` is reached.** With the export in test/stack.sh, the call aborts if the buffer or the Scratch lies in one of the regions, even if the buffer is marked private. A device that lists all of its own RAM would do that. It also aborts on an item whose `last` is below its `first`, or whose kind is 0xa5, as a list that's made at boot could be after a wild store. A Scratch that was overwritten with 0xa5 after it was made gives a segmentation fault. Those follow Stet's rules for C, but README.md says that no item can make `write` fail, and advises making the list and the Scratch early.
3. **One value that's too wide loses the whole dump.** A comment on `Machine` says to pass other facts as registers. A cycle count passed that way works up to 2^32 - 1, and from then on `write` refuses the machine. So it does if a corrupt control block gives the stack as 0xfffff800 to 0x1000007ff.
4. **Padding can't safely be stripped.** A dump doesn't hold its own length, and `read` needs the exact bytes. Of 5,000 dumps, 20 ended in 0xff and 17 in 0x00. Trimming erased flash's 0xff from those 20 got each one refused, so a device has to send the length, which README.md doesn't say.
5. **Tagged pointers lead nowhere.** On a 64-bit machine with RAM at 0x7f0000000000, a register that holds 0x7f0000002000 gets 578 bytes there saved. With 0xb4 in its top byte, as AArch64 allows, it gets none.
6. **Only one layout of frame record is walked.** With five frames of 1 KB, all five return addresses are saved. With each record just below its frame pointer, as on RISC-V, only two are. README.md doesn't give the layout, though a comment on `Cpu` does.
7. **The map can crowd out every item.** With 512 bytes of live stack, 60 private spans and a budget of 768, a log of 16 bytes is dropped, and nothing but the top of the stack is saved. With `map_bytes` 0, the log is whole.

### Also noticed
- README.md says to add a size to `choose_sizes` to prove it. For each of 32, 37, 100, 512 and 1,000, `stet prove` is then inconclusive, at src/proofs/chooser.stet:506. `--thorough` proved the three that I tried it on.
- An importer with `must only panic explicitly` can't release README.md's first or third example, since `out[..size]` isn't proved to be in range.

### What was tried
- 6,000 random machines without items against 40bf1e3, and 6,000 with items that give values against f2a3bcd. Every dump was the same, byte for byte.
- 4,000 random machines with a Scratch of 3 to 4,096, against README.md's rules and not the project's model. Where room was left and the Scratch hadn't run out, every item's turns were saved, every live pointer was followed, and the dump was the one that a Scratch of 4,096 gives.
- 150,000 forged dumps with good checksums, against a strict reader in Python. Both accepted the same 29,165, with the same registers and ranges, and nothing panicked. A dump that held another was refused when it was cut at any byte, or joined to either.
- JavaScript and Wasm builds, which agreed with the native one on 3,000 machines and all the forged dumps.
- A C caller in a signal handler, where writing took 3,416 bytes of stack. Freestanding and AArch64 libraries release, though I ran neither.
- Importers with a Scratch of 1 to 200,000, the three claims that README.md offers them at six sizes, a receiver with `must not panic`, and `stet prove deps`.
- Times, with budgets of 1 MB and more. The worst was 4 s, for 4,095 items inside the crashed stack with a Scratch of 4,096. Outside the stack they took 30 ms, and 127 inside it with a Scratch of 128 took 16 ms.
