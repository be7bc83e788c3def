# Notes

## Open questions about the spec
- **Are copies of private bytes private?** Privacy goes by address. A key that the program had loaded into a register, or copied to the stack, is saved like any other value. So is one that's visible at a second address, unless that is marked too.
- **How much does "identifies everything left out" have to say?** The reader always lists every missing address. Saying why takes a map of memory in the dump, which comes after the top of the stack and has a limit of its own. Past the end of that map, the reason is "unknown".
- **What if even the registers don't fit?** The write fails, and says how many bytes it needs. That number depends only on how many registers there are and how wide they are, so it can be found before a device ships.

## Rules that must always hold
1. A dump is never larger than its budget.
2. No private byte is in a dump, and no pointer is followed into or out of private memory. Whatever private memory holds, the dump is the same.
3. The reader gives the byte that the machine had, or says that it's missing. It never makes one up, and refuses a dump that was damaged on the way.
4. Every address is either saved or listed as left out, and a reason that's given is true.
5. The registers and the top of the stack are saved first, and then memory in order of how directly live pointers lead to it.
6. Writing a dump takes no memory but the fixed scratch space and a little stack, and finishes however corrupt the machine's memory is.
