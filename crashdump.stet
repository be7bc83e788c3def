// Chooses the most useful bytes of a crashed machine to fit a tiny dump, and reads them back.

pub module

import ./src/machine
import ./src/memory
import ./src/reader
import ./src/span
import ./src/words
import ./src/writer

// ## Describing a machine

pub type Machine = machine.Machine
pub type Cpu = machine.Cpu
pub type Words = words.Words
pub type Width = words.Width
pub type ByteOrder = words.ByteOrder
pub type Memory = memory.Memory
pub type Region = memory.Region
pub type Span = span.Span
pub type BadRegion = memory.BadRegion
pub type BadMachine = machine.BadMachine

// ## Writing

pub type BudgetTooSmall = writer.BudgetTooSmall

// Writes a dump at the start of `out`, whose size is the budget, and returns how many bytes it
// took.
pub fn write(crashed: Machine, edit out: [u8]) -> Size fails BadMachine | BudgetTooSmall {
  claim if succeeds { result <= out.size }
  claim never allocates

  writer.write(crashed, edit out)
}

// ## Reading

pub type Dump = reader.Dump
pub type Damaged = reader.Damaged

// Reads exactly the bytes that `write` wrote, with nothing after them.
pub fn read(input: [u8]) -> Dump fails Damaged { reader.read(input) }
