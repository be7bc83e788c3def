// Chooses the most useful bytes of a crashed machine to fit a tiny dump, and reads them back.

pub module

import ./src/memory
import ./src/span

pub type Span = span.Span
pub type Region = memory.Region
pub type Memory = memory.Memory
pub type BadRegion = memory.BadRegion
