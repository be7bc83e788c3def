import ./memory { Memory, Zone }
import ./span { End, Span }
import ./words { Words }

// What's the same for every crash of one kind of processor.
pub data Cpu {
  words: Words,
  stack_pointer: Size,  // Its position among the registers.

  // The register that points to the top frame's record, if the code keeps one. A record is the
  // caller's frame pointer and then the return address, as on x86 and AArch64.
  frame_pointer: Size? = none,

  // The bytes below the stack pointer that may be in use, such as x86-64's 128.
  red_zone: Size = 0,
}

// A stopped machine. To save other facts, such as the fault's cause or address, pass them as more
// registers, and one that's wider than a word as two. `stack` is all of the faulting stack, used or
// not, and it grows downward. It may be corrupt, and even go past the last address.
pub data Machine { cpu: Cpu, registers: [u64], stack: Span, memory: Memory }

// The machine's description doesn't fit its Cpu.
pub type BadMachine = no_such_register(Size) | register_too_wide(Size) | address_too_wide

BadMachine is Shown {
  fn text(self) -> Text {
    match self {
      :no_such_register(index) => "the Cpu names register {index}, which the machine doesn't have"
      :register_too_wide(index) => "register {index} doesn't fit in a word"
      :address_too_wide => "a region or a private span goes past the last address"
    }
  }
}

internal fn Machine.check(self) fails BadMachine {
  claim succeeds == @is_valid()

  if @cpu.stack_pointer >= @registers.size { fail :no_such_register(@cpu.stack_pointer) }
  if @cpu.frame_pointer is some(index) and index >= @registers.size {
    fail :no_such_register(index)
  }

  largest = @cpu.words.width.largest
  if @registers.find_where(value => value > largest) is some(index) {
    fail :register_too_wide(index)
  }

  // A private span that's out of range was probably meant for some real address, which it would
  // leave unprotected.
  if not @memory.ends_by(largest) { fail :address_too_wide }
}

// Whether the machine has the registers that its Cpu names.
internal fn Machine.has_named_registers(self) -> Bool {
  @cpu.stack_pointer < @registers.size and (@cpu.frame_pointer else 0) < @registers.size
}

// ## The stack's parts
// The stack is stale below its pointer and red zone, and live from there up. If the pointer is
// lost, all of it is live. Memory that the stack has overflowed into is never live, though the top
// of the stack is then there.

// Whether a pointer is below its stack, or above where an empty stack's is, which is just past the
// end. Nothing tells an overflow from a corrupt pointer, so it doesn't matter how far.
internal fn is_lost(pointer: u64, stack: Span) -> Bool {
  pointer < stack.first or (pointer > stack.last and pointer - stack.last > 1)
}

fn Machine.stack_pointer(self) -> u64 {
  require @has_named_registers()

  @registers[@cpu.stack_pointer]
}

fn Machine.stale_size(self) -> u64 {
  require @has_named_registers()

  if is_lost(@stack_pointer(), @stack) { return 0 }
  (@stack_pointer() - @stack.first).saturating_sub(u64(@cpu.red_zone))
}

// What's here was left by calls that have returned.
internal fn Machine.stale_stack(self) -> Span? {
  require @has_named_registers()

  size = @stale_size()
  if size > 0 {
    Span { first: @stack.first, last: @stack.first + (size - 1) }
  } else {
    none
  }
}

// It's none if the stack is empty, and has no red zone.
fn Machine.live_stack(self) -> Span? {
  require @has_named_registers()

  @stack.skip(@stale_size(), :first)
}

// Returns the addresses from the top of the stack to its end. A pointer that's lost below the stack
// is taken for an overflow, and one that's lost above it leaves the stack with no top.
internal fn Machine.stack_from_top(self) -> Span? {
  require @has_named_registers()

  pointer = @stack_pointer()
  if not is_lost(pointer, @stack) { return @live_stack() }
  if pointer < @stack.first { Span { first: pointer, last: @stack.last } } else { none }
}

// Returns the stack's last `size` addresses, if its pointer is lost.
internal fn Machine.oldest_frames(self, size: Size) -> Span? {
  require @has_named_registers()

  if size > 0 and is_lost(@stack_pointer(), @stack) { @stack.keep(size, :last) } else { none }
}

// Returns the frame pointer, unless the Cpu has none, it's null, or it's below the frames in use.
internal fn Machine.top_frame(self) -> u64? {
  require @has_named_registers()

  frame = @registers[try @cpu.frame_pointer]
  in_use = try (@stack_from_top() else @live_stack())
  if frame == 0 or frame < in_use.first { none } else { frame }
}

// The search has come to one end of a zone that can't be saved. Returns the next address that can
// be, if there's live stack on both sides of the zone's run.
internal fn Machine.step_over(self, zone: Zone, from: End) -> u64? {
  require @has_named_registers(), zone.kind != :open

  claim if result is some(address) { @memory.kind_at(address) == :open }

  live = try @live_stack()
  if not live.surrounds(zone.span) { return none }
  run = @memory.run_toward(zone, live.other_end(from))
  if not live.surrounds(run) { return none }
  if from == :first { run.last + 1 } else { run.first - 1 }
}

// ## For proofs

// Whether the description fits the Cpu. Any stack does.
pub spec fn Machine.is_valid(self) -> Bool {
  largest = @cpu.words.width.largest
  @has_named_registers() and @cpu.words.can_hold(@registers) and @memory.lies_within(largest)
}

// Whether two machines are the same in all but what their private bytes hold.
pub spec fn Machine.looks_like(self, other: Machine) -> Bool {
  @cpu == other.cpu
    and @registers == other.registers
    and @stack == other.stack
    and @memory.looks_like(other.memory)
}

internal proof fn steps_are_same(a: Machine, b: Machine, address: u64, from: End) {
  require a.looks_like(b), a.has_named_registers()

  spec zone = a.memory.zone_at(address)
  claim if zone.kind != :open { a.step_over(zone, from) == b.step_over(zone, from) }

  if a.live_stack() is some(live) {
    memory.runs_are_same(a.memory, b.memory, address, live.other_end(from))
  }
}
