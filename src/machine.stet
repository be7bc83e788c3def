import ./memory { Memory, Zone }
import ./span { End, Span }
import ./words { Words }

// What's the same for every crash of one kind of processor.
pub data Cpu {
  words: Words,
  stack_pointer: Size,  // Its position among the registers.

  // The register that points to the top frame's record, if the code keeps one. A record is the
  // caller's frame pointer and then the return address, as on x86 and AArch64.
  frame_pointer: Size? = none,

  // The bytes below the stack pointer that may be in use, such as x86-64's 128.
  red_zone: Size = 0,
}

// A stopped machine. To save other facts, such as the fault's cause or address, pass them as more
// registers, and one that's wider than a word as two. `stack` is all of the faulting stack, used or
// not, and it grows downward. It may be corrupt, and even go past the last address.
pub data Machine { cpu: Cpu, registers: [u64], stack: Span, memory: Memory }

// The machine's description doesn't fit its Cpu.
pub type BadMachine = no_such_register(Size) | register_too_wide(Size) | address_too_wide

BadMachine is Shown {
  fn text(self) -> Text {
    match self {
      :no_such_register(index) => "the Cpu names register {index}, which the machine doesn't have"
      :register_too_wide(index) => "register {index} doesn't fit in a word"
      :address_too_wide => "a region or a private span goes past the last address"
    }
  }
}

internal fn Machine.check(self) fails BadMachine {
  claim succeeds == @is_valid()

  if @cpu.stack_pointer >= @registers.size { fail :no_such_register(@cpu.stack_pointer) }
  if @cpu.frame_pointer is some(index) and index >= @registers.size {
    fail :no_such_register(index)
  }

  largest = @cpu.words.width.largest
  if @registers.find_where(value => value > largest) is some(index) {
    fail :register_too_wide(index)
  }

  // A private span that's out of range was probably meant for some real address, which it would
  // leave unprotected.
  if not @memory.ends_by(largest) { fail :address_too_wide }
}

// Returns the address where the stack's stale part ends and its live part starts. That's below
// `stack` if it has overflowed, and just past it if it's empty. It's none if the stack pointer is
// any higher.
fn Machine.stack_top(self) -> u64? {
  require @has_pointers()

  pointer = @registers[@cpu.stack_pointer]
  if pointer < @stack.first { return pointer }
  if pointer > @stack.last and pointer - @stack.last > 1 { return none }
  pointer - min(u64(@cpu.red_zone), pointer - @stack.first)
}

// Returns the part of the stack that's in use.
internal fn Machine.live_stack(self) -> Span? {
  require @has_pointers()

  top = try @stack_top()
  if top <= @stack.last { Span { first: top, last: @stack.last } } else { none }
}

// Returns the rest of the stack. What's there was left by calls that have returned.
internal fn Machine.stale_stack(self) -> Span? {
  require @has_pointers()

  top = try @stack_top()
  if top > @stack.first { Span { first: @stack.first, last: top - 1 } } else { none }
}

// The search has come to one end of a zone that can't be saved. Returns the next address that can
// be, if the bytes on both sides of the run are in the stack and aren't stale.
internal fn Machine.step_over(self, zone: Zone, from: End) -> u64? {
  require @has_pointers(), zone.kind != :open

  claim if result is some(address) { @memory.kind_at(address) == :open }

  (first, last) = (max(@stack.first, @stack_top() else 0), @stack.last)
  if zone.span.first <= first or last <= zone.span.last { return none }
  run = @memory.run_toward(zone, if from == :first { last } else { first })
  if run.first <= first or last <= run.last { return none }
  if from == :first { run.last + 1 } else { run.first - 1 }
}

// Returns the stack's last `size` addresses, if its pointer is lost: below the stack, or above
// where it's empty. Nothing tells an overflow from a corrupt pointer, so it doesn't matter how far.
internal fn Machine.oldest_frames(self, size: Size) -> Span? {
  require @has_pointers()

  if size == 0 or (@stack_top() is some(top) and top >= @stack.first) { return none }
  Span { first: @stack.last - min(@stack.last - @stack.first, u64(size - 1)), last: @stack.last }
}

// Returns the frame pointer, or null if there's none or it's below the top of the stack.
internal fn Machine.top_frame(self) -> u64 {
  require @has_pointers()

  frame = @registers[@cpu.frame_pointer else return 0]
  if frame < (@stack_top() else @stack.first) { 0 } else { frame }
}

// Returns the word at an aligned address, if every byte of it is open. It may be in several
// regions.
internal fn Machine.word_at(self, address: u64) -> u64? {
  require address % @cpu.words.width.bytes == 0

  var bytes = [u8(0); 8]
  var done: Size = 0
  while done < @cpu.words.width.bytes {
    decreases @cpu.words.width.bytes - done

    zone = @memory.zone_at(address + u64(done))
    if zone.kind != :open { return none }
    part = zone.bytes[Int(address + u64(done) - zone.span.first)..].first_items(bytes.size - done)
    bytes[done..done + part.size].copy_from(part)
    done += part.size
  }

  @cpu.words.load(bytes)
}

// Whether the description fits the Cpu. Any stack does.
pub spec fn Machine.is_valid(self) -> Bool {
  largest = @cpu.words.width.largest
  @has_pointers() and @cpu.words.can_hold(@registers) and @memory.lies_within(largest)
}

// Whether the machine has the registers that its Cpu names.
internal fn Machine.has_pointers(self) -> Bool {
  @cpu.stack_pointer < @registers.size and (@cpu.frame_pointer else 0) < @registers.size
}

// Whether two machines are the same in all but what their private bytes hold.
pub spec fn Machine.looks_like(self, other: Machine) -> Bool {
  @cpu == other.cpu
    and @registers == other.registers
    and @stack == other.stack
    and @memory.looks_like(other.memory)
}

internal proof fn words_are_same(a: Machine, b: Machine, address: u64) {
  require a.looks_like(b), address % a.cpu.words.width.bytes == 0

  about a.looks_like(b), a.word_at(address)
  claim a.word_at(address) == b.word_at(address)
}

internal proof fn steps_are_same(a: Machine, b: Machine, address: u64, from: End) {
  require a.looks_like(b), a.has_pointers()

  spec zone = a.memory.zone_at(address)
  claim if zone.kind != :open { a.step_over(zone, from) == b.step_over(zone, from) }

  // The run is the same upward,
  memory.runs_are_same(a.memory, b.memory, address, a.stack.last)

  // and downward.
  memory.runs_are_same(a.memory, b.memory, address, max(a.stack.first, a.stack_top() else 0))
}
