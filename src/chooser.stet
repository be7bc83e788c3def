// Decides which memory goes in a dump.

import ./machine { Machine }
import ./plan { Plan }
import ./span { Span }

// All the working memory that writing a dump needs. It holds up to n separate ranges, and can be
// used again.
pub type Scratch<n> { internal plan: Plan<n> }

pub fn Scratch.new<n>() -> Scratch<n> {
  require n >= 1

  Scratch { plan: Plan() }
}

internal fn Scratch.start<n>(edit self, room: Size) { @plan.start(room) }

internal fn Scratch.ran_out<n>(self) -> Bool { @plan.has_overflowed }

// Saves the top `size` bytes of the stack, not counting any that it has to step over.
internal fn Scratch.save_stack_top<n>(edit self, machine: Machine, size: Size) {
  live = machine.live_stack() else return
  var address = live.first, left = size
  while left > 0 and not @plan.is_full {
    decreases live.last - address

    zone = machine.memory.zone_at(address)
    var last = min(zone.span.last, live.last)
    if zone.kind == :open {
      last = address + min(last - address, u64(left - 1))
      left -= Int(last - address) + 1
      _ = @plan.add(Span { first: address, last }, :first, zone.span)
    } else if address < machine.stack.first {
      // The stack has overflowed into a guard, or the pointer is wild. Either way, there are no
      // frames between here and the stack.
      last = machine.stack.first - 1
    }

    if last == live.last { return }
    address = last + 1
  }
}
