// Laws that take more than one call to state. They make the calls that a user would.

import ./crashdump { Machine, Options, Scratch }
import ./src/writer

// Whatever private memory holds, the dump is the same, and so is whether there is one.
fn private_bytes_make_no_difference<n>(
  a: Machine,
  b: Machine,
  scratch: Scratch<n>,
  buffer: [u8],
  options: Options,
) -> Bool {
  proved require a.looks_like(b)
  claim result

  first = written(a, scratch, buffer, options)
  second = written(b, scratch, buffer, options)
  proof writer.same_steps(scratch, a, b, buffer.size, options)
  first == second
}

// Returns the dump, or none if it's refused.
inline fn written<n>(
  crashed: Machine,
  scratch: Scratch<n>,
  buffer: [u8],
  options: Options,
) -> List<u8>? {
  var used = copy scratch, out = copy buffer
  size = crashdump.write(crashed, edit used, edit out, options) catch _ { return none }
  copy out[..size]
}

// Stet proves generic code for each size that's used, and not for all sizes at once. These calls
// choose the sizes of Scratch for which the laws, and the claims of `write`, are proved.
pub fn laws_hold(a: Machine, b: Machine, buffer: [u8], options: Options) -> Bool {
  proved require a.looks_like(b)

  laws_hold_with(Scratch<1>(), a, b, buffer, options)
    and laws_hold_with(Scratch<64>(), a, b, buffer, options)
    and laws_hold_with(Scratch<128>(), a, b, buffer, options)
    and laws_hold_with(Scratch<256>(), a, b, buffer, options)
}

fn laws_hold_with<n>(
  scratch: Scratch<n>,
  a: Machine,
  b: Machine,
  buffer: [u8],
  options: Options,
) -> Bool {
  proved require a.looks_like(b)
  claim result

  private_bytes_make_no_difference(a, b, scratch, buffer, options)
}
