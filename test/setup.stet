// Whatever its settings, Code.new either stays within its limit on memory or refuses.

import stutter { Code }
import ./peak { check_peak, measurable_limit }

fn main() {
  // The peak never falls, so the smaller limit comes first. The other is the default.
  for limit in [measurable_limit(50_000_000), measurable_limit(1 << 30)] {
    for (radix, repeat_length) in [(256, 2), (2, 100), (4, 3), (5, 1)] {
      try_ever_larger_codes(radix, repeat_length, limit)
    }
  }
}

// This works upward, so that a code that takes too much is noticed before it fills the machine.
fn try_ever_larger_codes(radix: Size, repeat_length: Size, limit: Size) {
  var size = 100
  while is_made(radix, repeat_length, size, limit) { size += size / 2 }

  // The largest code that's made comes closest to the limit.
  while not is_made(radix, repeat_length, size, limit) {
    size -= size / 100
    if size < 100 { panic("no code was made") }
  }
}

fn is_made(radix: Size, repeat_length: Size, size: Int, limit: Size) -> Bool {
  alphabet = List.filled_by(radix, i => u8(i))
  _ = Code.new(alphabet, repeat_length, size, limit) catch _ { return false }
  check_peak("a block of {size}, with {radix} letters,", limit)
  true
}
