// Whatever its settings, Code.new either stays within its limit on memory or refuses.

import stutter { Code }
import ./peak { peak_memory }

const limit = 1 << 30

fn main() {
  for (radix, repeat_length) in [(256, 2), (2, 100), (4, 3), (5, 1)] {
    try_ever_larger_codes(radix, repeat_length)
  }
}

// This works upward, so that a code that takes too much is noticed before it fills the machine.
fn try_ever_larger_codes(radix: Size, repeat_length: Size) {
  var size = 100
  while is_made(radix, repeat_length, size) { size += size / 2 }

  // The largest code that's made comes closest to the limit.
  while not is_made(radix, repeat_length, size) { size -= size.ceil_div(100) }
}

fn is_made(radix: Size, repeat_length: Size, size: Int) -> Bool {
  _ = Code.new(List.filled_by(radix, i => u8(i)), repeat_length, size) catch _ { return false }
  peak = peak_memory()
  if peak > limit {
    panic("a block of {size}, with {radix} letters, took {peak} bytes")
  }

  true
}
