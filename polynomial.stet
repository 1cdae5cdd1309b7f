// Differentiates a polynomial over GF(2^16) that's given by its values, in n log n steps.
//
// This is the additive FFT of Lin, Chung and Han ("Novel polynomial basis and its application to
// Reed-Solomon erasure codes", 2014). For each level, take the polynomial whose roots are the
// elements below 2^level, scaled to be 1 at 2^level. Call it that level's *step*. Coefficient i
// goes with the product of the steps for the bits of i.
//
// A step is additive: its value at a ^ b is its value at a, plus its value at b. So its derivative
// is a constant. And in an aligned range of 2^(level + 1) elements, it has one value on the first
// half, and that plus 1 on the second.

import ./field { Exponent }

// The field has 2^16 elements.
pub type Levels = Int where 0 <= it <= 16

data Steps {
  slopes: [Exponent; 16],  // The logarithm of each step's derivative.

  // For each aligned range, the step's value on its first half, listed under the range's middle.
  twiddles: [u16; 1 << 16],
}

const steps: Steps = Steps.new()

fn Steps.new() -> Steps {
  var made = Steps { slopes: [0; 16], twiddles: [0; 1 << 16] }

  // The step of level 0 is the identity. Each of the others is s × (s + 1), scaled, where s is the
  // step before.
  var values = List.filled_by(1 << 16, element => u16(element)), slope: Exponent = 0
  for level in 0..16 {
    half = 1 << level
    rescale = field.negate(field.log(values[half]))
    slope = field.add_exponents(slope, rescale)
    made.slopes[level] = slope
    for start in 0..1 << 16 by 2 * half {
      value = field.scale(values[start], rescale)
      made.twiddles[start + half] = value
      values[start] = field.multiply(value, value ^ 1)
    }
  }

  made
}

// Takes the values at 0, 1, 2… of a polynomial whose degree is below their count, and replaces them
// with the values of its derivative.
pub fn differentiate(edit values: [u16], levels: Levels) {
  require values.size == 1 << levels

  claim never panics
  claim terminates

  to_coefficients(edit values, levels)

  // By the product rule, a coefficient goes to each product that has one of its steps left out.
  for index in 0..values.size {
    coefficient = replace(edit values[index], 0)
    for level in 0..levels {
      bit = index & (1 << level)
      if bit != 0 {
        values[index - bit] ^= field.scale(coefficient, steps.slopes[level])
      }
    }
  }

  to_values(edit values, levels)
}

fn to_coefficients(edit values: [u16], levels: Levels) {
  require values.size == 1 << levels

  claim never panics

  for level in 0..levels {
    for_each_pair(edit values, level, (low, high, twiddle) => {
      (low ^ field.multiply(low ^ high, twiddle), low ^ high)
    })
  }
}

fn to_values(edit coefficients: [u16], levels: Levels) {
  require coefficients.size == 1 << levels

  claim never panics

  for level in reverse 0..levels {
    for_each_pair(edit coefficients, level, (low, high, twiddle) => {
      first = low ^ field.multiply(high, twiddle)
      (first, first ^ high)
    })
  }
}

// Replaces each two items whose indexes differ only in this level's bit.
inline fn for_each_pair(edit items: [u16], level: Int, mix: fn(u16, u16, u16) -> (u16, u16)) {
  require 0 <= level < 16, items.size <= 1 << 16

  half = 1 << level
  var start = 0
  while start + 2 * half <= items.size {
    twiddle = steps.twiddles[start + half]
    for at in start..start + half {
      (low, high) = mix(items[at], items[at + half], twiddle)
      items[at] = low
      items[at + half] = high
    }

    start += 2 * half
  }
}
