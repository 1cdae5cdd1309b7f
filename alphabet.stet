// Converts between a block's letters and the digits that numbering.stet counts.
//
// A letter's value is its position in the alphabet. Each of the first `distance` digits is just a
// letter's value. A later digit is the difference between a letter's value and the one `distance`
// before it, less 1, modulo the radix. So the highest digit stands for a difference of zero.

import ./counting { Shape }
import ./numbering { Radix }
import ./roots

pub type Alphabet {
  pub readonly radix: Radix,
  letters: [u8; 256],  // By value.
  values: [u8; 256],   // By letter. A byte that isn't a letter has 255.
}
  // Each table undoes the other.
  claim every value in 0..@radix { @values[@letters[value]] == value }
  claim every byte in 0..256 { @values[byte] >= @radix or @letters[@values[byte]] == byte }

pub fn Alphabet.in_order(self) -> [u8] { @letters[..@radix] }

pub spec fn Alphabet.has(self, byte: u8) -> Bool { @values[byte] < @radix }

pub spec fn Alphabet.has_all(self, block: [u8]) -> Bool {
  every byte in block { @has(byte) }
}

// The digit for a letter's value, given the value that it's compared with.
spec fn Alphabet.difference(self, value: u8, earlier: u8) -> u8 {
  u8.wrap(if value > earlier { value - earlier - 1 } else { value - earlier - 1 + @radix })
}

spec fn Alphabet.digit_at(self, block: [u8], at: Int, distance: Int) -> u8 {
  require 0 <= at < block.size

  value = @values[block[at]]
  if 0 <= distance <= at { @difference(value, @values[block[at - distance]]) } else { value }
}

// The digits that a block stands for.
pub spec fn Alphabet.digits(self, block: [u8], distance: Int) -> [u8] {
  opaque

  claim result.size == block.size
  claim every at in 0..block.size { result[at] == @digit_at(block, at, distance) }

  range_list(0, block.size).map(at => @digit_at(block, at, distance))
}

// Returns none unless there are at least two letters, and no two are the same.
pub fn Alphabet.of(letters: [u8]) -> Alphabet? {
  claim (result is not none)
    == (2 <= letters.size <= 256 and letters.all_distinct(letter => letter))
  claim if result is some(made) { made.in_order() == letters }

  radix = try Radix.of(letters.size)
  if Set.of(letters).size < radix { return none }

  var alphabet = Alphabet { radix, letters: [0; 256], values: [255; 256] }
  for value, letter in letters {
    invariant alphabet.radix == radix
    invariant every i in 0..value {
      alphabet.letters[i] == letters[i] and alphabet.values[letters[i]] == i
    }

    invariant every byte in 0..256 {
      alphabet.values[byte] == 255
        or (alphabet.values[byte] < value and letters[alphabet.values[byte]] == byte)
    }

    alphabet.letters[value] = letter
    alphabet.values[letter] = u8(value)
  }

  // With 256 letters, no byte is left with the mark that says it isn't one.
  proof pigeonhole_in_range(letters, letter => Int(letter), 0, 256)
  alphabet
}

// Returns the first byte that isn't one of the letters.
pub fn Alphabet.first_unknown(self, block: [u8]) -> u8? {
  claim (result is none) == @has_all(block)
  claim if result is some(byte) { block.has(byte) and not @has(byte) }

  for byte in block {
    if @values[byte] >= @radix { return byte }
  }

  none
}

// Returns none if the block has a byte that isn't one of the letters.
pub simd fn Alphabet.to_digits(self, block: [u8], distance: Size) -> List<u8>? {
  require distance <= block.size

  claim (result is not none) == @has_all(block)
  claim if result is some(digits) { digits == @digits(block, distance) }

  radix = @radix
  values = block.map(letter => @values[letter])
  var largest = u8(0)
  for at, value in values {
    invariant (largest < radix) == every i in 0..at { values[i] < radix }

    largest = max(largest, value)
  }

  if largest >= radix { return none }

  var digits = copy values
  differences(values[distance..], values[..values.size - distance], radix, edit digits[distance..])
  digits
}

inline fn differences(values: [u8], earlier: [u8], radix: Radix, edit digits: [u8]) {
  require earlier.size == values.size, digits.size == values.size

  claim every i in 0..values.size { digits[i] == to_digit(values[i], earlier[i], radix) }

  for i in 0..values.size { digits[i] = to_digit(values[i], earlier[i], radix) }
}

pub fn Alphabet.to_letters(self, take digits: List<u8>, distance: Size) -> List<u8> {
  proved require distance >= 1, every digit in digits { digit < @radix }

  claim @has_all(result), @digits(result, distance) == digits

  spec given = digits
  radix = @radix
  var block = digits
  for i in distance..block.size {
    invariant every at in 0..block.size { block[at] < radix }
    invariant every at in 0..block.size {
      given[at]
        == if distance <= at < i { @difference(block[at], block[at - distance]) } else { block[at] }
    }

    block[i] = to_value(block[i], block[i - distance], radix)
  }

  for edit value in block { value = @letters[value] }

  block
}

// These two work modulo 256, so that a vector holds as many values as it can.
inline fn to_digit(value: u8, earlier: u8, radix: Radix) -> u8 {
  value -% earlier -% 1 +% (if value > earlier { 0 } else { u8.wrap(radix) })
}

inline fn to_value(digit: u8, earlier: u8, radix: Radix) -> u8 {
  earlier +% digit +% 1 -% (if digit < u8(radix - 1) -% earlier { 0 } else { u8.wrap(radix) })
}

pub proof fn a_doubled_stretch_is_a_full_run(alphabet: Alphabet, block: [u8], shape: Shape) {
  require shape.radix == alphabet.radix, block.size == shape.size, alphabet.has_all(block)

  spec length = shape.repeat_length
  spec digits = alphabet.digits(block, length)

  claim shape.is_valid(digits) == roots.has_no_doubled_stretch(block, length)
}

pub proof fn no_two_blocks_share_their_digits(alphabet: Alphabet, a: [u8], b: [u8], distance: Int) {
  require distance >= 1, alphabet.has_all(a), alphabet.has_all(b)
  require alphabet.digits(a, distance) == alphabet.digits(b, distance)

  claim a == b

  prove every at in 0..a.size { a[at] == b[at] } by {
    prove alphabet.values[a[at]] == alphabet.values[b[at]]
  }
}
