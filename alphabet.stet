// Converts between a block's letters and the digits that numbering.stet counts.
//
// A letter's value is its position in the alphabet. Each of the first `distance` digits is just a
// letter's value. A later digit is the difference between a letter's value and the one `distance`
// before it, less 1, modulo the radix. So the highest digit stands for a difference of zero.

import ./numbering { Radix }

pub type Alphabet {
  pub readonly radix: Radix,
  letters: [u8; 256],  // By value.
  values: [u8; 256],   // By letter. A byte that isn't a letter has 255.
}

// Returns none unless there are at least two letters, and no two are the same.
pub fn Alphabet.of(letters: [u8]) -> Alphabet? {
  radix = try Radix.of(letters.size)
  if Set.of(letters).size < radix { return none }

  var alphabet = Alphabet { radix, letters: [0; 256], values: [255; 256] }
  for value, letter in letters {
    alphabet.letters[value] = letter
    alphabet.values[letter] = u8(value)
  }

  alphabet
}

// Returns the first byte that isn't one of the letters.
pub fn Alphabet.first_unknown(self, block: [u8]) -> u8? {
  for byte in block {
    if @values[byte] >= @radix { return byte }
  }

  none
}

// Returns none if the block has a byte that isn't one of the letters.
pub simd fn Alphabet.to_digits(self, block: [u8], distance: Size) -> List<u8>? {
  require distance <= block.size

  radix = @radix
  values = block.map(letter => @values[letter])
  var largest = u8(0)
  for value in values { largest = max(largest, value) }
  if largest >= radix { return none }

  var digits = copy values
  differences(values[distance..], values[..values.size - distance], radix, edit digits[distance..])
  digits
}

inline fn differences(values: [u8], earlier: [u8], radix: Radix, edit digits: [u8]) {
  require earlier.size == values.size, digits.size == values.size

  for i in 0..values.size { digits[i] = to_digit(values[i], earlier[i], radix) }
}

pub fn Alphabet.to_letters(self, take digits: List<u8>, distance: Size) -> List<u8> {
  radix = @radix
  var block = digits
  for i in distance..block.size { block[i] = to_value(block[i], block[i - distance], radix) }
  for edit value in block { value = @letters[value] }
  block
}

// These two work modulo 256, so that a vector holds as many values as it can.
inline fn to_digit(value: u8, earlier: u8, radix: Radix) -> u8 {
  value -% earlier -% 1 +% (if value > earlier { 0 } else { u8.wrap(radix) })
}

inline fn to_value(digit: u8, earlier: u8, radix: Radix) -> u8 {
  earlier +% digit +% 1 -% (if digit < u8(radix - 1) -% earlier { 0 } else { u8.wrap(radix) })
}

pub proof fn differences_can_be_undone(value: u8, earlier: u8, radix: Radix) {
  require value < radix, earlier < radix

  claim to_digit(value, earlier, radix) < radix
  claim to_value(to_digit(value, earlier, radix), earlier, radix) == value
  claim (to_digit(value, earlier, radix) == radix - 1) == (value == earlier)
}
