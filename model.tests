// Slow and obvious models of what SPEC.md, README.md and FORMAT.md describe, and makers of test
// input. They call none of the real code.

import big { Nat }
import random

// Returns where a stretch of this length is first followed by a copy of itself.
pub fn find_doubled(letters: [u8], length: Size) -> Int? {
  for at in 0..letters.size - 2 * length + 1 {
    if letters[at..at + length] == letters[at + length..at + 2 * length] { return at }
  }

  none
}

// Deletes one copy of a doubled stretch until none is left. Returns the rest, and how many went.
pub fn reduce(letters: [u8], length: Size) -> (List<u8>, Int) {
  var rest = copy letters, repeats = 0
  while find_doubled(rest, length) is some(at) {
    rest.remove_range(at, at + length)
    repeats += 1
  }

  (rest, repeats)
}

// Repeats a stretch at a random place, `times` times over, so repeats can fall inside each other.
pub fn stutter(letters: [u8], length: Size, times: Size, edit rng: random.Rng) -> List<u8> {
  var result = copy letters
  for _ in 0..times {
    at = rng.between(0, result.size - length)
    result = concat([result[..at + length], result[at..]])
  }

  result
}

// Returns the read backward, with each letter of the alphabet replaced by its partner.
pub fn flip(received: [u8], alphabet: [u8], partners: [u8]) -> List<u8> {
  received.reversed().map(byte => if alphabet.find(byte) is some(at) { partners[at] } else { byte })
}

// Whether the partners are the alphabet's letters once each, and pair both ways.
pub fn are_partners(alphabet: [u8], partners: [u8]) -> Bool {
  partners.sorted() == alphabet.sorted()
    and flip(flip(alphabet, alphabet, partners), alphabet, partners) == alphabet
}

// Pairs some of the letters at random, and leaves the rest as their own partners.
pub fn random_partners(alphabet: [u8], edit rng: random.Rng) -> List<u8> {
  var partners = copy alphabet, order = List.filled_by(alphabet.size, at => at)
  rng.shuffle(edit order)
  for pair in 0..rng.between(0, alphabet.size / 2) {
    partners.swap(order[2 * pair], order[2 * pair + 1])
  }

  partners
}

// Lists every string of this size over the alphabet.
pub fn all_strings(alphabet: [u8], size: Size) -> List<List<u8>> {
  var strings: List<List<u8>> = [[]]
  for _ in 0..size {
    strings = strings.flat_map(start => alphabet.map(letter => concat([start, [letter]])))
  }

  strings
}

// Whether the highest digit comes `length` times in a row, after the first `length` digits.
pub fn has_full_run(digits: [u8], radix: Int, length: Size) -> Bool {
  digits[length..].contains(List.filled(length, u8(radix - 1)))
}

// Numbers the digit strings that have no full run. Unlike the real code, it keeps a count for each
// length of run that may be under way.
pub type Counts { radix: Int, length: Size, endings: List<List<Nat>> }

// `endings[place][run]` counts the ways to go on from a place, after `run` highest digits.
pub fn Counts.new(radix: Int, length: Size, size: Size) -> Counts {
  var endings = List.filled(size + 1, List.filled(length + 1, Nat.zero()))
  endings[size][..length].fill(Nat.from_u64(1))
  for place in reverse 0..size {
    lower = endings[place + 1][0].mul(Nat.from_u64(u64(radix - 1)))
    for run in 0..length {
      endings[place][run] = lower.add(endings[place + 1][if place < length { 0 } else { run + 1 }])
    }
  }

  Counts { radix, length, endings }
}

pub fn Counts.total(self) -> Nat { @endings[0][0] }

// Counts the valid strings that come before this one.
pub fn Counts.number_of(self, digits: [u8]) -> Nat {
  var number = Nat.zero()
  for place, digit in digits {
    number = number.add(@endings[place + 1][0].mul(Nat.from_u64(digit)))
  }

  number
}

// Multiplies in GF(2^16) a bit at a time, modulo x^16 + x^12 + x^3 + x + 1.
pub fn field_product(a: u16, b: u16) -> u16 {
  var product = 0
  for bit in reverse 0..16 {
    product <<= 1
    if product >= 0x1_0000 { product ^= 0x1_100b }
    if (b >> bit) & 1 == 1 { product ^= Int(a) }
  }

  u16(product)
}

// Each element but 0 is its own 65,536th power, so its inverse is its 65,534th: 2 + 4 + … + 2^15.
fn field_quotient(dividend: u16, divisor: u16) -> u16 {
  var quotient = dividend, power = divisor
  for _ in 0..15 {
    power = field_product(power, power)
    quotient = field_product(quotient, power)
  }

  quotient
}

// Returns the share at a place, from the places and shares that are known, by Lagrange's formula.
pub fn share_at(place: u16, known: [(u16, List<u8>)]) -> List<u8> {
  var share = List.filled(known[0].1.size, u8(0))
  for (own, bytes) in known {
    var above = u16(1), below = u16(1)
    for (other, _) in known {
      if other == own { continue }
      above = field_product(above, place ^ other)
      below = field_product(below, own ^ other)
    }

    weight = field_quotient(above, below)
    for at in 0..share.size by 2 {
      share.store_le16(at, share.load_le16(at) ^ field_product(weight, bytes.load_le16(at)))
    }
  }

  share
}
