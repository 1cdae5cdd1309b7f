// Describes a long number by what's above each of its bytes.
//
// None of this is compiled. Long arithmetic goes from the low bytes up, so in these terms each of
// its steps only multiplies by a constant, which is easy to prove.

import big { Nat }

// What's left of a number without its lowest `bytes` bytes.
pub spec fn above(number: Int, bytes: Int) -> Int {
  decreases bytes
  claim if number >= 0 { 0 <= result <= number }

  if bytes <= 0 { number } else { above(number, bytes - 1) / 256 }
}

// The 32 bits of a number that start at this byte.
pub spec fn limb_at(number: Int, at: Int) -> Int { above(number, at) % (1 << 32) }

pub proof fn above_adds_up(number: Int, low: Int, more: Int) {
  require low >= 0, more >= 0
  decreases more

  claim above(number, low + more) == above(above(number, low), more)

  if more > 0 { above_adds_up(number, low, more - 1) }
}

pub proof fn above_a_limb(number: Int, at: Int) {
  require number >= 0, at >= 0

  claim above(number, at) == limb_at(number, at) + (1 << 32) * above(number, at + 4)
}

pub proof fn above_keeps_order(small: Int, large: Int, bytes: Int) {
  require 0 <= small <= large
  decreases bytes

  claim above(small, bytes) <= above(large, bytes)

  if bytes > 0 { above_keeps_order(small, large, bytes - 1) }
}

pub proof fn less_is_above_more_bytes(number: Int, bytes: Int, more: Int) {
  require number >= 0, 0 <= bytes <= more

  claim above(number, more) <= above(number, bytes)
}

pub proof fn above_is_a_quotient(number: Int, bytes: Int) {
  require number >= 0
  decreases bytes

  spec unit = pow256(bytes)

  claim above(number, bytes) * unit <= number < (above(number, bytes) + 1) * unit
  claim (above(number, bytes) == 0) == (number < unit)

  if bytes > 0 { above_is_a_quotient(number, bytes - 1) }
}

// A limb of a Nat, or 0 past its end.
pub spec fn wide_limb(nat: Nat, index: Int) -> Int { nat.limbs.get(index) else 0 }

pub proof fn limbs_of_a_nat(nat: Nat, index: Int) {
  require index >= 0

  claim (above(nat.value(), 8 * index) > 0) == (index < nat.limbs.size)
  claim limb_at(nat.value(), 8 * index) == wide_limb(nat, index) % (1 << 32)
  claim limb_at(nat.value(), 8 * index + 4) == wide_limb(nat, index) / (1 << 32)

  above_wide_limbs(nat, index)
  if index < nat.limbs.size { above_wide_limbs(nat, nat.limbs.size - 1) }
}

proof fn above_wide_limbs(nat: Nat, index: Int) {
  require index >= 0
  decreases index

  claim above(nat.value(), 8 * index) == big.limbs_value(nat.limbs[min(index, nat.limbs.size)..])

  if index > 0 { above_wide_limbs(nat, index - 1) }
}

pub proof fn above_some_bytes(bytes: [u8], at: Int) {
  require 0 <= at <= bytes.size
  decreases at

  claim above(little_endian(bytes), at) == little_endian(bytes[at..])

  if at > 0 { above_some_bytes(bytes, at - 1) }
}

pub proof fn a_loaded_limb(bytes: [u8], at: Int) {
  require 0 <= at, at + 4 <= bytes.size

  claim bytes.load_le32(at) == limb_at(little_endian(bytes), at)

  above_some_bytes(bytes, at)
}

pub proof fn joined(low: [u8], high: [u8]) {
  claim little_endian(low + high) == little_endian(low) + pow256(low.size) * little_endian(high)

  if low.size > 0 { joined(low[1..], high) }
}

pub proof fn just_zeros(bytes: [u8]) {
  claim (little_endian(bytes) == 0) == every byte in bytes { byte == 0 }

  if bytes.size > 0 { just_zeros(bytes[1..]) }
}

// Whether the bytes before `end` are the number's lowest.
pub spec fn has_low_bytes(bytes: [u8], number: Int, end: Int) -> Bool {
  0 <= end <= bytes.size and every at in 0..end { bytes[at] == above(number, at) % 256 }
}

pub proof fn a_stored_limb(before: [u8], after: [u8], number: Int, at: Int) {
  require number >= 0, has_low_bytes(before, number, at), at + 4 <= after.size
  require after[..at] == before[..at], after.load_le32(at) == limb_at(number, at)

  claim has_low_bytes(after, number, at + 4)
}

pub proof fn low_bytes_and_the_rest(bytes: [u8], number: Int, end: Int) {
  require number >= 0,
    has_low_bytes(bytes, number, end),
    little_endian(bytes[end..]) == above(number, end)
  decreases end

  claim little_endian(bytes) == number

  if end > 0 { low_bytes_and_the_rest(bytes, number, end - 1) }
}

pub proof fn two_loaded_words(bytes: [u8], at: Int) {
  require 0 <= at, at + 16 <= bytes.size, above(little_endian(bytes), at) < 1 << 128

  claim above(little_endian(bytes), at) == bytes.load_le64(at) + (1 << 64) * bytes.load_le64(at + 8)

  above_some_bytes(bytes, at)
  joined(bytes[at + 8..at + 16], bytes[at + 16..])
}

pub proof fn reversing_swaps_the_ends(bytes: [u8]) {
  claim big_endian(bytes.reversed()) == little_endian(bytes)
  claim little_endian(bytes.reversed()) == big_endian(bytes)
}

pub proof fn cut_in_two(bytes: [u8], at: Int) {
  require 0 <= at <= bytes.size

  spec is_short = every byte in bytes[at..] { byte == 0 }

  claim if is_short {
    little_endian(bytes) == little_endian(bytes[..at])
  } else {
    little_endian(bytes) >= pow256(at)
  }
}

// The lowest bytes of a number, from the lowest up.
pub spec fn low_bytes(number: Int, count: Int) -> [u8] {
  decreases count
  claim result.size == max(count, 0)

  if count <= 0 { [] } else { [u8.wrap(number)] + low_bytes(number / 256, count - 1) }
}

pub proof fn bytes_come_back_from_their_number(bytes: [u8]) {
  claim low_bytes(little_endian(bytes), bytes.size) == bytes

  if bytes.size > 0 { bytes_come_back_from_their_number(bytes[1..]) }
}
