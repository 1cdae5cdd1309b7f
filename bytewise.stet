// Describes a long number by what's above each of its bytes.
//
// None of this is compiled. Long arithmetic goes from the low bytes up, so in these terms each of
// its steps only multiplies by a constant, which is easy to prove.

import big { Nat }

// What's left of a number without its lowest `bytes` bytes.
pub spec fn above(number: Int, bytes: Int) -> Int {
  decreases bytes
  claim if number >= 0 { 0 <= result <= number }

  if bytes <= 0 { number } else { above(number, bytes - 1) / 256 }
}

// The 32 bits of a number that start at this byte.
pub spec fn limb_at(number: Int, at: Int) -> Int { above(number, at) % (1 << 32) }

pub proof fn above_adds_up(number: Int, low: Int, more: Int) {
  require low >= 0, more >= 0
  decreases more

  claim above(number, low + more) == above(above(number, low), more)

  if more > 0 { above_adds_up(number, low, more - 1) }
}

pub proof fn above_a_limb(number: Int, at: Int) {
  require number >= 0, at >= 0

  claim above(number, at) == limb_at(number, at) + (1 << 32) * above(number, at + 4)

  prove above(number, at + 2) == above(number, at) / 65_536 by { unfold above(number, at + 2) 2 }
  prove above(number, at + 4) == above(number, at + 2) / 65_536 by {
    unfold above(number, at + 4) 2
  }
}

pub proof fn above_keeps_order(small: Int, large: Int, bytes: Int) {
  require 0 <= small <= large
  decreases bytes

  claim above(small, bytes) <= above(large, bytes)

  if bytes > 0 { above_keeps_order(small, large, bytes - 1) }
}

pub proof fn less_is_above_more_bytes(number: Int, bytes: Int, more: Int) {
  require number >= 0, 0 <= bytes <= more

  claim above(number, more) <= above(number, bytes)

  above_adds_up(number, bytes, more - bytes)
}

pub proof fn above_is_a_quotient(number: Int, bytes: Int) {
  require number >= 0
  decreases bytes

  spec unit = pow256(bytes)

  claim above(number, bytes) * unit <= number < (above(number, bytes) + 1) * unit
  claim (above(number, bytes) == 0) == (number < unit)

  if bytes > 0 {
    above_is_a_quotient(number, bytes - 1)
    mul_monotonic(256 * above(number, bytes), above(number, bytes - 1), pow256(bytes - 1))
    mul_monotonic(above(number, bytes - 1) + 1, 256 * above(number, bytes) + 256, pow256(bytes - 1))
  }

  scaling_keeps_order(0, above(number, bytes), unit)
}

// A limb of a Nat, or 0 past its end.
pub spec fn wide_limb(nat: Nat, index: Int) -> Int { nat.limbs.get(index) else 0 }

pub proof fn limbs_of_a_nat(nat: Nat, index: Int) {
  require index >= 0

  claim (above(nat.value(), 8 * index) > 0) == (index < nat.limbs.size)
  claim limb_at(nat.value(), 8 * index) == wide_limb(nat, index) % (1 << 32)
  claim limb_at(nat.value(), 8 * index + 4) == wide_limb(nat, index) / (1 << 32)

  above_wide_limbs(nat, index)
  above_a_limb(nat.value(), 8 * index)
  above_a_limb(nat.value(), 8 * index + 4)
  if index < nat.limbs.size {
    above_wide_limbs(nat, index + 1)
    prove nat.limbs[index..][1..] == nat.limbs[index + 1..]
    above_wide_limbs(nat, nat.limbs.size - 1)
    less_is_above_more_bytes(nat.value(), 8 * index, 8 * (nat.limbs.size - 1))
  }
}

proof fn above_wide_limbs(nat: Nat, index: Int) {
  require index >= 0
  decreases index

  claim above(nat.value(), 8 * index) == big.limbs_value(nat.limbs[min(index, nat.limbs.size)..])

  if index > 0 {
    above_wide_limbs(nat, index - 1)
    above_a_limb(nat.value(), 8 * index - 8)
    above_a_limb(nat.value(), 8 * index - 4)
    if index <= nat.limbs.size { prove nat.limbs[index - 1..][1..] == nat.limbs[index..] }
  }
}

pub proof fn above_some_bytes(bytes: [u8], at: Int) {
  require 0 <= at <= bytes.size
  decreases at

  claim above(little_endian(bytes), at) == little_endian(bytes[at..])

  if at > 0 {
    above_some_bytes(bytes, at - 1)
    prove bytes[at - 1..][1..] == bytes[at..]
  }
}

pub proof fn a_loaded_limb(bytes: [u8], at: Int) {
  require 0 <= at, at + 4 <= bytes.size

  claim bytes.load_le32(at) == limb_at(little_endian(bytes), at)

  above_some_bytes(bytes, at)
  joined(bytes[at..at + 4], bytes[at + 4..])
  prove bytes[at..at + 4] + bytes[at + 4..] == bytes[at..]
  prove pow256(4) == 1 << 32
  loads_32(bytes, at)
}

pub proof fn joined(low: [u8], high: [u8]) {
  claim little_endian(low + high) == little_endian(low) + pow256(low.size) * little_endian(high)

  if low.size > 0 {
    joined(low[1..], high)
    prove (low + high)[1..] == low[1..] + high
  }
}

pub proof fn just_zeros(bytes: [u8]) {
  claim (little_endian(bytes) == 0) == every byte in bytes { byte == 0 }

  if bytes.size > 0 { just_zeros(bytes[1..]) }
}

// Whether the bytes before `end` are the number's lowest.
pub spec fn has_low_bytes(bytes: [u8], number: Int, end: Int) -> Bool {
  0 <= end <= bytes.size and every at in 0..end { bytes[at] == above(number, at) % 256 }
}

pub proof fn a_stored_limb(before: [u8], after: [u8], number: Int, at: Int) {
  require number >= 0, has_low_bytes(before, number, at), at + 4 <= after.size
  require after[..at] == before[..at], after.load_le32(at) == limb_at(number, at)

  claim has_low_bytes(after, number, at + 4)

  prove above(number, at + 1) == above(number, at) / 256
  prove above(number, at + 2) == above(number, at + 1) / 256
  prove above(number, at + 3) == above(number, at + 2) / 256

  above_a_limb(number, at)
  prove after.load_le32(at)
    == after[at] + 256 * after[at + 1] + 65_536 * after[at + 2] + 16_777_216 * after[at + 3]
  prove after[at] == above(number, at) % 256
  prove after[at + 1] == above(number, at + 1) % 256
  prove after[at + 2] == above(number, at + 2) % 256
  prove after[at + 3] == above(number, at + 3) % 256
}

pub proof fn low_bytes_and_the_rest(bytes: [u8], number: Int, end: Int) {
  require number >= 0,
    has_low_bytes(bytes, number, end),
    little_endian(bytes[end..]) == above(number, end)
  decreases end

  claim little_endian(bytes) == number

  if end > 0 {
    prove bytes[end - 1..][1..] == bytes[end..]
    low_bytes_and_the_rest(bytes, number, end - 1)
  }
}

pub proof fn two_loaded_words(bytes: [u8], at: Int) {
  require 0 <= at, at + 16 <= bytes.size, above(little_endian(bytes), at) < 1 << 128

  claim above(little_endian(bytes), at) == bytes.load_le64(at) + (1 << 64) * bytes.load_le64(at + 8)

  above_some_bytes(bytes, at)
  joined(bytes[at..at + 8], bytes[at + 8..])
  joined(bytes[at + 8..at + 16], bytes[at + 16..])
  prove bytes[at..at + 8] + bytes[at + 8..] == bytes[at..]
  prove bytes[at + 8..at + 16] + bytes[at + 16..] == bytes[at + 8..]
  prove pow256(8) == 1 << 64
  loads_64(bytes, at)
  loads_64(bytes, at + 8)
}

pub proof fn reversing_swaps_the_ends(bytes: [u8]) {
  claim big_endian(bytes.reversed()) == little_endian(bytes)
  claim little_endian(bytes.reversed()) == big_endian(bytes)

  reversed_is_big_endian(bytes)
  reversed_is_big_endian(bytes.reversed())
  reversed_twice(bytes)
}

proof fn reversed_is_big_endian(bytes: [u8]) {
  claim big_endian(bytes.reversed()) == little_endian(bytes)

  if bytes.size > 0 {
    reversed_is_big_endian(bytes[1..])
    prove bytes.reversed()[..bytes.size - 1] == bytes[1..].reversed()
  }
}

pub proof fn cut_in_two(bytes: [u8], at: Int) {
  require 0 <= at <= bytes.size

  spec is_short = every byte in bytes[at..] { byte == 0 }

  claim if is_short {
    little_endian(bytes) == little_endian(bytes[..at])
  } else {
    little_endian(bytes) >= pow256(at)
  }

  joined(bytes[..at], bytes[at..])
  prove bytes[..at] + bytes[at..] == bytes
  just_zeros(bytes[at..])
  scaling_keeps_order(0, little_endian(bytes[at..]), pow256(at))
}

// The lowest bytes of a number, from the lowest up.
pub spec fn low_bytes(number: Int, count: Int) -> [u8] {
  decreases count
  claim result.size == max(count, 0)

  if count <= 0 { [] } else { [u8.wrap(number)] + low_bytes(number / 256, count - 1) }
}

pub proof fn bytes_come_back_from_their_number(bytes: [u8]) {
  claim low_bytes(little_endian(bytes), bytes.size) == bytes

  if bytes.size > 0 { bytes_come_back_from_their_number(bytes[1..]) }
}
