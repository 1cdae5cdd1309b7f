// Lemmas for adding up digits times their weights, a limb at a time.

part of numbering

// The sum of each digit times what's above some bytes of its weight.
spec fn worth_above(shape: Shape, digits: [u8], start: Int, bytes: Int) -> Int {
  last = digits.last() else return 0
  rest = worth_above(shape, digits[..digits.size - 1], start, bytes)
  rest + last * above(shape.weight(start + digits.size - 1), bytes)
}

// The sum of each digit times one limb of its tile.
spec fn limb_sum(digits: [u8], tiles: [Tile], limb: Int) -> Int {
  require digits.size <= tiles.size, 0 <= limb < tile_limbs

  claim 0 <= result <= digits.size * (1 << 40)

  last = digits.last() else return 0
  proof product_grows(last, tiles[digits.size - 1][limb], 1 << 8, 1 << 32)
  limb_sum(digits[..digits.size - 1], tiles, limb) + last * tiles[digits.size - 1][limb]
}

proof fn worth_above_no_bytes(shape: Shape, digits: [u8], start: Int) {
  claim worth_above(shape, digits, start, 0) == shape.worth(digits, start)

  if digits.size > 0 {
    worth_above_no_bytes(shape, digits[..digits.size - 1], start)
  }
}

proof fn no_worth_is_above_the_weights(shape: Shape, digits: [u8], start: Int, column: Int) {
  require not reaches(shape.weight(start), column)

  claim worth_above(shape, digits, start, tile_bytes * column) == 0

  if digits.size > 0 {
    no_worth_is_above_the_weights(shape, digits[..digits.size - 1], start, column)
    later_weights_reach_no_further(shape, start, start + digits.size - 1, column)
  }
}

// The digits past the end of a column add nothing to it, or to any that's higher.
proof fn worth_above_a_limb(
  shape: Shape,
  digits: [u8],
  start: Int,
  tiles: [Tile],
  count: Int,
  column: Int,
  limb: Int,
) {
  require is_column(tiles, column, shape, shape.size), column >= 0, 0 <= limb < tile_limbs
  require 0 <= start < tiles.size, start + digits.size <= shape.size
  require 0 <= count <= tiles.size - start, count >= min(digits.size, tiles.size - start)
  decreases digits.size

  spec at = tile_bytes * column + 4 * limb
  spec stored = digits[..min(digits.size, count)]

  claim worth_above(shape, digits, start, at)
    == limb_sum(stored, tiles[start..start + count], limb)
      + (1 << 32) * worth_above(shape, digits, start, at + 4)

  if digits.size > 0 {
    earlier = digits[..digits.size - 1]
    place = start + digits.size - 1
    worth_above_a_limb(shape, earlier, start, tiles, count, column, limb)
    bytewise.above_a_limb(shape.weight(place), at)
    if place < tiles.size {
      prove tiles[start..start + count][digits.size - 1][limb] == limb_at(shape.weight(place), at)
      prove stored == digits, earlier[..min(earlier.size, count)] == earlier
    } else {
      later_weights_reach_no_further(shape, tiles.size, place, column)
      bytewise.less_is_above_more_bytes(shape.weight(place), tile_bytes * column, at)
    }
  }
}

// What's left to divide by a weight has at most one byte more than it.
proof fn a_rest_is_barely_longer(shape: Shape, rest: Int, place: Int, bytes: Int) {
  require shape.radix <= 256, 0 <= rest <= shape.weight(place - 1)
  require bytes >= 0, above(shape.weight(place), bytes) == 0

  claim above(rest, bytes) < 256

  counting.weights_shrink_slowly(shape, place)
  bytewise.above_is_a_quotient(shape.weight(place), bytes)
  bytewise.above_is_a_quotient(rest, bytes + 1)
}
