// What the estimates of a quotient mean, and lemmas for working them out.

part of numbering

// 1 in fixed point.
spec fn unit() -> Int { 1 << fraction_bits }

spec fn Bounds.enclose(self, dividend: Int, divisor: Int) -> Bool {
  @low * divisor <= dividend * unit() < @high * divisor
}

// Whether `top` is the number times `up` and divided by `down`, rounded down.
spec fn is_scaled(top: Int, number: Int, up: Int, down: Int) -> Bool {
  up >= 1 and down >= 1 and top * down <= number * up < (top + 1) * down
}

// One of the two powers is 1, since its exponent isn't positive.
spec fn is_shifted(top: Int, number: Int, shift: Int) -> Bool {
  is_scaled(top, number, big.power(2, -shift), big.power(2, shift))
}

spec fn Place.describes(self, weight: Int, weight_before: Int) -> Bool {
  -fraction_bits < @shift
    and unit() / 2 <= @top < unit()
    and is_shifted(@top, weight, @shift)
    and @ratio.enclose(weight_before, weight)
}

spec fn top_of(number: Int, shift: Int) -> Int {
  if shift >= 0 { number / big.power(2, shift) } else { number * big.power(2, -shift) }
}

// Shifting keeps the order of two numbers, and at most the ratio between them.
proof fn a_top_is_below_a_multiple(
  top: Int,
  number: Int,
  other_top: Int,
  other: Int,
  up: Int,
  down: Int,
) {
  require is_scaled(top, number, up, down),
    is_scaled(other_top, other, up, down),
    number <= 256 * other

  claim top < 256 * (other_top + 1)
}

proof fn a_weight_has_a_full_top(top: Int, weight: Int, bits: Int) {
  require bits >= 1, big.power(2, bits - 1) <= weight < big.power(2, bits)
  require is_shifted(top, weight, bits - fraction_bits)

  claim unit() / 2 <= top < unit()

  shift = bits - fraction_bits
  if shift >= 0 {
    big.exponents_add(2, fraction_bits, shift)
  } else {
    big.exponents_add(2, bits, -shift)
  }
}

proof fn the_tops_of_a_place(weight: Int, weight_before: Int, bits: Int) {
  require bits >= 1,
    big.power(2, bits - 1) <= weight < big.power(2, bits),
    0 <= weight_before <= 256 * weight

  spec shift = bits - fraction_bits
  spec top = top_of(weight, shift)
  spec top_before = top_of(weight_before, shift)

  claim is_shifted(top, weight, shift), unit() / 2 <= top < unit()
  claim is_shifted(top_before, weight_before, shift), top_before < 256 * (top + 1)

  a_weight_has_a_full_top(top, weight, bits)
}

// Whether these bound the quotient of any two numbers that round down to the two tops.
spec fn Bounds.fit_tops(self, dividend_top: Int, divisor_top: Int) -> Bool {
  @low * (divisor_top + 1) <= dividend_top * unit()
    and (dividend_top + 1) * unit() < @high * divisor_top
}

proof fn tops_bound_a_quotient(
  bounds: Bounds,
  x_top: Int,
  x: Int,
  y_top: Int,
  y: Int,
  up: Int,
  down: Int,
) {
  require is_scaled(x_top, x, up, down),
    is_scaled(y_top, y, up, down),
    bounds.fit_tops(x_top, y_top)

  claim bounds.enclose(x, y)
}

// The lower bound's whole part is never too large a digit, and the upper one's is never too small.
proof fn bounds_on_a_digit(bounds: Bounds, rest: Int, weight: Int) {
  require rest >= 0, weight >= 1, bounds.enclose(2 * rest + 1, 2 * weight)

  claim (bounds.low / unit()) * weight <= rest < (bounds.high / unit() + 1) * weight
  claim if rest < 256 * weight { bounds.low / unit() < 256 }
}

proof fn a_fraction_times_a_ratio(
  quotient: Bounds,
  ratio: Bounds,
  next: Bounds,
  digit: Int,
  x: Int,
  y: Int,
  z: Int,
) {
  spec low = quotient.low - digit * unit()
  spec high = quotient.high - digit * unit()

  require y >= 1, z >= 1, low >= 0, high >= 0, quotient.enclose(x, y), ratio.enclose(y, z)
  require next.low * unit() <= low * ratio.low, high * ratio.high < next.high * unit()

  claim next.enclose(x - digit * y, z)

  prove low * y <= (x - digit * y) * unit() < high * y
  mul_monotonic(next.low * unit(), low * ratio.low, z)
  mul_monotonic(y * unit(), ratio.high * z, high)
}

// Beside a weight of less than `fraction_bits` bits, a rest fits in a word even once it's shifted.
proof fn a_short_rest(rest: [u8], place: Place, weight: Int) {
  require -fraction_bits < place.shift < 0,
    is_shifted(place.top, weight, place.shift),
    place.top < unit()
  require little_endian(rest) < 256 * weight, rest.size >= 16

  spec doubled = 2 * little_endian(rest) + 1

  claim rest.load_le64(0) == little_endian(rest), doubled < 1 << 63
  claim doubled << (-place.shift - 1) < 1 << 63
  claim 2 * (doubled << (-place.shift - 1)) == doubled * big.power(2, -place.shift)

  up = big.power(2, -place.shift)
  big.power_of_two_is_shift(-place.shift - 1)
  scaling_keeps_order(doubled, 512 * weight, up)
}

// The bits of a rest that `first_quotient` reads are all that it has from there up.
proof fn a_rest_has_a_short_top(rest: [u8], place: Place, weight: Int) {
  require place.shift >= 0, is_shifted(place.top, weight, place.shift), place.top < unit()
  require little_endian(rest) < 256 * weight, place.shift / 8 + 16 <= rest.size

  spec at = place.shift / 8
  spec bit = place.shift % 8
  spec top = little_endian(rest) / big.power(2, place.shift)

  claim top == (rest.load_le64(at) >> bit) | (rest.load_le64(at + 8) <<% 1 <<% (63 - bit))

  number = little_endian(rest)
  a_top_is_below_a_multiple(top, number, place.top, weight, 1, big.power(2, place.shift))
  shifting_by_bytes_and_bits(number, at, bit)
  bytewise.two_loaded_words(rest, at)
  two_words_shifted(rest.load_le64(at), rest.load_le64(at + 8), bit, top)
}

proof fn shifting_by_bytes_and_bits(number: Int, bytes: Int, bit: Int) {
  require number >= 0, bytes >= 0, 0 <= bit < 8

  spec top = number / big.power(2, 8 * bytes + bit)

  claim top * (1 << bit) <= above(number, bytes) < (top + 1) * (1 << bit)

  big.pow256_is_power_of_two(bytes)
  big.exponents_add(2, 8 * bytes, bit)
  big.power_of_two_is_shift(bit)
  bytewise.above_is_a_quotient(number, bytes)
}

proof fn two_words_shifted(low: u64, high: u64, bit: Int, top: Int) {
  require 0 <= bit < 8, 0 <= top < 1 << 63
  require top * (1 << bit) <= low + (1 << 64) * high < (top + 1) * (1 << bit)

  claim top == (low >> bit) | (high <<% 1 <<% (63 - bit))
}

// A weight's top bits are within the table's width.
proof fn a_shift_is_in_range(numbering: Numbering, place: Int) {
  require 0 <= place < numbering.places.size

  claim numbering.places[place].shift < 8 * tile_bytes * numbering.columns.size

  described = numbering.places[place]
  width = tile_bytes * numbering.columns.size
  later_weights_reach_no_further(numbering.shape, 0, place, numbering.columns.size)
  bytewise.above_is_a_quotient(numbering.shape.weight(place), width)
  big.pow256_is_power_of_two(width)
  prove described.describes(numbering.shape.weight(place), numbering.shape.weight(place - 1))
  if described.shift >= 8 * width { big.power_of_two_is_monotonic(8 * width, described.shift) }
}

// The limb that `is_below_weight` finds is the weight's, whether it's stored or not.
proof fn a_limb_of_a_weight(numbering: Numbering, place: Int, limb: Int) {
  require 0 <= place < numbering.places.size, limb >= 0

  spec columns = numbering.columns
  spec column = limb / tile_limbs
  spec is_stored = column < columns.size and place < columns[column].size

  claim limb_at(numbering.shape.weight(place), 4 * limb)
    == if is_stored { columns[column][place][limb % tile_limbs] } else { 0 }

  weight = numbering.shape.weight(place)
  if column >= columns.size {
    later_weights_reach_no_further(numbering.shape, 0, place, columns.size)
    bytewise.less_is_above_more_bytes(weight, tile_bytes * columns.size, 4 * limb)
  } else {
    if not is_stored {
      later_weights_reach_no_further(numbering.shape, columns[column].size, place, column)
      bytewise.less_is_above_more_bytes(weight, tile_bytes * column, 4 * limb)
    }
  }
}
