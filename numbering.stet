// Numbers the strings of digits that can stand for a block.
//
// A string has a head of `repeat_length` digits, which are free. After the head, the highest digit
// stands for a zero difference, so it may not come `repeat_length` times in a row. A string's
// number is how many valid strings come before it in dictionary order.
//
// Any digit but the highest ends a run, so each of the smaller digits that could stand in a place
// has the same count of valid endings, whatever came before. That count is the place's *weight*,
// and a string's number is just the sum of each digit times its weight.
//
// Numbers are passed as little-endian bytes, `number_size()` of them.

part proofs/table, proofs/sums, proofs/quotients

import big { Nat }
import ./bytewise { above, limb_at }
import ./counting { Shape }

pub type Radix = Int where 2 <= it <= 256

// Up to this size, a sum of digits times 32-bit limbs fits in an Int. The weights of such a string
// would take terabytes, so memory runs out first.
pub const max_size = 1 << 22

// Weights are cut into tiles of 32-bit limbs, which are multiplied as vectors.
const tile_limbs = 8
const tile_bytes = 4 * tile_limbs

type Tile = [u32; tile_limbs]

// Quotients are estimated in fixed point. The 9 bits above the point hold up to the largest radix.
const fraction_bits = 55
const whole_bits = 64 - fraction_bits

// A fixed-point quotient is at least `low`, and less than `high`.
data Bounds { low: u64, high: u64 }

// What's needed to estimate a place's digit without long arithmetic.
data Place {
  shift: Int,  // Shifting the weight right by this leaves `fraction_bits` bits. It may be negative.
  top: u64,  // The bits that are left.
  ratio: Bounds,  // The weight of the place before, divided by this one's.
}

pub type Numbering {
  pub readonly count: Nat,  // How many valid strings there are.

  // `columns[c][place]` is tile c of that place's weight. Weights shrink along the string, and a
  // column stops where only zeros are left.
  columns: List<List<Tile>>,
  places: List<Place>,
  pub readonly shape: ProofOnly<Shape>,
}
  claim @shape.radix <= 256, @places.size == @shape.size <= max_size
  claim @count.value() == @shape.count()
  claim holds_weights(@columns, @shape, @shape.size)
  claim tile_bytes * (@columns.size - 1) < @shape.size
  claim every at, place in @places { place.describes(@shape.weight(at), @shape.weight(at - 1)) }

// Returns how many bytes to allow for `Numbering.new`. There's a weight for each place, and on
// average one has half the bits of a whole string. They're held as Nats and again in columns, which
// have room to grow.
pub fn memory_to_make(radix: Radix, size: Size) -> Size {
  require size <= max_size

  // The estimate isn't so cautious that it shuts out ordinary codes.
  claim if size <= 25_000 { result <= 1 << 30 }

  digit_bits = u8(radix - 1).bit_width()
  table = size * size * digit_bits / 16
  3 * table + 256 * size  // Each place also has its Place, and the headers of its lists.
}

pub fn Numbering.new(radix: Radix, repeat_length: Size, size: Size) -> Numbering {
  require 1 <= repeat_length <= size <= max_size

  spec shape = Shape { radix, repeat_length, size }

  claim result.shape == shape

  counts = count_endings(radix, repeat_length, size)
  var columns = List<List<Tile>>(), places = List<Place>()
  for length in reverse 0..size {
    invariant places.size == size - length, holds_weights(columns, shape, size - length)

    proof counting.weights_shrink_slowly(shape, places.size)
    add_to_columns(edit columns, counts[length], proof_only(shape), proof_only(places.size))
    places.push(Place.new(counts[length], counts[length + 1]))
  }

  proof the_table_is_narrow(columns, shape)
  Numbering { count: counts[size], columns, places, shape: proof_only(shape) }
}

// Returns, for each length up to `size`, how many valid ways there are to end a string with that
// many digits, when no run is under way.
fn count_endings(radix: Radix, repeat_length: Size, size: Size) -> List<Nat> {
  proved require 1 <= repeat_length <= size

  spec shape = Shape { radix, repeat_length, size }

  claim result.size == size + 1
  claim every length in 0..=size { result[length].value() == shape.weight(size - 1 - length) }

  any_digit = Nat.from_u64(u64(radix))
  lower_digit = Nat.from_u64(u64(radix - 1))
  var counts: List<Nat> = [Nat.from_u64(1)]
  for length in 1..size + 1 {
    invariant counts.size == length
    invariant every i in 0..length { counts[i].value() == shape.weight(size - 1 - i) }

    proof counting.one_weight_from_the_next(shape, size - length)

    // Put any digit before a shorter ending, and then leave out those that begin with a full run.
    // After that run comes either nothing, or a lower digit and another ending.
    full_runs = if length < repeat_length or length > size - repeat_length {
      Nat.zero()
    } else if length == repeat_length {
      Nat.from_u64(1)
    } else {
      counts[length - repeat_length - 1].mul(lower_digit)
    }

    extended = counts[length - 1].mul(any_digit)
    counts.push(extended.checked_sub(full_runs) else panic("the full runs are among the extended"))
  }

  counts
}

// Adds the weight of `place`, to columns that hold the weights before it.
fn add_to_columns(
  edit columns: List<List<Tile>>,
  weight: Nat,
  shape: ProofOnly<Shape>,
  place: ProofOnly<Int>,
) {
  proved require place >= 0,
    weight.value() == shape.weight(place),
    holds_weights(columns, shape, place)

  claim holds_weights(columns, shape, place + 1)

  spec width = weight.limbs.size.ceil_div(tile_limbs / 2)
  prove every column in 0..max(width, columns.size) + 1 {
    reaches(shape.weight(place), column) == (column < width)
  } by {
    bytewise.limbs_of_a_nat(weight, 4 * column)
  }

  proof later_weights_reach_no_further(shape, 0, place, columns.size)

  for column in 0..weight.limbs.size.ceil_div(tile_limbs / 2) {
    invariant columns.size == max(column, old columns.size)

    // The columns so far have this weight's tile, and the rest are untouched.
    invariant every c in 0..column { is_column(columns[c], c, shape, place + 1) }
    invariant every c in column..columns.size { columns[c] == (old columns)[c] }

    tile = tile_of(weight, column)
    proof if column < columns.size {
      later_weights_reach_no_further(shape, columns[column].size, place, column)
    }

    if column == columns.size { columns.push([]) }
    columns[column].push(tile)
  }
}

fn tile_of(weight: Nat, column: Size) -> Tile {
  proved require column * (tile_limbs / 2) < weight.limbs.size

  claim is_tile_of(result, weight.value(), column)

  var tile = [u32(0); tile_limbs]
  for i, wide in weight.limbs.chunk_up_to(column, tile_limbs / 2) {
    invariant every j in 0..tile_limbs {
      tile[j] == if j < 2 * i { limb_at(weight.value(), tile_bytes * column + 4 * j) } else { 0 }
    }

    proof bytewise.limbs_of_a_nat(weight, 4 * column + i)
    tile[2 * i] = u32.wrap(wide)
    tile[2 * i + 1] = u32(wide >> 32)
  }

  prove every i in 0..tile_limbs {
    tile[i] == limb_at(weight.value(), tile_bytes * column + 4 * i)
  } by {
    bytewise.limbs_of_a_nat(weight, 4 * column + i / 2)
  }

  tile
}

fn Place.new(weight: Nat, weight_before: Nat) -> Place {
  proved require weight.value() >= 1, weight_before.value() <= 256 * weight.value()

  claim result.describes(weight.value(), weight_before.value())

  shift = weight.bit_length() - fraction_bits
  proof the_tops_of_a_place(weight.value(), weight_before.value(), shift + fraction_bits)
  top = shifted(weight, shift)
  Place { shift, top, ratio: Bounds.of_quotient(shifted(weight_before, shift), top) }
}

fn shifted(number: Nat, shift: Int) -> u64 {
  proved require top_of(number.value(), shift) < 1 << 64

  claim result == top_of(number.value(), shift)

  moved = if shift >= 0 { number.shr(shift) } else { number.shl(-shift) }
  moved.to_u64() else panic("a weight is at most 256 times the next")
}

// Bounds the quotient of two numbers, given each of them rounded down.
inline fn Bounds.of_quotient(dividend: u64, divisor: u64) -> Bounds {
  proved require unit() / 2 <= divisor < unit(), dividend < 256 * (divisor + 1)

  claim result.fit_tops(dividend, divisor)
  claim never panics

  Bounds { low: divide(dividend, divisor + 1), high: divide(dividend + 1, divisor) + 1 }
}

inline fn divide(dividend: u64, divisor: u64) -> u64 {
  proved require dividend < 257 * divisor

  claim result * divisor <= dividend * unit() < (result + 1) * divisor, result < 257 * unit()
  claim never panics

  (dividend >> whole_bits).div_wide(dividend <<% fraction_bits, divisor).0
}

// The spare tile takes the carry out of the last column.
pub fn Numbering.number_size(self) -> Size { (@columns.size + 1) * tile_bytes }

pub proof fn the_count_fits_a_number(numbering: Numbering) {
  claim above(numbering.shape.count(), numbering.number_size()) == 0

  count = numbering.shape.count()
  width = tile_bytes * numbering.columns.size
  a_rest_is_barely_longer(numbering.shape, count, 0, width)
}

// Returns the number of a valid string.
pub simd fn Numbering.number_of(self, digits: [u8]) -> List<u8> {
  proved require @shape.is_valid(digits)

  claim result.size == @number_size(), little_endian(result) == @shape.number(digits)

  var number = List.filled(@number_size(), u8(0))
  proof bytewise.just_zeros(number)
  proof counting.a_valid_string_spells_its_number(@shape, digits)
  @add_weighted(edit number, digits, 0, 1)
  number
}

// Returns the string that has this number, which has to be less than `count`.
//
// Each digit is what's left of the number divided by the place's weight. As in Lehmer's GCD, the
// top bits settle a batch of digits, and only then is the long number brought up to date.
pub simd fn Numbering.digits_of(self, take number: List<u8>) -> List<u8> {
  require number.size == @number_size()
  proved require little_endian(number) < @shape.count()

  claim @shape.is_valid(result), @shape.number(result) == little_endian(number)
  claim never panics
  claim terminates

  spec whole = little_endian(number)
  var rest = number, digits = List.filled(@places.size, u8(0)), start = 0
  while start < digits.size {
    invariant @shape.spells(digits[..start], whole, 0)
    invariant little_endian(rest) == whole - @shape.number(digits[..start])
    decreases digits.size - start

    spec done = digits[..start]
    count = @estimate_digits(rest, start, edit digits[start..])
    if count > 0 {
      prove digits[..start + count] == done + digits[start..start + count]
      proof counting.spelling_on(@shape, done, digits[start..start + count], whole, 0)
      @add_weighted(edit rest, digits[start..start + count], start, -1)
      start += count
    } else {
      digits[start] = @take_exact_digit(edit rest, start)
      prove digits[..start + 1] == done + [digits[start]]
      start += 1
    }
  }

  proof counting.a_number_spells_a_valid_string(@shape, digits, whole)
  digits
}

// Writes as many digits as the top bits of `rest` make certain, and returns how many that is.
//
// After a digit, the quotient's fraction is the new rest over that place's weight. Multiplying it
// by the next ratio gives the next quotient. The bounds drift apart, until they differ in a digit.
inline fn Numbering.estimate_digits(self, rest: [u8], start: Size, edit digits: [u8]) -> Size {
  require start + digits.size == @places.size, digits.size > 0
  proved require rest.size == @number_size(), little_endian(rest) < @shape.weight(start - 1)

  spec whole = little_endian(rest)

  claim result <= digits.size, @shape.spells(digits[..result], whole, start)
  claim 0 <= whole - @shape.worth(digits[..result], start) < @shape.weight(start + result - 1)
  claim never panics
  claim terminates

  places = @places[start..]
  spec var left = whole
  var quotient = @first_quotient(rest, start), count: Size = 0
  while quotient.low >> fraction_bits == quotient.high >> fraction_bits {
    // The digits so far are certain, and the bounds are those for what they leave.
    invariant @shape.spells(digits[..count], whole, start)
    invariant left == whole - @shape.worth(digits[..count], start),
      0 <= left < @shape.weight(start + count - 1)
    invariant quotient.enclose(2 * left + 1, 2 * @shape.weight(start + count))
    decreases digits.size - count

    spec weight = @shape.weight(start + count)
    spec done = digits[..count]
    spec earlier = quotient
    proof counting.weights_shrink_slowly(@shape, start + count)
    proof bounds_on_a_digit(quotient, left, weight)
    digits[count] = u8(quotient.low >> fraction_bits)
    spec digit = digits[count]
    prove digit == quotient.low / unit(), digit == quotient.high / unit()
    proof counting.spelling_one_more(@shape, done, digit, whole, start)
    count += 1
    if count == places.size { break }

    ratio = places[count].ratio
    prove places[count].describes(@shape.weight(start + count), weight)
    quotient = quotient.fraction_times(ratio)
    proof a_fraction_times_a_ratio(
      earlier,
      ratio,
      quotient,
      digit,
      2 * left + 1,
      2 * weight,
      2 * @shape.weight(start + count),
    )
    spec left -= digit * weight
  }

  count
}

// Drops a quotient's whole part, and multiplies the rest by the ratio, rounding outward.
inline fn Bounds.fraction_times(self, ratio: Bounds) -> Bounds {
  claim result.low * unit() <= @low % unit() * ratio.low
  claim @high % unit() * ratio.high < result.high * unit()
  claim never panics

  Bounds {
    low: (@low <<% whole_bits).mul_high(ratio.low),
    high: (@high <<% whole_bits).mul_high(ratio.high) + 1,
  }
}

// Bounds (rest + 1/2) / weight. The half changes no digit, but without it the last quotients would
// be whole numbers, which bounds can never settle.
inline fn Numbering.first_quotient(self, rest: [u8], index: Size) -> Bounds {
  spec number = little_endian(rest)
  spec weight = @shape.weight(index)

  proved require index < @places.size,
    rest.size == @number_size(),
    number < @shape.weight(index - 1)

  claim result.enclose(2 * number + 1, 2 * weight)
  claim never panics

  place = @places[index]
  spec up = big.power(2, -place.shift)
  spec down = 2 * big.power(2, place.shift)
  proof counting.weights_shrink_slowly(@shape, index)
  proof a_shift_is_in_range(self, index)
  top = if place.shift < 0 {
    proof a_short_rest(rest, place, weight)
    (2 * rest.load_le64(0) + 1) << (-place.shift - 1)
  } else {
    proof a_rest_has_a_short_top(rest, place, weight)
    at = place.shift >> 3
    bit = place.shift & 7
    (rest.load_le64(at) >> bit) | (rest.load_le64(at + 8) <<% 1 <<% (63 - bit))
  }

  bounds = Bounds.of_quotient(top, place.top)
  proof tops_bound_a_quotient(bounds, top, 2 * number + 1, place.top, 2 * weight, up, down)
  bounds
}

// Divides `rest` by a place's weight, when the quotient is too near a whole number to estimate.
fn Numbering.take_exact_digit(self, edit rest: [u8], place: Size) -> u8 {
  spec whole = little_endian(old rest)
  spec weight = @shape.weight(place)

  proved require place < @places.size, rest.size == @number_size(), whole < @shape.weight(place - 1)

  claim little_endian(rest) == whole - result * weight, little_endian(rest) < weight
  claim never panics
  claim terminates

  quotient = @first_quotient(rest, place)
  proof counting.weights_shrink_slowly(@shape, place)
  var digit = u8(quotient.low >> fraction_bits)
  @add_weighted(edit rest, [digit], place, -1)
  while not @is_below_weight(rest, place) {
    invariant little_endian(rest) == whole - digit * weight, little_endian(rest) <= whole
    decreases 255 - digit

    @add_weighted(edit rest, [1], place, -1)
    digit += 1
  }

  digit
}

fn Numbering.is_below_weight(self, number: [u8], place: Size) -> Bool {
  proved require place < @places.size, number.size == @number_size()

  spec value = little_endian(number)
  spec weight = @shape.weight(place)

  claim result == (value < weight)
  claim never panics

  proof {
    bytewise.above_some_bytes(number, number.size)
    later_weights_reach_no_further(@shape, 0, place, @columns.size)
    bytewise.less_is_above_more_bytes(weight, tile_bytes * @columns.size, number.size)
  }

  for limb in reverse 0..number.size / 4 {
    invariant above(value, 4 * limb) == above(weight, 4 * limb)

    column = limb / tile_limbs
    is_stored = column < @columns.size and place < @columns[column].size
    of_weight = if is_stored { @columns[column][place][limb % tile_limbs] } else { 0 }
    of_number = number.load_le32(4 * limb)
    proof {
      a_limb_of_a_weight(self, place, limb)
      bytewise.a_loaded_limb(number, 4 * limb)
      bytewise.above_a_limb(value, 4 * limb)
      bytewise.above_keeps_order(min(value, weight), max(value, weight), 4 * limb)
    }

    if of_number != of_weight { return of_number < of_weight }
  }

  false
}

// Adds to `number` each digit times its weight and `sign`. The first digit is in place `start`.
inline fn Numbering.add_weighted(self, edit number: [u8], digits: [u8], start: Size, sign: Int) {
  spec before = little_endian(old number)
  spec after = before + sign * @shape.worth(digits, start)

  proved require sign == 1 or sign == -1, start < @shape.size, start + digits.size <= @shape.size
  proved require number.size == @number_size()
  proved require before < @shape.weight(start - 1), 0 <= after < @shape.weight(start - 1)

  claim little_endian(number) == after
  claim never panics

  proof worth_above_no_bytes(@shape, digits, start)
  spec var done = 0
  var carry = 0, at = 0
  for index, column in @columns {
    // The bytes below `at` are finished, and the rest of the sum is still to be added above them.
    invariant done == index, at == tile_bytes * index, -(1 << 31) <= carry <= 1 << 31
    invariant bytewise.has_low_bytes(number, after, at), number[at..] == (old number)[at..]
    invariant above(after, at)
      == above(before, at) + carry + sign * worth_above(@shape, digits, start, at)

    if column.size <= start {
      proof later_weights_reach_no_further(@shape, column.size, start, index)
      break
    }

    count = min(digits.size, column.size - start)
    for limb, sum in weighted_sums(digits[..count], column[start..start + count]) {
      invariant at == tile_bytes * index + 4 * limb, -(1 << 31) <= carry <= 1 << 31
      invariant bytewise.has_low_bytes(number, after, at), number[at..] == (old number)[at..]
      invariant above(after, at)
        == above(before, at) + carry + sign * worth_above(@shape, digits, start, at)

      proof {
        worth_above_a_limb(@shape, digits, start, column, count, index, limb)
        bytewise.a_loaded_limb(old number, at)
        bytewise.above_a_limb(before, at)
      }

      prove number.load_le32(at) == limb_at(before, at)
      prove sum == limb_sum(digits[..count], column[start..start + count], limb), sum <= 1 << 62
      spec earlier = number
      carry += Int(number.load_le32(at)) + sign * Int(sum)
      prove above(after, at)
        == carry
          + (1 << 32) * (above(before, at + 4) + sign * worth_above(@shape, digits, start, at + 4))
      number.store_le32(at, u32.wrap(carry))
      proof bytewise.a_stored_limb(earlier, number, after, at)
      carry >>= 32
      at += 4
    }

    spec done += 1
  }

  proof {
    no_worth_is_above_the_weights(@shape, digits, start, done)
    a_rest_is_barely_longer(@shape, before, start, at)
    a_rest_is_barely_longer(@shape, after, start, at)
    bytewise.a_loaded_limb(old number, at)
    bytewise.above_a_limb(after, at)
    bytewise.above_some_bytes(old number, at + 4)
  }

  prove number.load_le32(at) == above(before, at)
  spec earlier = number
  number.store_le32(at, u32(Int(number.load_le32(at)) + carry))
  proof bytewise.a_stored_limb(earlier, number, after, at)
  proof bytewise.low_bytes_and_the_rest(number, after, at + 4)
}

// Returns the sum of each digit times its tile, with no carries between the limbs.
inline fn weighted_sums(digits: [u8], tiles: [Tile]) -> [u64; tile_limbs] {
  require digits.size == tiles.size, digits.size <= max_size

  claim every i in 0..tile_limbs { result[i] == limb_sum(digits, tiles, i) }

  // Each term is under 2^40, so max_size of them can't wrap.
  var sums = [u64(0); tile_limbs]
  for place, digit in digits {
    for i in 0..tile_limbs { sums[i] = sums[i] +% u64(digit) * u64(tiles[place][i]) }
  }

  sums
}
