// Numbers the strings of digits that can stand for a block.
//
// A string has a head of `repeat_length` digits, which are free. After the head, the highest digit
// stands for a zero difference, so it may not come `repeat_length` times in a row. A string's
// number is how many valid strings come before it in dictionary order.
//
// Any digit but the highest ends a run, so each of the smaller digits that could stand in a place
// has the same count of valid endings, whatever came before. That count is the place's *weight*,
// and a string's number is just the sum of each digit times its weight.
//
// Numbers are passed as little-endian bytes, `number_size()` of them.

import big { Nat }

pub type Radix = Int where 2 <= it <= 256

// Up to this size, a sum of digits times 32-bit limbs fits in an Int. The weights of such a string
// would take terabytes, so memory runs out first.
pub const max_size = 1 << 22

// Weights are cut into tiles of 32-bit limbs, which are multiplied as vectors.
const tile_limbs = 8
const tile_bytes = 4 * tile_limbs

type Tile = [u32; tile_limbs]

pub type Numbering {
  pub readonly count: Nat,  // How many valid strings there are.

  // `columns[c][place]` is tile c of that place's weight. Weights shrink along the string, and a
  // column stops where only zeros are left.
  columns: List<List<Tile>>,
}

pub fn Numbering.new(radix: Radix, repeat_length: Size, size: Size) -> Numbering {
  require 1 <= repeat_length <= size <= max_size

  counts = count_endings(radix, repeat_length, size)
  var columns = List<List<Tile>>()
  for weight in reverse counts[..size] { add_to_columns(edit columns, weight) }
  Numbering { count: counts[size], columns }
}

// Returns, for each length up to `size`, how many valid ways there are to end a string with that
// many digits, when no run is under way.
fn count_endings(radix: Radix, repeat_length: Size, size: Size) -> List<Nat> {
  any_digit = Nat.from_u64(u64(radix))
  lower_digit = Nat.from_u64(u64(radix - 1))
  var counts: List<Nat> = [Nat.from_u64(1)]
  for length in 1..=size {
    // Put any digit before a shorter ending, and then leave out those that begin with a full run.
    // After that run comes either nothing, or a lower digit and another ending.
    full_runs = if length < repeat_length or length > size - repeat_length {
      Nat.zero()
    } else if length == repeat_length {
      Nat.from_u64(1)
    } else {
      counts[length - repeat_length - 1].mul(lower_digit)
    }

    extended = counts[length - 1].mul(any_digit)
    counts.push(extended.checked_sub(full_runs) else panic("the full runs are among the extended"))
  }

  counts
}

fn add_to_columns(edit columns: List<List<Tile>>, weight: Nat) {
  for column in 0..weight.limbs.size.ceil_div(tile_limbs / 2) {
    var tile = [u32(0); tile_limbs]
    for i, wide in weight.limbs.chunk_up_to(column, tile_limbs / 2) {
      tile[2 * i] = u32.wrap(wide)
      tile[2 * i + 1] = u32(wide >> 32)
    }

    if column == columns.size { columns.push([]) }
    columns[column].push(tile)
  }
}

// The spare tile takes the carry out of the last column.
pub fn Numbering.number_size(self) -> Size { (@columns.size + 1) * tile_bytes }

// Returns the number of a valid string.
pub simd fn Numbering.number_of(self, digits: [u8]) -> List<u8> {
  var number = List.filled(@number_size(), u8(0))
  @add_weighted(edit number, digits, 0, 1)
  number
}

// Adds to `number` each digit times its weight and `sign`. The first digit is in place `start`.
// The number has to be less than the radix times that place's weight, both before and after.
inline fn Numbering.add_weighted(self, edit number: [u8], digits: [u8], start: Size, sign: Int) {
  var carry = 0, at = 0
  for column in @columns {
    if column.size <= start { break }
    count = min(digits.size, column.size - start)
    for sum in weighted_sums(digits[..count], column[start..start + count]) {
      carry += Int(number.load_le32(at)) + sign * Int(sum)
      number.store_le32(at, u32.wrap(carry))
      carry >>= 32
      at += 4
    }
  }

  number.store_le32(at, u32(Int(number.load_le32(at)) + carry))
}

// Returns the sum of each digit times its tile, with no carries between the limbs.
inline fn weighted_sums(digits: [u8], tiles: [Tile]) -> [u64; tile_limbs] {
  require digits.size == tiles.size, digits.size <= max_size

  // Each term is under 2^40, so max_size of them can't wrap.
  var sums = [u64(0); tile_limbs]
  for place, digit in digits {
    for i in 0..tile_limbs { sums[i] = sums[i] +% u64(digit) * u64(tiles[place][i]) }
  }

  sums
}
