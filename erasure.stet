// A Reed-Solomon code: works out all the shares of a pool from any N of them.
//
// A share is a row of 16-bit elements, each with its low byte first. Down each column, the shares
// hold the values of one polynomial of degree below N, at their places. Any N values fix it.
//
// Call that polynomial P, and let the *locator* L be the product of (x - place) over the unknown
// places. Then P × L is known everywhere, since it's 0 at those. And there its derivative is just
// P × L', so dividing by L' gives P.

import ./field { Exponent }
import ./layout
import ./polynomial { Levels }

pub data Share { place: u16, bytes: List<u8> }

// Returns the shares of the first `count` places, end to end. N is how many are known, and those
// have to have different places.
pub fn first_shares(count: u16, known: [Share], share_size: Size) -> List<u8> {
  require count >= 1, share_size % 2 == 0, every share in known { share.bytes.size == share_size }
  require share_size <= layout.max_data_size

  claim result.size == count * share_size
  claim never panics
  claim terminates

  var shares = List.filled(count * share_size, u8(0)), is_known = List.filled(count, false)
  for share in known {
    if share.place >= count { continue }
    is_known[share.place] = true
    shares.chunk(share.place, share_size).copy_from(share.bytes)
  }

  var unknown = List<u16>()
  for place in 0..count {
    if not is_known[place] { unknown.push(u16(place)) }
  }

  found = other_shares(unknown, known, share_size)
  for at, place in unknown {
    shares.chunk(place, share_size).copy_from(found.chunk(at, share_size))
  }

  shares
}

// Returns the shares of these places, end to end. None of them may be among the known ones.
pub fn other_shares(places: [u16], known: [Share], share_size: Size) -> List<u8> {
  require share_size % 2 == 0, every share in known { share.bytes.size == share_size }
  require places.size <= 1 << 16, share_size <= layout.max_data_size

  claim result.size == places.size * share_size
  claim never panics
  claim terminates

  var highest = places.max() else return []
  for share in known {
    invariant every place in places { place <= highest }

    highest = max(highest, share.place)
  }

  levels = highest.bit_width()

  var is_known = List.filled(1 << levels, false)
  for share in known { is_known[share.place] = true }

  // Going a column at a time keeps the memory small, however high the places are.
  locator = locator_logs(is_known, levels)
  var shares = List.filled(places.size * share_size, u8(0))
  var column = List.filled(1 << levels, u16(0))
  for index in 0..share_size / 2 {
    column.fill(0)
    for share in known {
      column[share.place] = field.scale(share.bytes.load_le16(2 * index), locator[share.place])
    }

    polynomial.differentiate(edit column, levels)
    for at, place in places {
      element = field.scale(column[place], field.negate(locator[place]))
      shares.chunk(at, share_size).store_le16(2 * index, element)
    }
  }

  shares
}

// Returns the logarithm of L at each known place, and of L' at each unknown one.
//
// Either is the sum of log(place ^ other) over the other unknown places. That's a convolution,
// which the Walsh-Hadamard transform turns into a product.
fn locator_logs(is_known: [Bool], levels: Levels) -> List<Exponent> {
  require is_known.size == 1 << levels

  claim result.size == is_known.size
  claim never panics

  unknown = walsh_hadamard(is_known.map(known => if known { 0 } else { 1 }), levels)
  logs = walsh_hadamard(List.filled_by(is_known.size, place => field.log(u16(place))), levels)

  // Transforming twice multiplies by 2^levels. This undoes that, since 2^16 is 1 modulo the period.
  rescale = 1 << (16 - levels)
  products =
    List.filled_by(is_known.size, i => Exponent(rescale * unknown[i] * logs[i] % field.period))
  walsh_hadamard(products, levels)
}

fn walsh_hadamard(take exponents: List<Exponent>, levels: Levels) -> List<Exponent> {
  claim result.size == exponents.size
  claim never panics

  var sums = exponents
  for level in 0..levels {
    for high in 0..sums.size {
      bit = high & (1 << level)
      if bit == 0 { continue }
      (a, b) = (sums[high - bit], sums[high])
      sums[high - bit] = field.add_exponents(a, b)
      sums[high] = field.add_exponents(a, field.negate(b))
    }
  }

  sums
}
