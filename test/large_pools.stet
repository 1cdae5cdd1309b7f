// Stores and recovers pools that are too large for the ordinary tests.

import parallel
import random
import stutter { Code, PoolReader, ReadCounts, Recovered }
import ./dna { flip }

fn main() {
  code = Code.new("ACGT", 3, 150)
  check_recovery(code, message_size: 1_000_000, spares: 4000, copies: 10)
  check_recovery(Code.new("ACGT", 3, 1000), message_size: 1_000_000, spares: 424, copies: 1)

  // Each of these has 65,535 strands.
  check_recovery(code, message_size: 1_703_899, spares: 0, copies: 1)
  check_recovery(code, message_size: 851_957, spares: 32_767, copies: 1)

  // About half of these reads are flipped.
  check_recovery(code, message_size: 100_000, spares: 400, copies: 3, has_flips: true)
  check_recovery(code, message_size: 851_957, spares: 32_767, copies: 1, has_flips: true)
  check_recovery(Code.new("ACGT", 3, 10_000), 100_000, spares: 5, copies: 1, has_flips: true)

  // The second of these has 65,535 strands, and all but one of its places are stray.
  check_strays(code, message_size: 1_000_000, spares: 4000, lost: 1000, strays: 2000)
  check_strays(code, message_size: 10, spares: 65_534, lost: 0, strays: 65_534)

  // Many threads store and read pools with one Code.
  parallel.each_index(200, spares => check_recovery(code, 1000, spares, 2))
  parallel.each_index(200, spares => check_recovery(code, 1000, spares, 2, has_flips: true))
}

// Drops as many strands as there are spares, and gives copies of the rest with up to three repeats.
fn check_recovery(
  code: Code,
  message_size: Size,
  spares: Size,
  copies: Size,
  has_flips: Bool = false,
) {
  var rng = random.new(spares)
  message = rng.bytes(message_size)
  strands = code.encode_pool(message, 7, spares)
  if strands.size > (message_size + 16).ceil_div(code.data_size - 12) + spares {
    panic("{strands.size} strands are too many")
  }

  var places = List.filled_by(strands.size, place => place)
  rng.shuffle(edit places)

  var reader = if has_flips { PoolReader.new(code, 7, "TGCA") } else { PoolReader.new(code, 7) }
  var counts = ReadCounts {}
  for place in places[spares..] {
    for _ in 0..copies {
      var received = copy strands[place]
      for _ in 0..rng.between(0, 3) {
        end = rng.between(code.repeat_length, received.size)
        received = concat([received[..end], received[end - code.repeat_length..]])
        counts.repeats += 1
      }

      if has_flips and rng.chance(0.5) {
        received = flip(received)
        counts.flipped += 1
      }

      reader.add(received)
      counts.good += 1
    }
  }

  if reader.counts != counts { panic("the counts are wrong") }
  if reader.recover() != Recovered { message, missing: places[..spares].sorted() } {
    panic("a pool of {strands.size} strands came back wrong")
  }
}

// Drops the first strands, and gives another message's in place of the last ones. Then it gives the
// right ones too, which leaves those places disputed.
fn check_strays(code: Code, message_size: Size, spares: Size, lost: Size, strays: Size) {
  var rng = random.new(spares), reader = PoolReader.new(code, 7)
  message = rng.bytes(message_size)
  ours = code.encode_pool(message, 7, spares)
  other = code.encode_pool(rng.bytes(message_size), 7, spares)
  first_stray = ours.size - strays
  for strand in ours[lost..first_stray] + other[first_stray..] { reader.add(strand) }

  stray = List.filled_by(strays, at => first_stray + at)
  missing = List.filled_by(lost, place => place) + stray
  if reader.recover() != Recovered { message, missing, stray } {
    panic("a pool with {strays} stray strands came back wrong")
  }

  for strand in reverse ours { reader.add(strand) }
  if reader.disputed() != stray { panic("the disputed places are wrong") }
}
