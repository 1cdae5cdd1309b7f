// Stores and recovers pools that are too large for the ordinary tests.

import parallel
import random
import stutter { Code, PoolReader, ReadCounts, Recovered }
import ./dna { flip }

fn main() {
  code = Code.new("ACGT", 3, 150)
  check_recovery(code, message_size: 1_000_000, spares: 4000, copies: 10)
  check_recovery(Code.new("ACGT", 3, 1000), message_size: 1_000_000, spares: 424, copies: 1)

  // Each of these has 65,535 strands.
  check_recovery(code, message_size: 1_703_899, spares: 0, copies: 1)
  check_recovery(code, message_size: 851_957, spares: 32_767, copies: 1)

  // About half of these reads are flipped.
  check_recovery(code, message_size: 100_000, spares: 400, copies: 3, has_flips: true)
  check_recovery(code, message_size: 851_957, spares: 32_767, copies: 1, has_flips: true)
  check_recovery(Code.new("ACGT", 3, 10_000), 100_000, spares: 5, copies: 1, has_flips: true)

  // Many threads store and read pools with one Code.
  parallel.each_index(200, spares => check_recovery(code, 1000, spares, 2))
  parallel.each_index(200, spares => check_recovery(code, 1000, spares, 2, has_flips: true))
}

// Drops as many strands as there are spares, and gives copies of the rest with up to three repeats.
fn check_recovery(
  code: Code,
  message_size: Size,
  spares: Size,
  copies: Size,
  has_flips: Bool = false,
) {
  var rng = random.new(spares)
  message = rng.bytes(message_size)
  strands = code.encode_pool(message, 7, spares)
  if strands.size > (message_size + 16).ceil_div(code.data_size - 12) + spares {
    panic("{strands.size} strands are too many")
  }

  var places = List.filled_by(strands.size, place => place)
  rng.shuffle(edit places)

  var reader = if has_flips { PoolReader.new(code, 7, "TGCA") } else { PoolReader.new(code, 7) }
  var counts = ReadCounts {}
  for place in places[spares..] {
    for _ in 0..copies {
      var received = copy strands[place]
      for _ in 0..rng.between(0, 3) {
        end = rng.between(code.repeat_length, received.size)
        received = concat([received[..end], received[end - code.repeat_length..]])
        counts.repeats += 1
      }

      if has_flips and rng.chance(0.5) {
        received = flip(received)
        counts.flipped += 1
      }

      reader.add(received)
      counts.good += 1
    }
  }

  if reader.counts != counts { panic("the counts are wrong") }
  if reader.recover() != Recovered { message, missing: places[..spares].sorted() } {
    panic("a pool of {strands.size} strands came back wrong")
  }
}
