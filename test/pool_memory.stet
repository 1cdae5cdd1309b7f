// Measures the peak memory of reading a pool, as it's given more copies, bad reads and repeats.

import random
import stutter { Code, PoolReader, ReadCounts }
import ./dna { flip }
import ./peak { peak_memory }

const rounds = 150_000

// One Int for each read of any one kind would be more than this.
const allowance = 1_000_000

fn main() {
  code = Code.new("ACGT", 3, 150)
  var rng = random.new(1), reader = PoolReader.new(code, 0)
  message = rng.bytes(1000)
  strands = code.encode_pool(message, 0, 5)
  for strand in strands[5..] { reader.add(strand) }
  var stuttered = List<u8>()
  stuttered.reserve(150 + 3 * 10_000_000)
  stuttered.extend(strands[5])
  for _ in 0..10_000_000 { stuttered.extend(strands[5][147..]) }
  flipped = flip(stuttered)

  // A process starts with the peak of the one that started it, which growth could hide under.
  ballast = List.filled(peak_memory(), u8('A'))

  before = peak_memory()
  var rival_reader = PoolReader.new(code, 0), two_sided = PoolReader.new(code, 0, "TGCA")
  for round in 0..rounds {
    // Apart from the copies, these reads all differ.
    reader.add(strands[5 + round % (strands.size - 5)])
    reader.add(code.encode_pool("{round}", 1 + round % 65_535, 0)[0])
    reader.add(code.encode_block(rng.bytes(code.data_size)))
    reader.push(rng.bytes(round % 300))
    reader.finish()

    // Nor do reads take memory by disagreeing about a place.
    rival_reader.add(code.encode_pool("{round}", 0, 0)[0])

    // Or by being tried from both sides.
    two_sided.add(flip(strands[5 + round % (strands.size - 5)]))
    two_sided.add(flip(code.encode_pool("{round}", 1 + round % 65_535, 0)[0]))
    two_sided.add(code.encode_block(rng.bytes(code.data_size)))
  }

  reader.add(stuttered)
  for _ in 0..10 { reader.push(stuttered) }
  reader.finish()
  reader.push(strands[5])
  for _ in 0..10 { reader.push(stuttered[150..]) }
  reader.finish()
  if reader.recover().message != message { panic("the message changed") }

  // A flipped read has its repeats at the start.
  two_sided.add(flipped)
  for _ in 0..9 { two_sided.push(flipped[..flipped.size - 150]) }
  two_sided.push(flipped)
  two_sided.finish()
  if two_sided.recover().message != message { panic("the flipped message changed") }

  growth = peak_memory() - before
  if growth > allowance { panic("reading took {growth} more bytes") }

  good = strands.size - 5 + rounds + 2
  counts = ReadCounts { good, foreign: rounds, unreadable: 2 * rounds + 1, repeats: 110_000_000 }
  if reader.counts != counts or rival_reader.counts.good != rounds { panic("the counts are wrong") }
  if rival_reader.disputed() != [0] { panic("the disputed places are wrong") }
  two_sided_counts = ReadCounts {
    ..counts,
    good: rounds + 2,
    flipped: rounds + 2,
    unreadable: rounds,
  }

  if two_sided.counts != two_sided_counts { panic("the counts with partners are wrong") }

  // The check above means nothing unless a real rise in the peak would have shown. Both long
  // reads are used here, so that neither has been freed.
  written = concat([stuttered[..5 * allowance], flipped[..5 * allowance]])
  if peak_memory() - before < allowance or not written.has(ballast[rng.below(ballast.size)]) {
    panic("the peak isn't measured")
  }
}
