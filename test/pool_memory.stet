// Measures the peak memory of reading a pool, as it's given more copies, bad reads and repeats.

import random
import stutter { Code, PoolReader, ReadCounts }
import ./dna { flip }
import ./peak { Ballast, check_no_growth }

// One Int for each read of any one kind would be more than the growth that's allowed.
const rounds = 150_000

const long_read_repeats = 10_000_000

// What the readers are given, which is made before the measuring starts.
data Tube {
  code: Code,
  message: List<u8>,
  strands: List<List<u8>>,  // N of the strands of pool 0.
  long_read: List<u8>,      // The first of those, with many repeats at its end.
  long_flipped: List<u8>,   // That read's other side, which has the repeats at its start.
}

fn main() {
  code = Code.new("ACGT", 3, 150)
  var rng = random.new(1)
  message = rng.bytes(1000)
  strands = copy code.encode_pool(message, 0, 5)[5..]
  long_read = concat([strands[0], strands[0][147..].repeat(long_read_repeats)])
  tube = Tube { code, message, strands, long_read, long_flipped: flip(long_read) }

  // All three are kept to the end, so that their growth adds up.
  var one_sided = PoolReader.new(code, 0), two_sided = PoolReader.new(code, 0, "TGCA")
  var with_rivals = PoolReader.new(code, 0), ballast = Ballast.new()
  check_no_growth(edit ballast, "reading", () => {
    check_one_side(edit one_sided, tube, edit rng)
    check_both_sides(edit two_sided, tube, edit rng)
    check_rivals(edit with_rivals, code)
  })
}

// Copies, bad reads that all differ, and long reads take no memory, whole or in pieces.
fn check_one_side(edit reader: PoolReader, tube: Tube, edit rng: random.Rng) {
  for strand in tube.strands { reader.add(strand) }
  for round in 0..rounds {
    reader.add(tube.copy_of_a_strand(round))
    reader.add(tube.foreign_strand(round))
    reader.add(tube.random_block(edit rng))
    reader.push(rng.bytes(round % 300))
    reader.finish()
  }

  reader.add(tube.long_read)

  // Ten long reads end to end are unreadable, but one strand with all of their repeats is good.
  for _ in 0..10 { reader.push(tube.long_read) }
  reader.finish()
  reader.push(tube.strands[0])
  for _ in 0..10 { reader.push(tube.long_read[150..]) }
  reader.finish()

  counts = ReadCounts {
    good: tube.strands.size + rounds + 2,
    foreign: rounds,
    unreadable: 2 * rounds + 1,
    repeats: 11 * long_read_repeats,
  }

  if reader.counts != counts { panic("the counts are wrong") }
  if reader.recover().message != tube.message { panic("the message changed") }
}

// Nor do reads take memory by being tried from both sides.
fn check_both_sides(edit reader: PoolReader, tube: Tube, edit rng: random.Rng) {
  for round in 0..rounds {
    reader.add(flip(tube.copy_of_a_strand(round)))
    reader.add(flip(tube.foreign_strand(round)))
    reader.add(tube.random_block(edit rng))
  }

  reader.add(tube.long_flipped)
  for _ in 0..9 { reader.push(tube.long_flipped[..3 * long_read_repeats]) }
  reader.push(tube.long_flipped)
  reader.finish()

  counts = ReadCounts {
    good: rounds + 2,
    flipped: rounds + 2,
    foreign: rounds,
    unreadable: rounds,
    repeats: 11 * long_read_repeats,
  }

  if reader.counts != counts { panic("the counts with partners are wrong") }
  if reader.recover().message != tube.message { panic("the flipped message changed") }
}

// Nor by disagreeing about a place.
fn check_rivals(edit reader: PoolReader, code: Code) {
  for round in 0..rounds { reader.add(code.encode_pool("{round}", 0, 0)[0]) }
  if reader.counts != ReadCounts { good: rounds } { panic("the counts of rivals are wrong") }
  if reader.disputed() != [0] { panic("the disputed places are wrong") }
}

fn Tube.copy_of_a_strand(self, round: Size) -> [u8] { @strands[round % @strands.size] }

fn Tube.foreign_strand(self, round: Size) -> List<u8> {
  @code.encode_pool("{round}", 1 + round % 65_535, 0)[0]
}

fn Tube.random_block(self, edit rng: random.Rng) -> List<u8> {
  @code.encode_block(rng.bytes(@code.data_size))
}
