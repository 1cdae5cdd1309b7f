// Reading a pool from either side.

import codec
import random
import ./helpers {
  dna, failure_text, flip, give_in_pieces, give_whole_or_in_pieces, needed, our_message,
  our_strands, places, random_alphabet, random_pool_code, reader_of, strand_count,
}
import ./model
import ./stutter { BadPool, Code, PoolReader, ReadCounts, Recovered }

test "flipped reads are good with partners, and unreadable without" {
  code = Code.new("ACGT", 3, 65)
  strands = code.encode_pool("Hi!", 7, 2)
  first = "ATGGTCTTTCAGTCTCCCACCTACATTTCCGGTCCTGTGTGTCGGACTCGTAAGCAAGACGTGAG"
  expect flip(strands[0]) == first.bytes

  var reader = PoolReader.new(code, 7, "TGCA"), one_sided = PoolReader.new(code, 7)
  for received in [copy first.bytes, flip(strands[3]), strands[4]] {
    reader.add(received)
    one_sided.add(received)
  }

  expect reader.recover() == Recovered { message: copy "Hi!".bytes, missing: [1, 2] }
  expect reader.counts == ReadCounts { good: 3, flipped: 2 }
  expect one_sided.recover() fails :too_few(2)
  expect one_sided.counts == ReadCounts { good: 1, unreadable: 2 }
}

test "repeats are counted on both sides" {
  var rng = random.new(0), reader = reader_of([], "TGCA")
  message = our_message()
  for strand in our_strands() {
    reader.add(model.stutter(strand, 3, 1, edit rng))
    reader.add(model.stutter(flip(strand), 3, 2, edit rng))
  }

  expect reader.recover() == Recovered { message, missing: [] }
  expect reader.counts
    == ReadCounts { good: 2 * strand_count, flipped: strand_count, repeats: 3 * strand_count }
}

test "a strand's two sides are one place, and a flipped read may come in pieces" {
  message = our_message()
  strands = our_strands()
  var reader = reader_of(strands[..needed - 1] + strands[..needed - 1].map(flip), "TGCA")
  expect reader.recover() fails :too_few(1)
  give_in_pieces(edit reader, flip(strands[needed + 4]), 50)
  expect reader.recover() == Recovered { message, missing: places(needed - 1, needed + 4) }
  expect reader.counts == ReadCounts { good: 2 * needed - 1, flipped: needed }
}

test "another pool's flipped strands are foreign, and a read that's half flipped is unreadable" {
  message = our_message()
  strand = our_strands()[3]
  var rng = random.new(0)
  damaged = [strand.reversed(), flip(strand).reversed(), concat(["X", flip(strand)[1..]])]
  var reader = reader_of(damaged, "TGCA")
  for other in dna().encode_pool(message, 8, 5) {
    reader.add(model.stutter(flip(other), 3, 1, edit rng))
  }

  expect reader.recover() fails :nothing_found
  expect reader.counts == ReadCounts { foreign: strand_count, unreadable: 3 }
}

test "a letter may be its own partner" {
  code = Code.new("01", 2, 200)
  message = our_message()
  strands = code.encode_pool(message, 7, 5)
  expect strands.size == 174

  var reader = PoolReader.new(code, 7, "01"), swapping = PoolReader.new(code, 7, "10")
  for strand in strands[5..] {
    reader.add(strand.reversed())
    swapping.add(strand.reversed())
  }

  expect reader.recover() == Recovered { message, missing: [0, 1, 2, 3, 4] }
  expect reader.counts == ReadCounts { good: 169, flipped: 169 }
  expect swapping.counts == ReadCounts { unreadable: 169 }
}

test "partners have to be the letters once each, paired both ways" {
  for partners in ["ACGT", "CATG"] {
    expect PoolReader.new(dna(), 7, partners).counts == ReadCounts {}
  }

  for partners in ["TGC", "TGCAA", "TGCX", "TTCA", "", "CGTA"] {
    expect PoolReader.new(dna(), 7, partners) fails BadPool.bad_partners
  }

  expect failure_text(() => PoolReader.new(dna(), 7, "CGTA"))
    == "the partners need to be the alphabet's letters once each, paired both ways"
}

test "the other refusals come ahead of bad partners" {
  expect PoolReader.new(dna(), 65_536, "TGC") fails :bad_pool_number(65_536)
  expect PoolReader.new(Code.new("ACGT", 3, 64), 7, "TGC") fails :blocks_too_small(15)
}

// A read is a strand from both sides only by chance, unless the partners are made to fit it. These
// are strands of 16 letters out of 256, which were searched for so that such partners exist.
const ours_needing_770 = "30d3ce1e666564636261050403020107"
const ours_needing_2826 = "30d3521d8028086968670d0c0b0a0107"
const foreign_strand = "6c05910eed01006968670d0c0b0a0908"

// Reads `side` for pool 263, with partners that make `other_side` its flip.
fn read_two_faced(side: Str, other_side: Str) -> PoolReader {
  received = codec.from_hex(side) else panic("bad hex")
  flipped = codec.from_hex(other_side) else panic("bad hex")
  alphabet = List.filled_by(256, i => u8(i))
  var partners = copy alphabet
  for at, letter in received.reversed() {
    partners[letter] = flipped[at]
    partners[flipped[at]] = letter
  }

  expect model.flip(received, alphabet, partners) == flipped
  reader_of([received], partners, Code.new(alphabet, 16, 16), pool: 263)
}

test "a read that's good from both sides is taken as it stands" {
  reader = read_two_faced(ours_needing_770, ours_needing_2826)
  expect reader.counts == ReadCounts { good: 1 }
  expect reader.recover() fails :too_few(769)

  turned = read_two_faced(ours_needing_2826, ours_needing_770)
  expect turned.counts == ReadCounts { good: 1 }
  expect turned.recover() fails :too_few(2825)
}

test "good from either side comes ahead of foreign" {
  expect read_two_faced(ours_needing_770, foreign_strand).counts == ReadCounts { good: 1 }

  turned = read_two_faced(foreign_strand, ours_needing_770)
  expect turned.counts == ReadCounts { good: 1, flipped: 1 }
  expect turned.recover() fails :too_few(769)

  // The foreign side is a strand, and not just unreadable.
  expect read_two_faced(foreign_strand, foreign_strand).counts == ReadCounts { foreign: 1 }
}

test "a flipped read in pieces may have a million repeats, and whole reads in between" {
  strands = dna().encode_pool("", 7, 2).map(flip)
  var reader = reader_of([], "TGCA")
  for piece in strands[1].chunks(7) { reader.push(piece) }
  reader.add(strands[2])
  for _ in 0..1_000_000 { reader.push(strands[1][147..]) }
  reader.finish()
  expect reader.counts == ReadCounts { good: 2, flipped: 2, repeats: 1_000_000 }
  expect reader.recover() == Recovered { message: [], missing: [0] }
}

fn answer(reader: PoolReader) -> Text {
  "{reader.recover()}" catch reason { "{reason}" }
}

test "flipping any reads changes no answer, and no count but that of flipped reads" (
  message: List<u8>,
  pool: u16,
  seed: u64,
) {
  var rng = random.new(seed)
  alphabet = random_alphabet(edit rng)
  partners = model.random_partners(alphabet, edit rng)
  code = random_pool_code(alphabet, edit rng)
  length = code.repeat_length

  // Each read says whether it's good. Some strands are lost, and some runs have a rival message.
  var reads = List<(List<u8>, Bool)>()
  for strand in code.encode_pool(message, pool, rng.below(10)) {
    for _ in 0..rng.below(4) { reads.push((strand, true)) }
    at = rng.below(strand.size)
    reads.push((concat([strand[..at], [strand[at] ^ 1], strand[at + 1..]]), false))
    reads.push((concat([strand[..at], strand[at + 1..]]), false))
  }

  if rng.chance(0.2) { reads.push((code.encode_pool("rival", pool, 0)[0], true)) }
  for strand in code.encode_pool(message, pool ^ u16(1 << rng.below(16)), 2) {
    reads.push((strand, false))
    reads.push((rng.bytes(rng.between(length, 300)), false))
    reads.push((code.encode_block(rng.bytes(code.data_size)), false))
  }

  rng.shuffle(edit reads)
  var one_sided = PoolReader.new(code, pool), reader = PoolReader.new(code, pool, partners)
  var flipped = 0
  for (letters, is_good) in reads {
    var received = model.stutter(letters, length, rng.below(5), edit rng)
    one_sided.add(received)
    if rng.chance(0.5) {
      received = model.flip(received, alphabet, partners)
      if is_good { flipped += 1 }
    }

    expect reader.inspect(received) == one_sided.inspect(letters)
    expect (reader.inspect(received) is :good(_, _)) == is_good
    give_whole_or_in_pieces(edit reader, received, edit rng)
    expect reader.counts == ReadCounts { ..one_sided.counts, flipped }
  }

  expect answer(reader) == answer(one_sided)
  expect reader.disputed() == one_sided.disputed()
  expect one_sided.counts.flipped == 0
}
