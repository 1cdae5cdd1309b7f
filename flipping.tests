// Reading a pool from either side. Unless a test says otherwise, it's 1,000 random bytes, as pool 7
// with 5 spares, so it has 44 strands and needs 39.

import codec
import random
import ./helpers { failure_text }
import ./model
import ./stutter { BadPool, Code, PoolReader, ReadCounts, Recovered }

fn dna() -> Code { Code.new("ACGT", 3, 150) }

fn flip(received: [u8]) -> List<u8> { model.flip(received, "ACGT", "TGCA") }

fn random_message(seed: Int) -> List<u8> {
  var rng = random.new(seed)
  rng.bytes(1000)
}

fn reader_of(reads: [List<u8>]) -> PoolReader {
  var reader = PoolReader.new(dna(), 7, partners: "TGCA")
  for received in reads { reader.add(received) }
  reader
}

test "flipped reads are good with partners, and unreadable without" {
  code = Code.new("ACGT", 3, 65)
  strands = code.encode_pool("Hi!", 7, 2)
  first = "ATGGTCTTTCAGTCTCCCACCTACATTTCCGGTCCTGTGTGTCGGACTCGTAAGCAAGACGTGAG"
  expect flip(strands[0]) == first.bytes

  var reader = PoolReader.new(code, 7, "TGCA"), one_sided = PoolReader.new(code, 7)
  for received in [copy first.bytes, flip(strands[3]), strands[4]] {
    reader.add(received)
    one_sided.add(received)
  }

  expect reader.recover() == Recovered { message: copy "Hi!".bytes, missing: [1, 2] }
  expect reader.counts == ReadCounts { good: 3, flipped: 2 }
  expect one_sided.recover() fails :too_few(2)
  expect one_sided.counts == ReadCounts { good: 1, unreadable: 2 }
}

test "repeats are counted on both sides" {
  var rng = random.new(0), reader = reader_of([])
  message = random_message(1)
  for strand in dna().encode_pool(message, 7, 5) {
    reader.add(model.stutter(strand, 3, 1, edit rng))
    reader.add(model.stutter(flip(strand), 3, 2, edit rng))
  }

  expect reader.recover() == Recovered { message, missing: [] }
  expect reader.counts == ReadCounts { good: 88, flipped: 44, repeats: 132 }
}

test "a strand's two sides are one place, and a flipped read may come in pieces" {
  message = random_message(1)
  strands = dna().encode_pool(message, 7, 5)
  var reader = reader_of(strands[..38] + strands[..38].map(flip))
  expect reader.recover() fails :too_few(1)
  for piece in flip(strands[43]).chunks(50) { reader.push(piece) }
  reader.finish()
  expect reader.recover() == Recovered { message, missing: [38, 39, 40, 41, 42] }
  expect reader.counts == ReadCounts { good: 77, flipped: 39 }
}

test "another pool's flipped strands are foreign, and a read that's half flipped is unreadable" {
  message = random_message(1)
  strand = dna().encode_pool(message, 7, 5)[3]
  var rng = random.new(0)
  var reader =
    reader_of([strand.reversed(), flip(strand).reversed(), concat(["X", flip(strand)[1..]])])
  for other in dna().encode_pool(message, 8, 5) {
    reader.add(model.stutter(flip(other), 3, 1, edit rng))
  }

  expect reader.recover() fails :nothing_found
  expect reader.counts == ReadCounts { foreign: 44, unreadable: 3 }
}

test "a flipped strand of another message is mixed" {
  ours = dna().encode_pool(random_message(1), 7, 5)
  other = dna().encode_pool(random_message(2), 7, 5)
  expect reader_of(ours + [flip(other[10])]).recover() fails :mixed
}

test "a letter may be its own partner" {
  code = Code.new("01", 2, 200)
  message = random_message(1)
  strands = code.encode_pool(message, 7, 5)
  expect strands.size == 174

  var reader = PoolReader.new(code, 7, "01"), swapping = PoolReader.new(code, 7, "10")
  for strand in strands[5..] {
    reader.add(strand.reversed())
    swapping.add(strand.reversed())
  }

  expect reader.recover() == Recovered { message, missing: [0, 1, 2, 3, 4] }
  expect reader.counts == ReadCounts { good: 169, flipped: 169 }
  expect swapping.counts == ReadCounts { unreadable: 169 }
}

test "partners have to be the letters once each, paired both ways" {
  for partners in ["ACGT", "CATG"] {
    expect PoolReader.new(dna(), 7, partners).counts == ReadCounts {}
  }

  for partners in ["TGC", "TGCAA", "TGCX", "TTCA", "", "CGTA"] {
    expect PoolReader.new(dna(), 7, partners) fails BadPool.bad_partners
  }

  expect failure_text(() => PoolReader.new(dna(), 7, "CGTA"))
    == "the partners need to be the alphabet's letters once each, paired both ways"
}

test "the other refusals come ahead of bad partners" {
  expect PoolReader.new(dna(), 65_536, "TGC") fails :bad_pool_number(65_536)
  expect PoolReader.new(Code.new("ACGT", 3, 64), 7, "TGC") fails :blocks_too_small(15)
}

// A read is a strand from both sides only by chance, unless the partners are made to fit it. These
// are strands of 16 letters out of 256, which were searched for so that such partners exist.
const ours_needing_770 = "30d3ce1e666564636261050403020107"
const ours_needing_2826 = "30d3521d8028086968670d0c0b0a0107"
const foreign_strand = "6c05910eed01006968670d0c0b0a0908"

// Reads `side` for pool 263, with partners that make `other_side` its flip.
fn read_two_faced(side: Str, other_side: Str) -> PoolReader {
  received = codec.from_hex(side) else panic("bad hex")
  flipped = codec.from_hex(other_side) else panic("bad hex")
  alphabet = List.filled_by(256, i => u8(i))
  var partners = copy alphabet
  for at, letter in received.reversed() {
    partners[letter] = flipped[at]
    partners[flipped[at]] = letter
  }

  expect model.flip(received, alphabet, partners) == flipped
  var reader = PoolReader.new(Code.new(alphabet, 16, 16), 263, partners)
  reader.add(received)
  reader
}

test "a read that's good from both sides is taken as it stands" {
  reader = read_two_faced(ours_needing_770, ours_needing_2826)
  expect reader.counts == ReadCounts { good: 1 }
  expect reader.recover() fails :too_few(769)

  turned = read_two_faced(ours_needing_2826, ours_needing_770)
  expect turned.counts == ReadCounts { good: 1 }
  expect turned.recover() fails :too_few(2825)
}

test "good from either side comes ahead of foreign" {
  expect read_two_faced(ours_needing_770, foreign_strand).counts == ReadCounts { good: 1 }

  turned = read_two_faced(foreign_strand, ours_needing_770)
  expect turned.counts == ReadCounts { good: 1, flipped: 1 }
  expect turned.recover() fails :too_few(769)

  // The foreign side is a strand, and not just unreadable.
  expect read_two_faced(foreign_strand, foreign_strand).counts == ReadCounts { foreign: 1 }
}

test "a flipped read in pieces may have a million repeats, and whole reads in between" {
  strands = dna().encode_pool("", 7, 2).map(flip)
  var reader = reader_of([])
  for piece in strands[1].chunks(7) { reader.push(piece) }
  reader.add(strands[2])
  for _ in 0..1_000_000 { reader.push(strands[1][147..]) }
  reader.finish()
  expect reader.counts == ReadCounts { good: 2, flipped: 2, repeats: 1_000_000 }
  expect reader.recover() == Recovered { message: [], missing: [0] }
}

fn answer(reader: PoolReader) -> Text {
  "{reader.recover()}" catch reason { "{reason}" }
}

test "flipping any reads changes no answer, and no count but that of flipped reads" (
  message: List<u8>,
  pool: u16,
  seed: u64,
) {
  var rng = random.new(seed), bytes = List.filled_by(256, i => u8(i))
  rng.shuffle(edit bytes)
  alphabet = bytes[..[2, 4, 256, rng.between(3, 255)][rng.below(4)]]
  partners = model.random_partners(alphabet, edit rng)
  length = rng.between(if alphabet.size == 2 { 2 } else { 1 }, 9)
  code = Code.new(alphabet, length, rng.between(if alphabet.size > 100 { 20 } else { 190 }, 250))

  // Each read says whether it's good. Some strands are lost, and some runs have a rival message.
  var reads = List<(List<u8>, Bool)>()
  for strand in code.encode_pool(message, pool, rng.below(10)) {
    for _ in 0..rng.below(4) { reads.push((strand, true)) }
    at = rng.below(strand.size)
    reads.push((concat([strand[..at], [strand[at] ^ 1], strand[at + 1..]]), false))
    reads.push((concat([strand[..at], strand[at + 1..]]), false))
  }

  if rng.chance(0.2) { reads.push((code.encode_pool("rival", pool, 0)[0], true)) }
  for strand in code.encode_pool(message, pool ^ u16(1 << rng.below(16)), 2) {
    reads.push((strand, false))
    reads.push((rng.bytes(rng.between(length, 300)), false))
    reads.push((code.encode_block(rng.bytes(code.data_size)), false))
  }

  rng.shuffle(edit reads)
  var one_sided = PoolReader.new(code, pool), reader = PoolReader.new(code, pool, partners)
  var flipped = 0
  for (letters, is_good) in reads {
    var received = model.stutter(letters, length, rng.below(5), edit rng)
    one_sided.add(received)
    if rng.chance(0.5) {
      received = model.flip(received, alphabet, partners)
      if is_good { flipped += 1 }
    }

    expect reader.inspect(received) == one_sided.inspect(letters)
    expect (reader.inspect(received) is :good(_, _)) == is_good
    if rng.chance(0.5) {
      reader.add(received)
    } else {
      for piece in received.chunks(rng.between(1, 100)) { reader.push(piece) }
      reader.finish()
    }

    expect reader.counts == ReadCounts { ..one_sided.counts, flipped }
  }

  expect answer(reader) == answer(one_sided)
  expect reader.disputed() == one_sided.disputed()
  expect one_sided.counts.flipped == 0
}
