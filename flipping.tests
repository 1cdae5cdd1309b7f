// Reading a pool from either side. Unless a test says otherwise, it's 1,000 random bytes, as pool 7
// with 5 spares, so it has 44 strands and needs 39.

import random
import ./helpers { failure_text }
import ./plain
import ./stutter { BadPool, Code, PoolReader, ReadCounts, Recovered }

fn dna() -> Code { Code.new("ACGT", 3, 150) }

fn flip(received: [u8]) -> List<u8> { plain.flip(received, "ACGT", "TGCA") }

fn random_message(seed: Int) -> List<u8> {
  var rng = random.new(seed)
  rng.bytes(1000)
}

fn reader_of(reads: [List<u8>]) -> PoolReader {
  var reader = PoolReader.new(dna(), 7, partners: "TGCA")
  for received in reads { reader.add(received) }
  reader
}

test "flipped reads are good with partners, and unreadable without" {
  code = Code.new("ACGT", 3, 65)
  strands = code.encode_pool("Hi!", 7, 2)
  first = "ATGGTCTTTCAGTCTCCCACCTACATTTCCGGTCCTGTGTGTCGGACTCGTAAGCAAGACGTGAG"
  expect flip(strands[0]) == first.bytes

  var reader = PoolReader.new(code, 7, "TGCA"), one_sided = PoolReader.new(code, 7)
  for received in [copy first.bytes, flip(strands[3]), strands[4]] {
    reader.add(received)
    one_sided.add(received)
  }

  expect reader.recover() == Recovered { message: copy "Hi!".bytes, missing: [1, 2] }
  expect reader.counts == ReadCounts { good: 3, flipped: 2 }
  expect one_sided.recover() fails :too_few(2)
  expect one_sided.counts == ReadCounts { good: 1, unreadable: 2 }
}

test "repeats are counted on both sides" {
  var rng = random.new(0), reader = reader_of([])
  message = random_message(1)
  for strand in dna().encode_pool(message, 7, 5) {
    reader.add(plain.stutter(strand, 3, 1, edit rng))
    reader.add(plain.stutter(flip(strand), 3, 2, edit rng))
  }

  expect reader.recover() == Recovered { message, missing: [] }
  expect reader.counts == ReadCounts { good: 88, flipped: 44, repeats: 132 }
}

test "a strand's two sides are one place, and a flipped read may come in pieces" {
  message = random_message(1)
  strands = dna().encode_pool(message, 7, 5)
  var reader = reader_of(strands[..38] + strands[..38].map(flip))
  expect reader.recover() fails :too_few(1)
  for piece in flip(strands[43]).chunks(50) { reader.push(piece) }
  reader.finish()
  expect reader.recover() == Recovered { message, missing: [38, 39, 40, 41, 42] }
  expect reader.counts == ReadCounts { good: 77, flipped: 39 }
}

test "another pool's flipped strands are foreign, and a read that's half flipped is unreadable" {
  message = random_message(1)
  strand = dna().encode_pool(message, 7, 5)[3]
  var rng = random.new(0)
  var reader =
    reader_of([strand.reversed(), flip(strand).reversed(), concat(["X", flip(strand)[1..]])])
  for other in dna().encode_pool(message, 8, 5) {
    reader.add(plain.stutter(flip(other), 3, 1, edit rng))
  }

  expect reader.recover() fails :nothing_found
  expect reader.counts == ReadCounts { foreign: 44, unreadable: 3 }
}

test "a flipped strand of another message is mixed" {
  ours = dna().encode_pool(random_message(1), 7, 5)
  other = dna().encode_pool(random_message(2), 7, 5)
  expect reader_of(ours + [flip(other[10])]).recover() fails :mixed
}

test "a letter may be its own partner" {
  code = Code.new("01", 2, 200)
  message = random_message(1)
  strands = code.encode_pool(message, 7, 5)
  expect strands.size == 174

  var reader = PoolReader.new(code, 7, "01"), swapping = PoolReader.new(code, 7, "10")
  for strand in strands[5..] {
    reader.add(strand.reversed())
    swapping.add(strand.reversed())
  }

  expect reader.recover() == Recovered { message, missing: [0, 1, 2, 3, 4] }
  expect reader.counts == ReadCounts { good: 169, flipped: 169 }
  expect swapping.counts == ReadCounts { unreadable: 169 }
}

test "partners have to be the letters once each, paired both ways" {
  for partners in ["ACGT", "CATG"] {
    expect PoolReader.new(dna(), 7, partners).counts == ReadCounts {}
  }

  for partners in ["TGC", "TGCAA", "TGCX", "TTCA", "", "CGTA"] {
    expect PoolReader.new(dna(), 7, partners) fails BadPool.bad_partners
  }

  expect failure_text(() => PoolReader.new(dna(), 7, "CGTA"))
    == "the partners need to be the alphabet's letters once each, paired both ways"
}

test "the other refusals come ahead of bad partners" {
  expect PoolReader.new(dna(), 65_536, "TGC") fails :bad_pool_number(65_536)
  expect PoolReader.new(Code.new("ACGT", 3, 64), 7, "TGC") fails :blocks_too_small(15)
}
