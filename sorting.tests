// Sorting out reads of several messages that have one pool number. Unless a test says otherwise,
// each is 1,000 random bytes, as pool 7 with 5 spares, so it has 44 strands and needs 39.

import random
import ./plain
import ./stutter { Code, PoolReader, ReadCounts, ReadKind }

fn dna() -> Code { Code.new("ACGT", 3, 150) }

fn random_message(seed: Int) -> List<u8> {
  var rng = random.new(seed)
  rng.bytes(1000)
}

fn our_message() -> List<u8> { random_message(1) }

fn our_strands() -> List<List<u8>> { dna().encode_pool(our_message(), 7, 5) }

test "asking about reads counts none of them, and doesn't disturb one that's in pieces" {
  ours = our_strands()
  has_partners = each(true, false)
  var reader = if has_partners {
    PoolReader.new(dna(), 7, "TGCA")
  } else {
    PoolReader.new(dna(), 7)
  }

  reader.push(ours[0][..75])

  var rng = random.new(0)
  flipped = plain.stutter(plain.flip(ours[3], "ACGT", "TGCA"), 3, 1, edit rng)
  expect reader.inspect(plain.stutter(ours[43], 3, 1, edit rng)) == :good(39, 43)
  expect reader.inspect(flipped) == if has_partners { ReadKind.good(39, 3) } else { :unreadable }
  expect reader.inspect(dna().encode_pool(our_message(), 8, 5)[3]) == :foreign
  expect reader.inspect([]) == :unreadable
  expect reader.inspect(ours[3][1..]) == :unreadable
  expect reader.counts == ReadCounts {}
  expect reader.recover() fails :nothing_found

  reader.push(ours[0][75..])
  reader.finish()
  expect reader.counts == ReadCounts { good: 1 }
}
