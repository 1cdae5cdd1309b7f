// Reading one message's pool. flipping.tests has reads of the other side, and rivals.tests has
// several messages with one pool number.

import random
import ./helpers {
  dna, failure_text, flip, give_whole_or_in_pieces, needed, our_message, our_strands, places,
  random_alphabet, random_pool_code, reader_of, strand_count,
}
import ./model
import ./stutter { BadPool, Code, NoMessage, PoolReader, ReadCounts, ReadKind, Recovered }

test "a pool is read backward, with a copy of each strand that has repeats" {
  var rng = random.new(0), reader = reader_of([])
  message = our_message()
  for strand in reverse our_strands() {
    reader.add(strand)
    reader.add(model.stutter(strand, 3, 2, edit rng))
  }

  expect reader.recover() == Recovered { message, missing: [] }
  expect reader.counts == ReadCounts { good: 2 * strand_count, repeats: 2 * strand_count }
}

test "copies don't make up for a lost strand, but a spare does" {
  message = our_message()
  strands = our_strands()
  var reader = reader_of(List.filled(100, strands[2]))
  for place, strand in strands {
    if not [0, 1, 9, needed - 1, needed, needed + 4].has(place) { reader.add(strand) }
  }

  expect reader.recover() fails :too_few(1)
  reader.add(strands[needed + 4])
  expect reader.recover() == Recovered { message, missing: [0, 1, 9, needed - 1, needed] }
}

test "damaged and foreign reads are counted, and make no other difference" {
  message = our_message()
  strands = our_strands()
  var rng = random.new(0), reader = reader_of([[], strands[3][..149]])
  reader.add(concat(["X", strands[3][1..]]))
  for at, own in strands[3] {
    for letter in "ACGT".bytes {
      if letter != own {
        reader.add(concat([strands[3][..at], [letter], strands[3][at + 1..]]))
      }
    }
  }

  for strand in dna().encode_pool(message, 8, 5) {
    reader.add(model.stutter(strand, 3, 1, edit rng))
  }

  expect reader.recover() fails :nothing_found
  expect reader.counts == ReadCounts { foreign: strand_count, unreadable: 453 }
  for strand in strands[5..] { reader.add(strand) }
  expect reader.recover() == Recovered { message, missing: [0, 1, 2, 3, 4] }
}

test "the blocks of a plain message are unreadable" {
  blocks = dna().encode(our_message())
  expect reader_of(blocks).counts == ReadCounts { unreadable: blocks.size }
}

test "strands are unreadable in lowercase, with a line feed, or with the alphabet reordered" {
  strands = our_strands()
  reader = each(
    reader_of(strands.map(strand => strand.lower_ascii())),
    reader_of(strands.map(strand => concat([strand, "\n"]))),
    reader_of(strands, code: Code.new("ACTG", 3, 150)),
  )
  expect reader.counts == ReadCounts { unreadable: strand_count }
  expect reader.recover() fails :nothing_found
}

// The reads in the next two tests have the pool number 7, a share of zeros and a right check.
test "a read with an N of 0, or a place of 65,535, is unreadable" {
  received = each(
    "ATCACTTCCCGGCCTTAGTCGAGAAATGAGGGGTGATGTTACGATTAGCTGGCTATACCAAACCC",
    "GAACACCTTTACTCCTGGTTTATCCCAGCCTGTCACGTCAGGAGCTCGCGGCATAAGCGTAAAGT",
  )
  var reader = PoolReader.new(Code.new("ACGT", 3, 65), 7)
  expect reader.inspect(received) == :unreadable
  reader.add(received)
  expect reader.counts == ReadCounts { unreadable: 1 }
}

test "a read with an N of 1 and a place of 65,534 is good, even if it holds no message" {
  received = "CTGGATTGGTTGGCCAGGAACATAAAAGGGTACGATATTGATCCGAGTGTCTTGACACGTTCAGT"
  var reader = PoolReader.new(Code.new("ACGT", 3, 65), 7)
  expect reader.inspect(received) == :good(1, 65_534)
  reader.add(received)
  expect reader.counts == ReadCounts { good: 1 }
  expect reader.recover() fails :failed_check
}

test "any one strand gives the empty message" {
  (place, missing) = each((0, [1, 2]), (1, [0, 2]), (2, [0, 1]))
  var reader = PoolReader.new(dna(), 0)
  reader.add(dna().encode_pool("", 0, 2)[place])
  expect reader.recover() == Recovered { message: [], missing: missing.list() }
}

test "a read in pieces may have a million repeats" {
  strand = dna().encode_pool("", 0, 2)[1]
  var reader = PoolReader.new(dna(), 0)
  for piece in strand.chunks(7) { reader.push(piece) }
  for _ in 0..1_000_000 { reader.push(strand[147..]) }
  reader.finish()
  expect reader.counts == ReadCounts { good: 1, repeats: 1_000_000 }
  expect reader.recover() == Recovered { message: [], missing: [0, 2] }
}

test "a read in pieces waits for its end, and a bad one doesn't spoil the next" {
  strands = dna().encode_pool("", 7, 2)
  var reader = reader_of([])
  reader.finish()
  reader.push("ACGT".repeat(100))
  reader.finish()
  reader.push(strands[0][..70])
  reader.add(strands[1])
  reader.push(strands[0][70..])
  expect reader.recover().missing == [0, 2]
  reader.finish()
  expect reader.recover().missing == [2]
  expect reader.counts == ReadCounts { good: 2, unreadable: 2 }
}

test "asking about reads counts none of them, and doesn't disturb one that's in pieces" {
  ours = our_strands()
  has_partners = each(true, false)
  var reader = if has_partners { reader_of([], "TGCA") } else { reader_of([]) }
  reader.push(ours[0][..75])

  var rng = random.new(0)
  flipped = model.stutter(flip(ours[3]), 3, 1, edit rng)
  last = model.stutter(ours[needed + 4], 3, 1, edit rng)
  expect reader.inspect(last) == :good(needed, needed + 4)
  expect reader.inspect(flipped)
    == if has_partners { ReadKind.good(needed, 3) } else { :unreadable }
  expect reader.inspect(dna().encode_pool(our_message(), 8, 5)[3]) == :foreign
  expect reader.inspect([]) == :unreadable
  expect reader.inspect(ours[3][1..]) == :unreadable
  expect reader.counts == ReadCounts {}
  expect reader.recover() fails :nothing_found

  reader.push(ours[0][75..])
  reader.finish()
  expect reader.counts == ReadCounts { good: 1 }
}

test "the last of 65,535 strands gives the empty message" {
  strands = dna().encode_pool("", 7, 65_534)
  expect strands.size == 65_535
  expect reader_of(strands[65_534..]).recover()
    == Recovered { message: [], missing: places(0, 65_534) }
}

test "a pool can have the smallest blocks, or another alphabet" {
  code = each(Code.new("ACGT", 3, 65), Code.new("01", 2, 200))
  message = our_message()
  reader = reader_of(code.encode_pool(message, 7, 5)[5..], code: code)
  expect reader.recover() == Recovered { message, missing: [0, 1, 2, 3, 4] }
}

test "a reader's settings are checked" {
  pool = each(-1, 65_536)
  expect PoolReader.new(dna(), pool) fails BadPool.bad_pool_number(pool)
  expect PoolReader.new(Code.new("ACGT", 3, 64), 7) fails :blocks_too_small(15)
}

test "each answer without a message explains itself" {
  strands = our_strands()
  expect failure_text(() => reader_of([]).recover()) == "no strand of this pool was found"
  expect failure_text(() => reader_of(strands[6..]).recover()) == "the message needs 1 more strand"
  expect "{NoMessage.too_few(2)}" == "the message needs 2 more strands"
  expect "{NoMessage.mixed}" == "the strands with this pool number aren't all of one message"
  expect "{NoMessage.failed_check}"
    == "the strands with this pool number aren't all of one message, but more reads may help"
}

test "any N strands give the message, with any code, repeats and company" (
  message: List<u8>,
  pool: u16,
  seed: u64,
) {
  var rng = random.new(seed)
  code = random_pool_code(random_alphabet(edit rng), edit rng)
  length = code.repeat_length
  spares = rng.below(40)
  strands = code.encode_pool(message, pool, spares)
  var shuffled = places(0, strands.size)
  rng.shuffle(edit shuffled)

  var reads = List<List<u8>>(), counts = ReadCounts {}
  for place in shuffled[spares..] {
    for _ in 0..rng.between(1, 3) {
      times = rng.below(5)
      reads.push(model.stutter(strands[place], length, times, edit rng))
      counts.good += 1
      counts.repeats += times
    }
  }

  for strand in code.encode_pool(message, pool ^ u16(1 << rng.below(16)), 2) {
    reads.push(model.stutter(strand, length, rng.below(3), edit rng))
    reads.push(rng.bytes(rng.below(300)))
    reads.push(code.encode_block(rng.bytes(code.data_size)))
    counts.foreign += 1
    counts.unreadable += 2
  }

  rng.shuffle(edit reads)
  var reader = PoolReader.new(code, pool)
  for received in reads { give_whole_or_in_pieces(edit reader, received, edit rng) }

  expect reader.recover() == Recovered { message, missing: shuffled[..spares].sorted() }
  expect reader.counts == counts
}
