// What several files of tests share.

import random
import ./model
import ./stutter { Code, PoolReader }

pub fn failure_text<T, E: Shown>(call: fn() -> T fails E) -> Text {
  _ = call() catch failure { return "{failure}" }
  panic("it didn't fail")
}

pub fn shuffled_bytes(edit rng: random.Rng) -> List<u8> {
  var bytes = List.filled_by(256, i => u8(i))
  rng.shuffle(edit bytes)
  bytes
}

pub fn random_alphabet(edit rng: random.Rng) -> List<u8> {
  bytes = shuffled_bytes(edit rng)
  bytes[..[2, 4, 256, rng.between(3, 255)][rng.below(4)]]
}

// Draws a code whose blocks are large enough for a pool.
pub fn random_pool_code(alphabet: [u8], edit rng: random.Rng) -> Code {
  repeat_length = rng.between(if alphabet.size == 2 { 2 } else { 1 }, 9)
  Code.new(alphabet, repeat_length, rng.between(if alphabet.size > 100 { 20 } else { 190 }, 250))
}

pub fn dna() -> Code { Code.new("ACGT", 3, 150) }

pub fn flip(received: [u8]) -> List<u8> { model.flip(received, "ACGT", "TGCA") }

// Most tests of pools use these two messages of 1,000 bytes, each stored as pool 7 with 5 spares.
pub fn our_message() -> List<u8> { random_message(1) }
pub fn our_strands() -> List<List<u8>> { dna().encode_pool(our_message(), 7, 5) }
pub fn other_strands() -> List<List<u8>> { dna().encode_pool(random_message(2), 7, 5) }

// Either pool's N, and its count of strands.
pub const needed = 39
pub const strand_count = needed + 5

fn random_message(seed: Int) -> List<u8> {
  var rng = random.new(seed)
  rng.bytes(1000)
}

// Lists the places in from..end.
pub fn places(from: Int, end: Int) -> List<Int> { List.filled_by(end - from, at => from + at) }

// Returns a reader that has been given these reads.
pub fn reader_of(
  reads: [List<u8>],
  partners: [u8]? = none,
  code: Code = dna(),
  pool: Int = 7,
) -> PoolReader {
  var reader = PoolReader.new(code, pool, partners)
  for received in reads { reader.add(received) }
  reader
}

pub fn give_in_pieces(edit reader: PoolReader, received: [u8], piece_size: Size) {
  for piece in received.chunks(piece_size) { reader.push(piece) }
  reader.finish()
}

pub fn give_whole_or_in_pieces(edit reader: PoolReader, received: [u8], edit rng: random.Rng) {
  if rng.chance(0.5) {
    reader.add(received)
  } else {
    give_in_pieces(edit reader, received, rng.between(1, 100))
  }
}
