// Times the package on random data, for several codes and kinds of damage.

import random
import stutter { Code, Decoder, PoolReader }
import /test/dna { flip }

fn main() {
  Console.print("Millions of letters a second. Damaged blocks have a repeat for every ten letters.")
  Console.print(row(["letters", "repeat", "block", "setup", "encode", "decode", "damaged"]))
  for (radix, repeat_length, block_size) in [
    (4, 1, 150),
    (4, 3, 150),
    (4, 3, 1000),
    (4, 3, 10_000),
    (2, 8, 256),
    (256, 2, 256),
  ] {
    time_messages(radix, repeat_length, block_size)
  }

  time_endless_repeats()
  time_a_pool()
}

fn time_messages(radix: Size, repeat_length: Size, block_size: Size) {
  var rng = random.new(1)
  start = Clock.monotonic()
  code = Code.new(List.filled_by(radix, i => u8(i)), repeat_length, block_size)
  setup = Clock.monotonic() - start

  message = rng.bytes(4_000_000 / block_size * code.data_size)
  blocks = code.encode(message)
  damaged = blocks.map(block => with_repeats(block, repeat_length, edit rng))
  encode = speed(blocks, () => code.encode(message) == blocks)
  decode = speed(blocks, () => code.decode(blocks).data == message)
  repair = speed(damaged, () => code.decode(damaged).data == message)
  Console.print(row([
    "{radix}",
    "{repeat_length}",
    "{block_size}",
    "{setup.micros()}us",
    encode,
    decode,
    repair,
  ]))
}

fn with_repeats(block: [u8], repeat_length: Size, edit rng: random.Rng) -> List<u8> {
  var damaged = List<u8>()
  for at, letter in block {
    damaged.push(letter)
    end = at + 1
    if end >= repeat_length and rng.chance(0.1) { damaged.extend(block[end - repeat_length..end]) }
  }

  damaged
}

// Returns the best speed of several runs, each of which says whether its answer was right.
fn speed<E>(blocks: [List<u8>], run: fn() -> Bool fails E) -> Text fails E {
  var best = 1h
  for _ in 0..9 {
    start = Clock.monotonic()
    if not run() { panic("wrong answer") }
    best = min(best, Clock.monotonic() - start)
  }

  (F64(blocks.sum(block => block.size)) / best.float_seconds() / 1e6).to_fixed(0)
}

fn time_endless_repeats() {
  code = Code.new("ACGT", 3, 20)
  block = code.encode_block("data")
  repeats = block[7..10].repeat(10_000)
  var decoder = Decoder.new(code)
  start = Clock.monotonic()
  decoder.push(block[..10])
  for _ in 0..500_000 { decoder.push(repeats) }
  decoder.push(block[10..])
  decoded = decoder.finish()
  elapsed = Clock.monotonic() - start
  if decoded.data != "data".bytes { panic("wrong answer") }
  Console.print("{decoded.repeats.with_commas()} repeats in one block took {elapsed.ms()}ms.")
}

fn time_a_pool() {
  code = Code.new("ACGT", 3, 150)
  var rng = random.new(1)
  message = rng.bytes(1_000_000)
  start = Clock.monotonic()
  strands = code.encode_pool(message, 7, 4000)
  storing = Clock.monotonic() - start
  reading = time_to_read(code, strands[4000..], message)
  Console.print("A megabyte's pool took {storing.ms()}ms to store, and {reading.ms()}ms to read.")

  // With more than N places, the others have to be worked out too, to see whether they're stray.
  with_more = time_to_read(code, strands[2000..], message)
  Console.print("With 2,000 strands to spare, it took {with_more.ms()}ms.")

  // Each of these is tried as it stands first, so it's the slowest kind of good read.
  flipped = time_to_read(code, strands[4000..].map(flip), message, partners: "TGCA")
  Console.print("With every read flipped, it took {flipped.ms()}ms.")
}

fn time_to_read(code: Code, reads: [List<u8>], message: [u8], partners: [u8]? = none) -> Duration {
  var reader = PoolReader.new(code, 7, partners)
  start = Clock.monotonic()
  for received in reads { reader.add(received) }
  if reader.recover().message != message { panic("wrong answer") }
  Clock.monotonic() - start
}

fn row(cells: [Text]) -> Text { cells.map(cell => cell.pad_start(9)).join("") }
