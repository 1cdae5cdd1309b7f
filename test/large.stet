// Tries sizes that are too slow for the ordinary tests: long blocks, over 2^32 repeats, and many
// threads.

import parallel
import random
import stutter { Code, Decoder }

fn main() {
  for (radix, repeat_length, block_size) in [(4, 3, 10_000), (2, 100, 10_000), (256, 1, 3000)] {
    code = Code.new(List.filled_by(radix, i => u8(i)), repeat_length, block_size)
    var rng = random.new(1)
    size = code.data_size
    for data in [rng.bytes(size), List.filled(size, u8(0)), List.filled(size, u8(255))] {
      check_recovery(code, data, 3)
    }
  }

  check_recovery(Code.new("ACGT", 1, 25), "bytes", 430_000)

  // Each thread's Decoder has a copy of the Code, and they all share its table.
  shared_code = Code.new("ACGT", 3, 150)
  parallel.each_index(20_000, seed => {
    var rng = random.new(u64(seed))
    check_recovery(shared_code, rng.bytes(shared_code.data_size), 1)
  })
}

// Repeats the stretch in the middle of the block, in batches of 10,000.
fn check_recovery(code: Code, data: [u8], batches: Size) {
  block = code.encode_block(data)
  middle = block.size / 2
  batch = block[middle - code.repeat_length..middle].repeat(10_000)

  var decoder = Decoder.new(code)
  decoder.push(block[..middle])
  for _ in 0..batches { decoder.push(batch) }
  decoder.push(block[middle..])

  decoded = decoder.finish()
  if decoded.data != data { panic("the data changed") }
  if decoded.repeats != batches * 10_000 { panic("{decoded.repeats} repeats were counted") }
}
