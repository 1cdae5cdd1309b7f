// Measures the peak memory of each way of decoding, on a block with 30 million repeats.

import stutter { Code, Decoded, Decoder }
import ./peak { peak_memory }

const repeats_at_each_place = 2_000_000

// One bit for each repeat would be nearly four times this.
const allowance = 1_000_000

fn main() {
  code = Code.new("ACGT", 3, 20)
  stored = code.encode("abc")[0]
  number = code.decode_number(stored).number
  blocks = [with_repeats(stored, code.repeat_length)]
  repeats = (blocks[0].size - stored.size) / code.repeat_length
  block_data = Decoded { data: ['a', 'b', 'c', 0x80], repeats }

  check("decode_block", () => code.decode_block(blocks[0]) == block_data)
  check("decode_number", () => code.decode_number(blocks[0]).number == number)
  check("decode", () => code.decode(blocks) == Decoded { data: copy "abc".bytes, repeats })
  check("a Decoder", () => {
    var decoder = Decoder.new(code)
    for piece in blocks[0].chunks(5) { decoder.push(piece) }
    decoder.finish() == block_data
  })

  // Nor does a block that's far too long take memory before it's rejected.
  other = Code.new("ACGT", 2, 20)
  check("a rejection", () => {
    _ = other.decode_block(blocks[0]) catch reason { return reason is :too_long }
    false
  })

  // The checks above mean nothing unless a real rise in the peak would have shown.
  before = peak_memory()
  written = blocks[0][..10 * allowance].reversed()
  if peak_memory() - before < allowance or not written.has('A') { panic("the peak isn't measured") }
}

// This takes all of its room at once, since a list that grew would leave a peak to hide under.
fn with_repeats(block: [u8], length: Size) -> List<u8> {
  var received = List<u8>()
  received.reserve(block.size + 15 * repeats_at_each_place * length)
  for at, letter in block {
    received.push(letter)
    if at < block.size - 15 { continue }
    for _ in 0..repeats_at_each_place { received.extend(block[at + 1 - length..=at]) }
  }

  received
}

fn check<E>(name: Str, is_right: fn() -> Bool fails E) fails E {
  before = peak_memory()
  if not is_right() { panic("{name} gave the wrong answer") }
  growth = peak_memory() - before
  if growth > allowance { panic("{name} took {growth} more bytes") }
}
