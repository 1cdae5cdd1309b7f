// Measures the peak memory of each way of decoding, on a block with 30 million repeats.

import stutter { Code, Decoded, Decoder }
import ./peak { Ballast, check_no_growth }

// One bit for each repeat would be nearly four times the growth that's allowed.
const repeats_at_each_place = 2_000_000

fn main() {
  code = Code.new("ACGT", 3, 20)
  stored = code.encode("abc")[0]
  number = code.decode_number(stored).number
  blocks = [with_repeats(stored, code.repeat_length)]
  repeats = (blocks[0].size - stored.size) / code.repeat_length
  block_data = Decoded { data: ['a', 'b', 'c', 0x80], repeats }

  var ballast = Ballast.new()
  check(edit ballast, "decode_block", () => code.decode_block(blocks[0]) == block_data)
  check(edit ballast, "decode_number", () => code.decode_number(blocks[0]).number == number)
  check(
    edit ballast,
    "decode",
    () => code.decode(blocks) == Decoded { data: copy "abc".bytes, repeats },
  )
  check(edit ballast, "a Decoder", () => {
    var decoder = Decoder.new(code)
    for piece in blocks[0].chunks(5) { decoder.push(piece) }
    decoder.finish() == block_data
  })

  // Nor does a block that's far too long take memory before it's rejected.
  other = Code.new("ACGT", 2, 20)
  check(edit ballast, "a rejection", () => {
    _ = other.decode_block(blocks[0]) catch reason { return reason is :too_long }
    false
  })
}

// This takes all of its room at once, since a list that grew would free memory to hide growth in.
fn with_repeats(block: [u8], length: Size) -> List<u8> {
  var received = List<u8>()
  received.reserve(block.size + 15 * repeats_at_each_place * length)
  for at, letter in block {
    received.push(letter)
    if at < block.size - 15 { continue }
    for _ in 0..repeats_at_each_place { received.extend(block[at + 1 - length..=at]) }
  }

  received
}

fn check<E>(edit ballast: Ballast, name: Str, is_right: fn() -> Bool fails E) fails E {
  check_no_growth(edit ballast, name, () => {
    if not is_right() { panic("{name} gave the wrong answer") }
  })
}
