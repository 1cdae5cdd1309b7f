// Stores a sentence in strands of DNA, copies them badly, and reads it back.

import random
import stutter { Code }

fn main() {
  code = Code.new("ACGT", repeat_length: 3, block_size: 33)
  var strands = code.encode("Codes that survive stutters")
  print_strands("Written, at {code.data_size} bytes a strand:", strands)

  var rng = random.new(7)
  for edit strand in strands {
    for _ in 0..rng.between(3, 12) { strand = with_a_repeat(strand, code.repeat_length, edit rng) }
  }

  print_strands("Read back:", strands)
  decoded = code.decode(strands)
  Console.print("Removed {decoded.repeats} repeats, and found: {decoded.data.utf8_lossy()}")

  // A lost letter isn't a repeat, so there's no telling what was meant.
  _ = strands[1].pop()
  _ = code.decode(strands) catch e {
    Console.print("With a letter lost, {e}")
    return
  }
}

fn with_a_repeat(strand: [u8], length: Size, edit rng: random.Rng) -> List<u8> {
  end = rng.between(length, strand.size)
  concat([strand[..end], strand[end - length..]])
}

fn print_strands(title: Str, strands: [List<u8>]) {
  Console.print(title)
  for strand in strands { Console.print("  {strand.utf8_lossy()}") }
}
