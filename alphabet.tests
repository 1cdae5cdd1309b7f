import ./model

fn alphabet_of(letters: [u8]) -> Alphabet { Alphabet.of(letters) else panic("a bad alphabet") }

test "digits, worked by hand" {
  dna = alphabet_of("ACGT")

  // The values are 2 0 3 3 0 3, so the differences at a distance of 2 are 1 3 1 0.
  expect dna.to_digits("GATTAT", 2) == [2, 0, 0, 2, 0, 3]
  expect dna.to_letters([2, 0, 0, 2, 0, 3], 2) == "GATTAT".bytes
}

test "an alphabet needs two letters, all different" {
  expect Alphabet.of(each("", "A", "AA", "ACGA")) is none
  expect Alphabet.of(List.filled_by(257, i => u8.wrap(i))) is none
}

test "only the alphabet's own letters have digits" {
  radix = each(2, 4, 255, 256)
  letters = List.filled_by(radix, i => u8(255 - i))
  alphabet = alphabet_of(letters)
  for byte in 0..256 {
    block = [u8(255), u8(byte), u8(254)]
    is_letter = letters.has(u8(byte))
    expect (alphabet.to_digits(block, 1) is not none) == is_letter
    expect alphabet.first_unknown(block) == if is_letter { none } else { some(u8(byte)) }
  }
}

test "a block has a doubled stretch exactly when its digits have a full run" {
  distance = each(1..=3)
  alphabet = alphabet_of("xyz")
  for block in model.all_strings("xyz", 7) {
    digits = alphabet.to_digits(block, distance) else panic("all are letters")
    expect model.has_full_run(digits, 3, distance)
      == (model.find_doubled(block, distance) is not none)
    expect alphabet.to_letters(digits, distance) == block
  }
}
