import ./plain

fn nat(number: Size) -> Nat { Nat.from_u64(u64(number)) }

test "the numbering, worked by hand" {
  code = Code.new("ab", 2, 4)
  blocks = "aabb aaba aaab abba abbb abaa baab baaa babb bbaa bbab bbba".words().list()
  expect code.block_count() == nat(blocks.size)
  for number, block in blocks { expect code.encode_number(nat(number)) == block.bytes }
  expect code.encode_number(nat(blocks.size)) fails :number_too_large
  expect code.decode_number("aababababa") == DecodedNumber { number: nat(1), repeats: 3 }
}

test "a code's settings are checked" {
  expect Code.new(each("", "A", "ACGA"), 3, 10) fails :bad_alphabet
  size = each(-1, 0, (1 << 22) + 1)
  expect Code.new("ACGT", 1, size) fails BadCode.bad_block_size(size)
  length = each(-1, 0, 11)
  expect Code.new("ACGT", length, 10) fails BadCode.bad_repeat_length(length)
}

test "the blocks are exactly the strings with no doubled stretch" {
  (alphabet, longest) = each(("01", 9), ("zyx", 6), ("ACGT", 5))
  for size in 1..=longest {
    for repeat_length in 1..=size {
      code = Code.new(alphabet, repeat_length, size)
      strings = plain.all_strings(alphabet, size)
      wanted = strings.filter(letters => plain.find_doubled(letters, repeat_length) is none)
      expect code.block_count() == nat(wanted.size)

      blocks = List.filled_by(wanted.size, number => code.encode_number(nat(number)))
      expect blocks.sorted() == wanted.sorted()
    }
  }
}

test "every short string is decoded or rejected as its root says" {
  repeat_length = each(1..=3)
  code = Code.new("abc", repeat_length, 4)
  for size in 0..=7 {
    for received in plain.all_strings("abc", size) {
      (root, repeats) = plain.reduce(received, repeat_length)
      if root.size < 4 {
        expect code.decode_number(received) fails Rejected.too_short(root.size)
      } else if root.size > 4 {
        expect code.decode_number(received) fails :too_long
      } else {
        decoded = code.decode_number(received)
        expect code.encode_number(decoded.number) == root and decoded.repeats == repeats
      }
    }
  }
}

test "a byte outside the alphabet is rejected" {
  code = Code.new("ACGT", 2, 5)
  expect code.decode_number(each("NACGT", "ACGTN", "ACNGNGT")) fails :unknown_letter('N')
}
