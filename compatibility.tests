// Blocks that have been stored have to stay readable, so nothing here may ever be updated to suit
// the code. These were worked out by a separate program, from NOTES.md and FORMAT.md.

import codec
import sha256
import ./stutter { Code, Decoded, PoolReader, Recovered }

fn expect_stored_as(code: Code, message: Str, stored: Str) {
  blocks = stored.words().map(block => copy block.bytes)
  expect code.encode(message) == blocks
  expect code.decode(blocks) == Decoded { data: copy message.bytes, repeats: 0 }
}

test "a message's blocks never change, wherever its end marker falls" {
  code = Code.new("ACGT", 3, 20)
  expect_stored_as(code, "", "AAACCCGGGTTTAAACTCGG")
  expect_stored_as(code, "data", "AAACGAGAAGCCTGGTCTAA AAACCCGGGTTTAAACTCGG")
  expect_stored_as(
    code,
    "Stutters!",
    "AAACTCAAAATTCTGATTGG AAACTCTTAAGGGATATTCG AAACCCGGGTTTGAGTGCTT",
  )
}

test "the blocks of other alphabets and repeat lengths never change" {
  expect_stored_as(Code.new("TGCA", 3, 20), "data", "TTTGCTCTTCGGACCAGATT TTTGGGCCCAAATTTGAGCC")
  expect_stored_as(Code.new("ACGT", 1, 12), "Hello", "ACTATGATACAT ACTCGCGTGTAC ACTGTACGCACA")
  expect_stored_as(
    Code.new("01", 4, 24),
    "Hello",
    """
      000011111001101101011011
      000011111010110110011111
      000011111100101111101101
      """,
  )
  expect_stored_as(
    Code.new("zyx", 2, 30),
    "Hello",
    """
      zzyxyyyzzyxzxyyzyxxxyzzyxzxyyz
      zzyyxxzzyyxxzzyyxxzzyyxxzxyyxx
      """,
  )
}

test "long blocks never change" {
  (radix, repeat_length, block_size, digest) = each(
    (2, 8, 256, "0b4ccd1926a52da0ed244456fb6eca52421ffb730daccaf7892b09becfe8235a"),
    (4, 3, 1000, "c179b00cc7b102639738ae396efb2c2123a4e3c8115da6b422c9e40155e3c852"),
    (255, 1, 100, "b014b6802cbbe03a685c4739c26e6f05206c6ef183336c46433d0ad27744a20d"),
    (256, 2, 256, "97a1ba73cf6f4c3baa1c4ed314afeb3d26c21138eeb593ad2671a563ac6a4bb3"),
  )
  code = Code.new(List.filled_by(radix, i => u8(i)), repeat_length, block_size)
  message = List.filled_by(1000, i => u8(i * i % 251))
  blocks = code.encode(message)
  expect codec.hex(sha256.sha256(blocks.flatten())) == digest
  expect code.decode(blocks).data == message
}

// This is the example in FORMAT.md.
const example_pool = """
  CTCACGTCTTGCTTACGAGTCCGACACACAGGACCGGAAATGTAGGTGGGAGACTGAAAGACCAT
  GAAACCTTACTTACTAGCGGTGCGAGAGTAACTAAAGAAACATAAATCGCTCGCCAATGGATGCC
  AAGTTCTCCGAATCGGCGCCCAATGTGAGGCTCATTTGGAATTTAGTTATATTAGTGAACATATG
  CCAGTCCCAAATAGTAACTCCCTTTGGATCACTCATAGAGAGGACCTAACCGAAGTGAATGACCC
  ACCTTACCACACCAAAGGACTGCATGGTAAAATCTTCCAATAGGCTCGTACTGGGATATCGATTG
  """

test "a pool's strands never change" {
  expect Code.new("ACGT", 3, 65).encode_pool("Hi!", 7, 2)
    == example_pool.words().map(strand => copy strand.bytes)
}

test "a stored pool stays readable" {
  var reader = PoolReader.new(Code.new("ACGT", 3, 65), 7)
  for strand in example_pool.words().list()[2..] { reader.add(strand) }
  expect reader.recover() == Recovered { message: copy "Hi!".bytes, missing: [0, 1] }
}

test "larger pools never change, and nor do those of other codes" {
  ((radix, repeat_length, block_size), (size, pool, spares), digest) = each(
    ((4, 3, 150), (1000, 7, 5), "ef12f30cfef82cb72d561196885084e5"),
    ((4, 3, 65), (1, 0, 65_533), "0feb5e960a0066c502a619e93b133380"),
    ((2, 2, 200), (1000, 65_535, 40), "476431f7181383b9d234b6508e3f7e7f"),
    ((3, 1, 300), (49, 258, 0), "3e4b5c0a8c6277422672c0e0448e8197"),
    ((256, 2, 256), (1000, 4660, 300), "294ab1d0d823dea304aa1807f6e08c45"),
  )
  code = Code.new(List.filled_by(radix, i => u8(i)), repeat_length, block_size)
  strands = code.encode_pool(List.filled_by(size, i => u8(i * i % 251)), pool, spares)
  expect codec.hex(sha256.sha256(strands.flatten())[..16]) == digest
}
