import random
import ./helpers { failure_text, flip, random_alphabet }
import ./model

fn nat(number: Size) -> Nat { Nat.from_u64(u64(number)) }

test "the numbering, worked by hand" {
  code = Code.new("ab", 2, 4)
  blocks = "aabb aaba aaab abba abbb abaa baab baaa babb bbaa bbab bbba".words().list()
  expect code.block_count() == nat(blocks.size)
  for number, block in blocks { expect code.encode_number(nat(number)) == block.bytes }
  expect code.encode_number(nat(blocks.size)) fails :number_too_large
  expect code.decode_number("aababababa") == DecodedNumber { number: nat(1), repeats: 3 }
}

test "a code's settings are checked" {
  expect Code.new(each("", "A", "ACGA"), 3, 10) fails :bad_alphabet
  size = each(-1, 0, (1 << 22) + 1)
  expect Code.new("ACGT", 1, size) fails BadCode.bad_block_size(size)
  length = each(-1, 0, 11)
  expect Code.new("ACGT", length, 10) fails BadCode.bad_repeat_length(length)
}

test "a code that would take over 100 GB is refused" {
  expect Code.new("ACGT", 3, each(1_000_000, 1 << 22)) fails :too_large(_, 0x4000_0000)
}

test "a code is made if it's given the memory that it asks for" {
  expect Code.new("ACGT", 3, 1000, max_memory: 630_999) fails :too_large(631_000, 630_999)
  expect Code.new("ACGT", 3, 1000, max_memory: 631_000).block_size == 1000
}

test "the blocks are exactly the strings with no doubled stretch" {
  (alphabet, longest) = each(("01", 9), ("zyx", 6), ("ACGT", 5))
  for size in 1..=longest {
    for repeat_length in 1..=size {
      code = Code.new(alphabet, repeat_length, size)
      strings = model.all_strings(alphabet, size)
      wanted = strings.filter(letters => model.find_doubled(letters, repeat_length) is none)
      expect code.block_count() == nat(wanted.size)

      blocks = List.filled_by(wanted.size, number => code.encode_number(nat(number)))
      expect blocks.sorted() == wanted.sorted()
    }
  }
}

test "every short string is decoded or rejected as its root says" {
  repeat_length = each(1..=3)
  code = Code.new("abc", repeat_length, 4)
  for size in 0..=7 {
    for received in model.all_strings("abc", size) {
      (root, repeats) = model.reduce(received, repeat_length)
      if root.size < 4 {
        expect code.decode_number(received) fails Rejected.too_short(root.size)
      } else if root.size > 4 {
        expect code.decode_number(received) fails :too_long
      } else {
        decoded = code.decode_number(received)
        expect code.encode_number(decoded.number) == root and decoded.repeats == repeats
      }
    }
  }
}

test "a byte outside the alphabet is rejected" {
  code = Code.new("ACGT", 2, 5)
  expect code.decode_number(each("NACGT", "ACGTN", "ACNGNGT")) fails :unknown_letter('N')
}

test "lowercase letters and line endings aren't accepted, and a wrong length is reported first" {
  code = Code.new("ACGT", 3, 20)
  block = "AAACGAGAAGCCTGGTCTAA"
  expect code.encode_block("data") == block.bytes
  expect code.decode_block(block.lower_ascii()) fails :unknown_letter(97)
  expect code.decode_block(block.lower_ascii()[..19]) fails :too_short(19)
  expect code.decode_block("{block}\n") fails :too_long
}

test "a block holds as many whole bytes as the count allows" {
  // With no room for a repeat, every string is a block.
  expect Code.new("ACGT", 8, 8).data_size == 2
  expect Code.new("ACGT", 4, 8).data_size == 1
  expect Code.new("ACGT", 3, 150).data_size == 37
  expect Code.new("01", 1, 1000).data_size == 0
}

test "a block's data is its number, lowest byte first" {
  code = Code.new("ACGT", 2, 10)
  expect code.encode_block([1, 2]) == code.encode_number(nat(0x0201))
  expect code.decode_block(code.encode_number(nat(0xffff)))
    == Decoded { data: [255, 255], repeats: 0 }
  expect code.decode_block(code.encode_number(nat(0x10000))) fails :unused_block
  expect code.encode_block([1]) fails :wrong_data_size(1, 2)
  expect code.encode_block([1, 2, 3]) fails :wrong_data_size(3, 2)
}

fn any_code(edit rng: random.Rng) -> Code {
  alphabet = random_alphabet(edit rng)
  size = rng.between(1, 250)
  Code.new(alphabet, rng.between(1, min(size, [3, 8, 250][rng.below(3)])), size)
}

test "data survives repeats, and they're counted" (seed: u64, times: u8) {
  var rng = random.new(seed)
  code = any_code(edit rng)
  size = code.data_size
  for data in [rng.bytes(size), List.filled(size, u8(0)), List.filled(size, u8(255))] {
    block = code.encode_block(data)
    expect block.size == code.block_size
    expect model.find_doubled(block, code.repeat_length) is none

    received = model.stutter(block, code.repeat_length, times, edit rng)
    expect code.decode_block(received) == Decoded { data, repeats: times }
  }
}

test "a lost or added letter is rejected, with or without repeats" (seed: u64, times: u8) {
  var rng = random.new(seed)

  // With a repeat length of 1, an added letter could be a repeat.
  code = Code.new("ACGT", rng.between(2, 6), 60)
  received =
    model.stutter(code.encode_block(rng.bytes(code.data_size)), code.repeat_length, times, edit rng)
  at = rng.below(received.size)
  lost = concat([received[..at], received[at + 1..]])
  added = concat([received[..at], "G", received[at..]])
  for damaged in [lost, added] {
    expect code.decode_block(damaged) fails :too_short(_) | :too_long
  }
}

test "a Decoder takes a block in pieces, and starts afresh after each" {
  code = Code.new("ACGT", 3, 20)
  var rng = random.new(1), decoder = Decoder.new(code)
  received = model.stutter(code.encode_block("data"), 3, 40, edit rng)
  for piece_size in [1, 2, 7, 64, 1000] {
    for piece in received.chunks(piece_size) { decoder.push(piece) }
    expect decoder.finish() == Decoded { data: copy "data".bytes, repeats: 40 }
    expect decoder.finish() fails :too_short(0)

    decoder.push("ACGT".repeat(100))
    expect decoder.finish() fails :too_long
  }
}

test "a million repeats are undone" {
  code = Code.new("ACGT", 3, 20)
  block = code.encode_block("data")
  thousand = block[7..10].repeat(1000)
  var decoder = Decoder.new(code)
  decoder.push(block[..10])
  for _ in 0..1000 { decoder.push(thousand) }
  decoder.push(block[10..])
  expect decoder.finish() == Decoded { data: copy "data".bytes, repeats: 1_000_000 }
}

test "a message survives repeats in each of its blocks" (message: List<u8>, seed: u64) {
  var rng = random.new(seed)
  code = Code.new("ACGT", rng.between(1, 5), rng.between(6, 40))
  var blocks = code.encode(message), repeats = 0
  expect blocks.size == message.size / code.data_size + 1
  for edit block in blocks {
    times = rng.below(6)
    block = model.stutter(block, code.repeat_length, times, edit rng)
    repeats += times
  }

  expect code.decode(blocks) == Decoded { data: message, repeats }
}

test "a message that looks like padding keeps its size" {
  code = Code.new("ACGT", 3, each(5, 13))
  for size in 0..=7 {
    for message in model.all_strings([0x00, 0x80], size) {
      expect code.decode(code.encode(message)).data == message
    }
  }
}

test "a message's first bad block is named" {
  code = Code.new("ACGT", 3, 20)
  var blocks = code.encode("a few blocks long")
  blocks[3].push('A')
  blocks[2].truncate(19)
  expect code.decode(blocks) fails :bad_block(2, :too_short(19))
}

test "a message has to end with its marker" {
  code = Code.new("ACGT", 3, 20)
  blocks = code.encode("a few blocks long")
  expect code.decode(blocks[..each(0..blocks.size)]) fails :no_end_marker

  // The marker is always in the last block.
  zeros = code.encode_block([0, 0, 0, 0])
  expect code.decode([zeros]) fails :no_end_marker
  expect code.decode(blocks + [zeros]) fails :no_end_marker
}

test "a code that holds no byte can't encode a message" {
  code = Code.new("ACGT", 3, 3)
  expect code.encode(each("", "a")) fails :no_room
  expect code.decode([code.encode_block([])]) fails :no_end_marker
}

test "failures explain themselves" {
  expect "{BadCode.bad_block_size(0)}" == "the block size 0 isn't from 1 to 4194304"
  expect "{DoesNotFit.wrong_data_size(3, 2)}" == "a block's data size is 2, and not 3"
  message = BadMessage.bad_block(2, :too_short(1))
  expect "{message}" == "block 2 was rejected: it reduces to 1 letter, which is too few"
}

test "each refusal says what was wrong with the call" {
  expect failure_text(() => Code.new(each("A", "ACGA"), 3, 10))
    == "an alphabet needs at least two letters, all different"
  expect failure_text(() => Code.new("ACGT", 11, 10))
    == "the repeat length 11 isn't from 1 to the block size"
  expect failure_text(() => Code.new("ACGT", 3, 1000, max_memory: 5))
    == "making this code may take 631000 bytes, and max_memory is 5"

  tiny = Code.new("ACGT", 3, 3)
  expect failure_text(() => tiny.encode_number(nat(64)))
    == "the number isn't less than the count of blocks"
  expect failure_text(() => tiny.encode("a")) == "this code's blocks are too small to hold a byte"
}

test "each rejection says what was wrong with the block" {
  (received, text) = each(
    ("ACAC", "it reduces to 2 letters, which is too few"),
    ("ACGTAC", "it reduces to too many letters"),
    ("ACGTN", "it has the byte 78, which isn't in the alphabet"),
    ("TTTGG", "it reduces to a block that no data is encoded as"),
  )
  expect failure_text(() => Code.new("ACGT", 2, 5).decode_block(received)) == text
}

test "blocks that don't end a message are told so, whether any are missing, extra or out of order" {
  code = Code.new("ACGT", 3, 20)
  blocks = code.encode("3 blocks!")
  for size in 0..=4 {
    for order in model.all_strings([0, 1, 2], size) {
      if order.last() == 2 { continue }
      given = order.map(index => blocks[index])
      expect failure_text(() => code.decode(given))
        == "these blocks don't finish with a message's end"
    }
  }
}

// A plain block has no checksum, so none of the rest can be told from good input. README.md warns
// of each.
test "stutters of other lengths can pass for one repeat, and give wrong data" {
  code = Code.new("ACGT", 3, 25)
  expect code.encode("Hello") == [copy "AGGGTAGGACTGCGAACAGGGGCGC".bytes]
  expect code.decode([copy "AGGGTTAGGACTGCGAACAGGGGGGCGC".bytes])
    == Decoded { data: [0x0a, 0x8c, 0x14, 0xd6, 0x20], repeats: 1 }
}

test "a plain block that's read from its other side can give wrong data" {
  code = Code.new("ACGT", 3, 25)
  blocks = code.encode("Sample 7")
  expect blocks == [copy "AGACAAACTAGCCATCAAGACGATG".bytes, copy "AAACCCGGGTTTAGAAGCTCCTAGT".bytes]
  flipped = flip(blocks[0])
  expect flipped == "CATCGTCTTGATGGCTAGTTTGTCT".bytes
  expect code.decode([flipped, blocks[1]])
    == Decoded { data: [0xc6, 0xef, 0xac, 0x8d, 0x53, 0xf8, 0x20, 0x37], repeats: 0 }
}

test "an alphabet in another order gives wrong data" {
  expect Code.new("ACTG", 3, 20).decode_block("AAACGAGAAGCCTGGTCTAA")
    == Decoded { data: [0xe9, 0x4e, 0x7a, 0x9a], repeats: 0 }
}

test "a lost last block goes unnoticed if the one before it ends like a message" {
  code = Code.new("ACGT", 3, 20)
  blocks = code.encode([1, 2, 3, 0x80, 5])
  expect blocks == [copy "AAACTGTGTGCTCATTGAGT".bytes, copy "AAACCCGGGTTTGAGTGAAT".bytes]
  expect code.decode(blocks[..1]) == Decoded { data: [1, 2, 3], repeats: 0 }
}
