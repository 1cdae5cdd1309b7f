// Lemmas that join the parts of a Code.

part of stutter

proof fn a_block_has_valid_digits(code: Code, letters: [u8]) {
  require letters.size == code.block_size

  spec digits = code.alphabet.digits(letters, code.repeat_length)

  claim code.is_block(letters)
    == (code.alphabet.has_all(letters) and code.numbering.shape.is_valid(digits))

  if code.alphabet.has_all(letters) {
    alphabet.a_doubled_stretch_is_a_full_run(code.alphabet, letters, code.numbering.shape)
  }
}

proof fn whole_bytes_that_fit(count: Int, bits: Int) {
  require bits >= 1, big.power(2, bits - 1) <= count < big.power(2, bits)

  spec bytes = (bits - 1) / 8

  claim pow256(bytes) <= count < pow256(bytes + 1)

  big.pow256_is_power_of_two(bytes)
}

proof fn a_number_fits_its_bytes(code: Code, bytes: Int) {
  require bytes >= 0, pow256(bytes) <= code.count()

  claim bytes < code.numbering.number_size()

  numbering.the_count_fits_a_number(code.numbering)
  bytewise.above_is_a_quotient(code.count(), bytes)
  size = code.numbering.number_size()
  if size <= bytes { bytewise.less_is_above_more_bytes(code.count(), size, bytes) }
}

proof fn a_block_is_small(code: Code) {
  claim code.data_size <= layout.max_data_size

  a_number_fits_its_bytes(code, code.data_size)
}

// Each block has a number below the count, and no other block has that number.
pub proof fn each_block_has_its_own_number(code: Code, a: [u8], b: [u8]) {
  require code.is_block(a), code.is_block(b)

  claim 0 <= code.number(a) < code.count()
  claim (code.number(a) == code.number(b)) == (a == b)

  a_block_has_valid_digits(code, a)
  digits = code.alphabet.digits(a, code.repeat_length)
  counting.a_valid_string_spells_its_number(code.numbering.shape, digits)
  if code.number(a) == code.number(b) {
    counting.no_two_strings_share_a_number(
      code.numbering.shape,
      digits,
      code.alphabet.digits(b, code.repeat_length),
    )
    alphabet.no_two_blocks_share_their_digits(code.alphabet, a, b, code.repeat_length)
  }
}

proof fn one_more_block(code: Code, blocks: [List<u8>], at: Int, data: [u8]) {
  require 0 <= at < blocks.size, code.stores(code.root(blocks[at]), data)

  claim code.accepts(blocks[at])
  claim code.contents(blocks[..at + 1]) == code.contents(blocks[..at]) + data

  bytewise.bytes_come_back_from_their_number(data)
}

// Whether the blocks are those for the data, cut into pieces of data_size.
spec fn Code.stores_all(self, blocks: [List<u8>], data: [u8]) -> Bool {
  (every block in blocks { @is_block(block) })
    and @accepts_all(blocks)
    and @contents(blocks) == data
}

proof fn storing_one_more(code: Code, blocks: [List<u8>], earlier: [u8], block: [u8], data: [u8]) {
  require code.stores_all(blocks, earlier), code.stores(block, data)

  claim code.stores_all(blocks + [block], earlier + data)

  roots.a_block_is_its_own_root(block, code.repeat_length)
  one_more_block(code, blocks + [block], blocks.size, data)
}

// A flip can be undone, and has as many repeats as the read.
pub proof fn a_flip_loses_nothing(reader: PoolReader, received: [u8]) {
  spec flipped = reader.flipped(received)

  claim reader.flipped(flipped) == received, flipped.size == received.size
  claim reader.code().root(flipped).size == reader.code().root(received).size

  if reader.partners is some(paired) {
    partners.a_flip_has_the_flipped_root(paired, received, reader.code().repeat_length)
  }
}
