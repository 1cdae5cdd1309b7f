// Lemmas that join the parts of a Code.

part of stutter

proof fn a_block_has_valid_digits(code: Code, letters: [u8]) {
  require letters.size == code.block_size

  spec digits = code.alphabet.digits(letters, code.repeat_length)

  claim code.is_block(letters)
    == (code.alphabet.has_all(letters) and code.numbering.shape.is_valid(digits))

  prove every letter in letters { code.alphabet.has(letter) == code.letters().has(letter) } by {
    alphabet.has_just_its_letters(code.alphabet, letter)
  }

  if code.alphabet.has_all(letters) {
    alphabet.a_doubled_stretch_is_a_full_run(code.alphabet, letters, code.numbering.shape)
  }
}

proof fn whole_bytes_that_fit(count: Int, bits: Int) {
  require bits >= 1, big.power(2, bits - 1) <= count < big.power(2, bits)

  spec bytes = (bits - 1) / 8

  claim pow256(bytes) <= count < pow256(bytes + 1)

  big.pow256_is_power_of_two(bytes)
  big.pow256_is_power_of_two(bytes + 1)
  big.power_of_two_is_monotonic(8 * bytes, bits - 1)
  big.power_of_two_is_monotonic(bits, 8 * bytes + 8)
}

proof fn a_number_fits_its_bytes(code: Code, bytes: Int) {
  require bytes >= 0, pow256(bytes) <= code.count()

  claim bytes < code.numbering.number_size()

  numbering.the_count_fits_a_number(code.numbering)
  bytewise.above_is_a_quotient(code.count(), bytes)
  size = code.numbering.number_size()
  if size <= bytes { bytewise.less_is_above_more_bytes(code.count(), size, bytes) }
}

// Each block has a number below the count, and no other block has that number.
pub proof fn each_block_has_its_own_number(code: Code, a: [u8], b: [u8]) {
  require code.is_block(a), code.is_block(b)

  claim 0 <= code.number(a) < code.count()
  claim (code.number(a) == code.number(b)) == (a == b)

  a_block_has_valid_digits(code, a)
  a_block_has_valid_digits(code, b)
  digits = code.alphabet.digits(a, code.repeat_length)
  counting.a_valid_string_spells_its_number(code.numbering.shape, digits)
  if code.number(a) == code.number(b) {
    counting.no_two_strings_share_a_number(
      code.numbering.shape,
      digits,
      code.alphabet.digits(b, code.repeat_length),
    )
    alphabet.no_two_blocks_share_their_digits(code.alphabet, a, b, code.repeat_length)
  }
}
