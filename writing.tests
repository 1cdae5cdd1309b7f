// Making a pool. reading.tests has the way back.

import ./helpers { dna, failure_text, needed, our_strands }
import ./model
import ./stutter { BadPool, Code }

test "a pool is N + spares different blocks, the same each time" (
  message: List<u8>,
  pool: u16,
  spares: u8,
) {
  code = Code.new("ACGT", 3, each(65, 150))
  strands = code.encode_pool(message, pool, spares)
  without_spares = strands.size - spares
  expect 1 <= without_spares <= (message.size + 16).ceil_div(code.data_size - 12)
  expect code.encode_pool(message, pool, 0).size == without_spares
  expect Set.of(strands).size == strands.size
  expect code.encode_pool(message, pool, spares) == strands
  for strand in strands {
    expect model.find_doubled(strand, 3) is none
    expect code.encode_block(code.decode_block(strand).data) == strand
  }
}

test "1,000 bytes need 39 blocks of 150 letters, and the empty message needs one" {
  expect our_strands().size == needed + 5
  expect dna().encode_pool("", 0, 2).size == 3
}

test "a pool's settings are checked" {
  code = dna()
  pool = each(Int.min_value(), -1, 65_536, Int.max_value())
  expect code.encode_pool("", pool, 0) fails BadPool.bad_pool_number(pool)
  spares = each(Int.min_value(), -1)
  expect code.encode_pool("", 7, spares) fails BadPool.negative_spares(spares)
  expect Code.new("ACGT", 3, 64).encode_pool("", 7, 0) fails :blocks_too_small(15)
  expect Code.new("01", 1, 200).encode_pool("", 7, 0) fails :blocks_too_small(0)
}

test "a pool of over 65,535 strands is refused" {
  code = dna()
  for spares in [65_535, Int.max_value()] {
    expect code.encode_pool("", 7, spares) fails BadPool.too_many_strands(1, spares)
  }

  expect code.encode_pool(List.filled(2_500_000, u8(0)), 7, 0) fails :too_many_strands(96_155, 0)
  expect code.encode_pool(List.filled(1_703_900, u8(0)), 7, 0) fails :too_many_strands(65_536, 0)
}

test "each refusal of a pool says what was wrong" {
  code = dna()
  expect failure_text(() => Code.new("ACGT", 3, 64).encode_pool("", -1, -1))
    == "a pool needs blocks that hold 16 bytes, and these hold 15"
  expect failure_text(() => code.encode_pool("", 65_536, -1))
    == "the pool number 65536 isn't from 0 to 65535"
  expect failure_text(() => code.encode_pool("", 7, -1)) == "the count of spares -1 is below 0"
  expect failure_text(() => code.encode_pool("", 7, 65_535))
    == "a pool has at most 65535 strands, and not 1 plus 65535 spare"
}
