import random

fn with_bit_flipped(bytes: [u8], bit: Size) -> List<u8> {
  var changed = copy bytes
  changed[bit / 8] ^= u8(1 << (bit % 8))
  changed
}

test "a strand is unpacked as it was packed, unless any bit has changed" (seed: u64, pool: u16) {
  var rng = random.new(seed)
  data_size = rng.between(16, 40)
  (needed, place) = (u16(rng.between(1, 65_535)), u16(rng.below(65_535)))
  strand = Strand { pool, needed, place, share: rng.bytes(share_size(data_size)) }
  data = pack(strand, data_size)
  expect data.size == data_size and unpack(data) == strand
  for bit in 0..8 * data_size { expect unpack(with_bit_flipped(data, bit)) is none }
}

test "a label that no pool has is refused, even with the right check" {
  (needed, place) = each((u16(0), u16(0)), (1, 65_535))
  expect unpack(pack(Strand { pool: 7, needed, place, share: [1, 2, 3, 4, 5, 6] }, 16)) is none
}

test "blank data isn't a strand or a body" {
  blank = List.filled(each(16, 37), each(u8(0), 255))
  expect unpack(blank) is none and unwrap(each(u16(0), 65_535), blank) is none
}

test "a body gives its contents, unless any bit or the pool number has changed" (
  pool: u16,
  contents: Contents,
  extra: u8,
) {
  size = 11 + contents.message.size + extra % 30
  body = wrap(pool, contents.strand_count, contents.message, size)
  expect body.size == size and unwrap(pool, body) == contents
  expect unwrap(pool ^ 0x100, body) is none
  for bit in 0..8 * size { expect unwrap(pool, with_bit_flipped(body, bit)) is none }
}

test "a body that's too short or has no padding is refused, even with the right check" {
  rest = List.filled(each(0..5), each(u8(0), 1))
  expect unwrap(7, concat([body_check(7, rest), rest])) is none
  expect unwrap(7, rest) is none
}

test "labels and checks take at most 12 bytes of a block, and 16 more of a message" {
  for data_size in 16..60 {
    for size in 0..200 {
      needed = strands_needed(size, data_size)
      expect 1 <= needed <= (size + 16).ceil_div(data_size - 12)
      expect needed * share_size(data_size) >= size + 11
    }
  }
}
