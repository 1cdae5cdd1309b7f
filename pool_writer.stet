// Stores a message as a pool.

part of stutter

// Stores a message as N + `spares` different blocks, so that a PoolReader can recover it from any N
// of them. N depends only on the sizes of the message and of a block. `pool` is a number from 0 to
// 65,535, which tells these strands from others that they're kept with.
pub fn Code.encode_pool(self, message: [u8], pool: Int, spares: Int) -> List<List<u8>>
    fails BadPool {
  claim if @data_size < 16 {
    fails :blocks_too_small(_)
  } else if not (0 <= pool <= 65_535) {
    fails :bad_pool_number(_)
  } else if spares < 0 {
    fails :negative_spares(_)
  } else if layout.strands_needed(message.size, @data_size) + spares > 65_535 {
    fails :too_many_strands(_, _)
  } else {
    succeeds and result.size == layout.strands_needed(message.size, @data_size) + spares
  }

  claim if succeeds {
    every place, block in result { @has_label(block, pool, result.size - spares, place) }
  }

  claim never panics
  claim terminates

  @check_room_for_a_strand()
  number = pool_number(pool)
  proof a_block_is_small(self)
  if spares < 0 { fail :negative_spares(spares) }
  needed = layout.strands_needed(message.size, @data_size)
  if spares > layout.max_strands - needed { fail :too_many_strands(needed, spares) }

  count = u16(needed + spares)
  size = layout.share_size(@data_size)
  body = layout.wrap(number, count, message, needed * size)
  shares = erasure.first_shares(count, cut_into_shares(body, u16(needed), size), size)
  List.filled_by(count, at => {
    strand = Strand {
      pool: number,
      needed: u16(needed),
      place: u16(at),
      share: shares.chunk(at, size),
    }

    @block_of(strand)
  })
}

fn cut_into_shares(body: [u8], count: u16, size: Size) -> List<Share> {
  proved require body.size == count * size

  claim every share in result { share.bytes.size == size }
  claim never panics

  var shares = List<Share>()
  for place in 0..count {
    shares.push(Share { place: u16(place), bytes: body.chunk(place, size) })
  }

  shares
}

fn Code.block_of(self, strand: Strand) -> List<u8> {
  proved require @data_size >= layout.min_data_size
  proved require strand.share.size == layout.share_size(@data_size)
  proved require strand.needed >= 1, strand.place < layout.max_strands

  claim @is_block(result), @strand_in(result) == strand
  claim never panics
  claim terminates

  proof a_number_fits_its_bytes(self, @data_size)
  data = layout.pack(strand, @data_size)
  block = @block_for(data)
  proof roots.a_block_is_its_own_root(block, @repeat_length)
  proof bytewise.bytes_come_back_from_their_number(data)
  block
}
