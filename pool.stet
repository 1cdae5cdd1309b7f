// Pools: a message as labeled strands, any N of which give it back. FORMAT.md has their layout.

part of stutter

// Why a pool can't be stored or read.
pub type BadPool =
  | blocks_too_small(data_size: Size)
  | bad_pool_number(Int)
  | negative_spares(Int)
  | too_many_strands(needed: Int, spares: Int)  // `needed` is the N that it would have had.
  | bad_partners

BadPool is Shown {
  fn text(self) -> Text {
    match self {
      :blocks_too_small(data_size) =>
        "a pool needs blocks that hold {layout.min_data_size} bytes, and these hold {data_size}"
      :bad_pool_number(number) => "the pool number {number} isn't from 0 to {u16.max_value()}"
      :negative_spares(spares) => "the count of spares {spares} is below 0"
      :too_many_strands(needed, spares) =>
        "a pool has at most {layout.max_strands} strands, and not {needed} plus {spares} spare"
      :bad_partners => "the partners need to be the alphabet's letters once each, paired both ways"
    }
  }
}

// Stores a message as N + `spares` different blocks, so that a PoolReader can recover it from any N
// of them. N depends only on the sizes of the message and of a block. `pool` is a number from 0 to
// 65,535, which tells these strands from others that they're kept with.
pub fn Code.encode_pool(self, message: [u8], pool: Int, spares: Int) -> List<List<u8>>
    fails BadPool {
  claim if @data_size < 16 {
    fails :blocks_too_small(_)
  } else if not (0 <= pool <= 65_535) {
    fails :bad_pool_number(_)
  } else if spares < 0 {
    fails :negative_spares(_)
  } else if layout.strands_needed(message.size, @data_size) + spares > 65_535 {
    fails :too_many_strands(_, _)
  } else {
    succeeds and result.size == layout.strands_needed(message.size, @data_size) + spares
  }

  claim if succeeds {
    every place, block in result { @has_label(block, pool, result.size - spares, place) }
  }

  claim never panics
  claim terminates

  number = @pool_number(pool)
  proof a_block_is_small(self)
  if spares < 0 { fail :negative_spares(spares) }
  needed = layout.strands_needed(message.size, @data_size)
  if spares > layout.max_strands - needed { fail :too_many_strands(needed, spares) }

  count = u16(needed + spares)
  size = layout.share_size(@data_size)
  body = layout.wrap(number, count, message, needed * size)
  shares = erasure.first_shares(count, cut_into_shares(body, u16(needed), size), size)
  List.filled_by(count, at => {
    strand = Strand {
      pool: number,
      needed: u16(needed),
      place: u16(at),
      share: shares.chunk(at, size),
    }

    @block_of(strand)
  })
}

fn cut_into_shares(body: [u8], count: u16, size: Size) -> List<Share> {
  proved require body.size == count * size

  claim every share in result { share.bytes.size == size }
  claim never panics

  var shares = List<Share>()
  for place in 0..count {
    shares.push(Share { place: u16(place), bytes: body.chunk(place, size) })
  }

  shares
}

fn Code.block_of(self, strand: Strand) -> List<u8> {
  proved require @data_size >= layout.min_data_size
  proved require strand.share.size == layout.share_size(@data_size)
  proved require strand.needed >= 1, strand.place < layout.max_strands

  claim @is_block(result), @strand_in(result) == strand
  claim never panics
  claim terminates

  proof a_number_fits_its_bytes(self, @data_size)
  data = layout.pack(strand, @data_size)
  block = @block_for(data)
  proof roots.a_block_is_its_own_root(block, @repeat_length)
  proof bytewise.bytes_come_back_from_their_number(data)
  block
}

// Fails unless this code can have a pool with this number.
fn Code.pool_number(self, pool: Int) -> u16 fails BadPool {
  if @data_size < layout.min_data_size { fail :blocks_too_small(@data_size) }
  u16.of(pool) else fail :bad_pool_number(pool)
}

pub data ReadCounts {
  good: Int = 0,        // Strands of this pool number, with any repeats.
  foreign: Int = 0,     // Such strands of other pool numbers.
  unreadable: Int = 0,  // Anything else.
  repeats: Int = 0,     // How many were removed from good reads, copies included.
  flipped: Int = 0,     // How many of the good reads were of the other side, copies included.
}

// What a caller is told about a read. `needed` is the N on its label.
pub type ReadKind = good(needed: Int, place: Int) | foreign | unreadable

// What a read counts as.
type Verdict = good(strand: Strand, is_flipped: Bool) | foreign | unreadable

// Recovers a pool's message from reads in any order. It keeps one share for each place that it has
// seen, so copies, bad reads and repeats take no memory.
pub type PoolReader {
  pub readonly counts: ReadCounts = ReadCounts {},
  decoder: Decoder,
  partners: Partners?,
  gathered: Gathering,
}
  claim @decoder.code.data_size >= layout.min_data_size
  claim @gathered.share_size == layout.share_size(@decoder.code.data_size)

// With `partners`, a read may be of either side. They're a letter for each letter of the alphabet,
// in its order, as "TGCA" is for "ACGT".
pub fn PoolReader.new(code: Code, pool: Int, partners: [u8]? = none) -> PoolReader fails BadPool {
  claim if code.data_size < 16 {
    fails :blocks_too_small(_)
  } else if not (0 <= pool <= 65_535) {
    fails :bad_pool_number(_)
  } else if partners is some(given) and not pairing.are_partners(code.letters(), given) {
    fails :bad_partners
  } else {
    succeeds and identical(result.code(), code) and result.pool() == pool
  }

  claim if succeeds {
    if partners is some(given) { result.flips_by(given) } else { not result.has_partners() }
  }

  claim if succeeds {
    result.counts == ReadCounts {} and result.good_strands().size == 0 and result.unfinished() == []
  }

  claim never panics
  claim terminates

  proof a_block_is_small(code)
  gathered = Gathering.new(code.pool_number(pool), layout.share_size(code.data_size))
  paired: Partners? = match partners {
    some(given) => Partners.of(code.alphabet.in_order(), given) else fail :bad_partners
    none => none
  }

  PoolReader { decoder: Decoder.new(code), partners: paired, gathered }
}

// Takes a whole read. This doesn't disturb one that's being given in pieces.
pub fn PoolReader.add(edit self, received: [u8]) {
  claim @is_after_read(old self, received), @unfinished() == (old self).unfinished()
  claim never panics except [Reducer.count_repeats, add_repeats, count_read]
  claim terminates

  @take_read(Reducer.of(received, @decoder.code.repeat_length, @decoder.code.block_size))
}

// Takes the next letters of a read that comes in pieces. It doesn't count until `finish` is called.
pub fn PoolReader.push(edit self, letters: [u8]) {
  claim @unfinished() == (old self).unfinished() + letters
  claim identical(@code(), (old self).code()), identical(@gathered, old @gathered)
  claim @counts == old @counts, identical(@partners, old @partners)
  claim never allocates
  claim never panics except [Reducer.count_repeats]
  claim terminates

  @decoder.push(letters)
}

// Ends the read that was pushed. The next push starts a new one.
pub fn PoolReader.finish(edit self) {
  spec received = (old self).unfinished()

  claim @is_after_read(old self, received), @unfinished() == []
  claim never panics except [add_repeats, count_read]
  claim terminates

  @take_read(@decoder.end_block())
}

// Says how a whole read would count, without counting it.
pub fn PoolReader.inspect(self, received: [u8]) -> ReadKind {
  claim never panics except [Reducer.count_repeats]
  claim terminates

  match @judge(Reducer.of(received, @decoder.code.repeat_length, @decoder.code.block_size)) {
    :good(strand, _) => :good(strand.needed, strand.place)
    :foreign => :foreign
    :unreadable => :unreadable
  }
}

// Returns the places where good reads disagree about what the place holds, in rising order.
pub fn PoolReader.disputed(self) -> List<Int> {
  claim agreement.are_rising(result)
  claim every place: Int {
    result.has(place) == agreement.is_disputed(@good_strands(), place)
  }

  claim never panics
  claim terminates

  @gathered.disputed_places()
}

fn PoolReader.take_read(edit self, reducer: Reducer) {
  proved require @code().can_read(reducer)

  claim @is_after_read(old self, reducer.seen), identical(@decoder, old @decoder)
  claim never panics except [add_repeats, count_read]
  claim terminates

  match take @judge(reducer) {
    :good(strand, is_flipped) => {
      count_read(edit @counts.good)
      if is_flipped { count_read(edit @counts.flipped) }
      @counts.repeats = add_repeats(@counts.repeats, reducer.repeats)
      @gathered.add(strand)
    }
    :foreign => count_read(edit @counts.foreign)
    :unreadable => count_read(edit @counts.unreadable)
  }
}

// A repeat is still a repeat from the other side, so only the root has to be flipped. That's how a
// read can come in pieces, and be of any length.
fn PoolReader.judge(self, reducer: Reducer) -> Verdict {
  proved require @code().can_read(reducer)

  spec received = reducer.seen
  spec flipped = @flipped(received)

  claim (result is :good(_, _)) == (@is_good_side(received) or @is_good_side(flipped))
  claim (result is :unreadable)
    == (@code().strand_in(received) is none and @code().strand_in(flipped) is none)
  claim if result is :good(strand, is_flipped) {
    is_flipped != @is_good_side(received)
      and @code().strand_in(if is_flipped { flipped } else { received }) == strand
      and @code().has_repeats(received, reducer.repeats)
  }

  claim never panics
  claim terminates

  proof if @partners is some(paired) {
    pairing.a_flip_has_the_flipped_root(paired, received, @code().repeat_length)
  }

  code = @decoder.code
  root = reducer.root() else return :unreadable
  as_given = code.strand_of(root, reducer.seen)
  if as_given is some(strand) and strand.pool == @gathered.pool { return :good(strand, false) }

  other_side: Strand? = match @partners {
    some(paired) => code.strand_of(paired.flip(root), proof_only(flipped))
    none => none
  }

  if other_side is some(strand) and strand.pool == @gathered.pool { return :good(strand, true) }
  if as_given is none and other_side is none { :unreadable } else { :foreign }
}

// Returns the strand that's left once the repeats are removed, whichever pool it's of.
fn Code.strand_of(self, root: [u8], received: ProofOnly<List<u8>>) -> Strand? {
  proved require @data_size >= layout.min_data_size
  proved require root == @root(received), root.size <= @block_size

  claim result == @strand_in(received)
  claim never panics
  claim terminates

  data = @data_of(root, received) catch _ { return none }
  proof bytewise.bytes_come_back_from_their_number(data)
  layout.unpack(data)
}

// This would overflow after 2^63 reads.
inline fn count_read(edit count: Int) { count += 1 }
