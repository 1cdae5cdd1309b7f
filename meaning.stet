// The terms that the claims in stutter.stet use. None of this is compiled.

part of stutter

// The alphabet, as it was given to Code.new.
pub spec fn Code.letters(self) -> [u8] { @alphabet.in_order() }

pub spec fn Code.is_block(self, letters: [u8]) -> Bool {
  letters.size == @block_size
    and (every letter in letters { @letters().has(letter) })
    and roots.has_no_doubled_stretch(letters, @repeat_length)
}

pub spec fn Code.number(self, block: [u8]) -> Int {
  @numbering.shape.number(@alphabet.digits(block, @repeat_length))
}

pub spec fn Code.count(self) -> Int { @numbering.shape.count() }

// Whether this is the block for exactly data_size bytes.
pub spec fn Code.stores(self, block: [u8], data: [u8]) -> Bool {
  @is_block(block) and data.size == @data_size and @number(block) == little_endian(data)
}

pub spec fn Code.root(self, received: [u8]) -> [u8] { roots.root(received, @repeat_length) }

// Whether this many repeats make up the difference in size from the root.
pub spec fn Code.has_repeats(self, received: [u8], repeats: Int) -> Bool {
  @root(received).size + repeats * @repeat_length == received.size
}

pub spec fn Code.decodes_to(self, received: [u8], decoded: Decoded) -> Bool {
  @stores(@root(received), decoded.data) and @has_repeats(received, decoded.repeats)
}

// Whether the reason is true of what was received. Each one rules out decoding it to any data.
pub spec fn Code.is_reason(self, received: [u8], reason: Rejected) -> Bool {
  root = @root(received)
  match reason {
    :too_short(size) => size == root.size and size < @block_size
    :too_long => root.size > @block_size
    :unknown_letter(byte) =>
      root.size == @block_size and root.has(byte) and not @letters().has(byte)
    :unused_block => @is_block(root) and @number(root) >= pow256(@data_size)
  }
}

// Whether the root is the block for some data.
pub spec fn Code.accepts(self, received: [u8]) -> Bool {
  @is_block(@root(received)) and @number(@root(received)) < pow256(@data_size)
}

pub spec fn Code.accepts_all(self, blocks: [List<u8>]) -> Bool {
  every received in blocks { @accepts(received) }
}

// The data of all of these blocks, once their repeats are removed.
pub spec fn Code.contents(self, blocks: [List<u8>]) -> [u8] {
  claim result.size == blocks.size * @data_size

  last = blocks.last() else return []
  @contents(blocks[..blocks.size - 1]) + bytewise.low_bytes(@number(@root(last)), @data_size)
}

// Whether the blocks have the message and then its padding, which begins in the last of them.
pub spec fn Code.has_message(self, blocks: [List<u8>], message: [u8]) -> Bool {
  @accepts_all(blocks)
    and padding.is_padded(@contents(blocks), message)
    and @contents(blocks).size - message.size <= @data_size
}

// How many letters longer these are than as many blocks.
pub spec fn Code.extra_letters(self, blocks: [List<u8>]) -> Int {
  blocks.sum(received => received.size - @block_size)
}

// The strand of a pool that's left once the repeats are removed, if there's one.
internal spec fn Code.strand_in(self, received: [u8]) -> Strand? {
  if not @accepts(received) { return none }
  layout.strand_in(bytewise.low_bytes(@number(@root(received)), @data_size))
}

// Whether this is a block for a strand with this pool number, N and place.
pub spec fn Code.has_label(self, block: [u8], pool: Int, needed: Int, place: Int) -> Bool {
  @is_block(block)
    and @strand_in(block) is some(strand)
    and strand.pool == pool
    and strand.needed == needed
    and strand.place == place
}

pub spec fn PoolReader.code(self) -> Code { @decoder.code }

pub spec fn PoolReader.pool(self) -> Int { @gathered.pool }

// The strand of each good read so far, copies included.
internal spec fn PoolReader.good_strands(self) -> [Strand] { @gathered.seen }

// The letters that have been pushed since the last `finish`.
pub spec fn PoolReader.unfinished(self) -> [u8] { @decoder.received() }

pub spec fn PoolReader.has_partners(self) -> Bool { @partners is not none }

// Whether these are the partners that it has for the alphabet's letters.
pub spec fn PoolReader.flips_by(self, partners: [u8]) -> Bool {
  @partners is some(paired) and paired.pairs(@code().letters(), partners)
}

// The read from its other side. Without partners, there's only the side that was given.
pub spec fn PoolReader.flipped(self, received: [u8]) -> [u8] {
  if @partners is some(paired) { paired.flipped(received) } else { received }
}

// Whether the read, as it stands, is a strand with this reader's pool number.
pub spec fn PoolReader.is_good_side(self, received: [u8]) -> Bool {
  @code().strand_in(received) is some(strand) and strand.pool == @pool()
}

// Whether this is what a reader becomes by taking a read. Only a good one changes what it keeps.
pub spec fn PoolReader.is_after_read(self, before: PoolReader, received: [u8]) -> Bool {
  (code, now, then) = (before.code(), @counts, before.counts)
  other_side = before.flipped(received)
  is_flipped = not before.is_good_side(received) and before.is_good_side(other_side)
  is_good = before.is_good_side(received) or is_flipped
  is_unreadable = code.strand_in(received) is none and code.strand_in(other_side) is none
  identical(@code(), code)
    and @pool() == before.pool()
    and identical(@partners, before.partners)
    and now.good - then.good == (if is_good { 1 } else { 0 })
    and now.flipped - then.flipped == (if is_flipped { 1 } else { 0 })
    and now.foreign - then.foreign == (if is_good or is_unreadable { 0 } else { 1 })
    and now.unreadable - then.unreadable == (if is_unreadable { 1 } else { 0 })
    and if is_good
        and code.strand_in(if is_flipped { other_side } else { received }) is some(strand) {
          @good_strands() == before.good_strands() + [strand]
            and code.has_repeats(received, now.repeats - then.repeats)
        } else {
          identical(@gathered, before.gathered) and now.repeats == then.repeats
        }
}

// Whether two readers have the same settings, good strands and counts, but for flipped reads.
pub spec fn PoolReader.is_like(self, other: PoolReader) -> Bool {
  identical(@code(), other.code())
    and @pool() == other.pool()
    and identical(@partners, other.partners)
    and @good_strands() == other.good_strands()
    and @counts == ReadCounts { ..other.counts, flipped: @counts.flipped }
}
