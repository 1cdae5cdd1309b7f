// The terms that the claims about pools use, on top of those in meaning.stet and agreement.stet.
// None of this is compiled.

part of stutter

// The strand of a pool that's left once the repeats are removed, if there's one.
internal spec fn Code.strand_in(self, received: [u8]) -> Strand? {
  if not @accepts(received) { return none }
  layout.strand_in(bytewise.low_bytes(@number(@root(received)), @data_size))
}

// Whether this is a block for a strand with this pool number, N and place.
pub spec fn Code.has_label(self, block: [u8], pool: Int, needed: Int, place: Int) -> Bool {
  @is_block(block)
    and @strand_in(block) is some(strand)
    and strand.pool == pool
    and strand.needed == needed
    and strand.place == place
}

pub spec fn PoolReader.code(self) -> Code { @code }

pub spec fn PoolReader.pool(self) -> Int { @gathered.pool }

// The strand of each good read so far, copies included.
internal spec fn PoolReader.good_strands(self) -> [Strand] { @gathered.seen }

// The letters that have been pushed since the last `finish`.
pub spec fn PoolReader.unfinished(self) -> [u8] { @reducer.seen }

pub spec fn PoolReader.has_partners(self) -> Bool { @partners is not none }

// Whether these are the partners that it has for the alphabet's letters.
pub spec fn PoolReader.flips_by(self, partners: [u8]) -> Bool {
  @partners is some(paired) and paired.pairs(@code().letters(), partners)
}

// The read from its other side. Without partners, there's only the side that was given.
pub spec fn PoolReader.flipped(self, received: [u8]) -> [u8] {
  if @partners is some(paired) { paired.flipped(received) } else { received }
}

// Whether the read, as it stands, is a strand with this reader's pool number.
pub spec fn PoolReader.is_good_side(self, received: [u8]) -> Bool {
  @code().strand_in(received) is some(strand) and strand.pool == @pool()
}

// Whether this is what a reader becomes by taking a read. Only a good one changes what it keeps.
pub spec fn PoolReader.is_after_read(self, before: PoolReader, received: [u8]) -> Bool {
  (code, now, then) = (before.code(), @counts, before.counts)
  other_side = before.flipped(received)
  is_flipped = not before.is_good_side(received) and before.is_good_side(other_side)
  is_good = before.is_good_side(received) or is_flipped
  is_unreadable = code.strand_in(received) is none and code.strand_in(other_side) is none
  identical(@code(), code)
    and @pool() == before.pool()
    and identical(@partners, before.partners)
    and now.good - then.good == (if is_good { 1 } else { 0 })
    and now.flipped - then.flipped == (if is_flipped { 1 } else { 0 })
    and now.foreign - then.foreign == (if is_good or is_unreadable { 0 } else { 1 })
    and now.unreadable - then.unreadable == (if is_unreadable { 1 } else { 0 })
    and if is_good
        and code.strand_in(if is_flipped { other_side } else { received }) is some(strand) {
          @good_strands() == before.good_strands() + [strand]
            and code.has_repeats(received, now.repeats - then.repeats)
        } else {
          identical(@gathered, before.gathered) and now.repeats == then.repeats
        }
}

// Whether two readers have the same settings, good strands and counts, but for flipped reads.
pub spec fn PoolReader.is_like(self, other: PoolReader) -> Bool {
  identical(@code(), other.code())
    and @pool() == other.pool()
    and identical(@partners, other.partners)
    and @good_strands() == other.good_strands()
    and @counts == ReadCounts { ..other.counts, flipped: @counts.flipped }
}

// Whether this is the first of `recover`'s failures that applies to these strands. If there are
// enough of them, it doesn't say whether they pass the check of the whole.
internal spec fn is_right_failure(reason: NoMessage, strands: [Strand]) -> Bool {
  if strands.size == 0 { return reason is :nothing_found }
  if not agreement.all_agree(strands) { return reason is :mixed }
  shortfall = strands[0].needed - agreement.count_places(strands)
  if shortfall > 0 {
    reason is :too_few(more) and more == shortfall
  } else {
    reason is :failed_check
  }
}

// Whether both lists rise, each stray place was read, and a missing place was read only if it's
// stray too. Which strands are the message's own isn't said here.
internal spec fn missing_and_stray_match_reads(recovered: Recovered, strands: [Strand]) -> Bool {
  agreement.are_rising(recovered.missing)
    and agreement.are_rising(recovered.stray)
    and (every place in recovered.stray { agreement.has_place(strands, place) })
    and every place in recovered.missing {
      agreement.has_place(strands, place) == recovered.stray.has(place)
    }
}
