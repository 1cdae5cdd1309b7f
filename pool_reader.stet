// Takes a pool's reads, counts them and keeps the good ones. recovery.stet gets the message out.

part of stutter

pub data ReadCounts {
  good: Int = 0,        // Strands of this pool number, with any repeats.
  foreign: Int = 0,     // Such strands of other pool numbers.
  unreadable: Int = 0,  // Anything else.
  repeats: Int = 0,     // How many were removed from good reads, copies included.
  flipped: Int = 0,     // How many of the good reads were of the other side, copies included.
}

// What a caller is told about a read. `needed` is the N on its label.
pub type ReadKind = good(needed: Int, place: Int) | foreign | unreadable

// The strand that a read holds, and whether the read had to be flipped to show it.
data Found { strand: Strand, is_flipped: Bool }

// Recovers a pool's message from reads in any order. It keeps one share for each place that it has
// seen, so copies, bad reads and repeats take no memory.
pub type PoolReader {
  pub readonly counts: ReadCounts = ReadCounts {},
  code: Code,
  reducer: Reducer,  // It has the read that's being given in pieces.
  partners: Partners?,
  gathered: Gathering,
}
  claim @code.can_read(@reducer), @code.data_size >= layout.min_data_size
  claim @gathered.share_size == layout.share_size(@code.data_size)

// With `partners`, a read may be of either side. They're a letter for each letter of the alphabet,
// in its order, as "TGCA" is for "ACGT".
pub fn PoolReader.new(code: Code, pool: Int, partners: [u8]? = none) -> PoolReader fails BadPool {
  claim if code.data_size < 16 {
    fails :blocks_too_small(_)
  } else if not (0 <= pool <= 65_535) {
    fails :bad_pool_number(_)
  } else if partners is some(given) and not are_partners(code.letters(), given) {
    fails :bad_partners
  } else {
    succeeds and identical(result.code(), code) and result.pool() == pool
  }

  claim if succeeds {
    if partners is some(given) { result.flips_by(given) } else { not result.has_partners() }
  }

  claim if succeeds {
    result.counts == ReadCounts {} and result.good_strands().size == 0 and result.unfinished() == []
  }

  claim never panics
  claim terminates

  code.check_room_for_a_strand()
  proof a_block_is_small(code)
  gathered = Gathering.new(pool_number(pool), layout.share_size(code.data_size))
  paired: Partners? = match partners {
    some(given) => Partners.of(code.alphabet.in_order(), given) else fail :bad_partners
    none => none
  }

  PoolReader { code, reducer: code.new_reducer(), partners: paired, gathered }
}

// Takes a whole read. This doesn't disturb one that's being given in pieces.
pub fn PoolReader.add(edit self, received: [u8]) {
  claim @is_after_read(old self, received), @unfinished() == (old self).unfinished()
  claim never panics except [Reducer.count_repeats, add_repeats, count_read]
  claim terminates

  @take_read(@code.reduce(received))
}

// Takes the next letters of a read that comes in pieces. It doesn't count until `finish` is called.
pub fn PoolReader.push(edit self, letters: [u8]) {
  claim @unfinished() == (old self).unfinished() + letters
  claim identical(@code, old @code), identical(@gathered, old @gathered)
  claim @counts == old @counts, identical(@partners, old @partners)
  claim never allocates
  claim never panics except [Reducer.count_repeats]
  claim terminates

  @reducer.push(letters)
}

// Ends the read that was pushed. The next push starts a new one.
pub fn PoolReader.finish(edit self) {
  spec received = (old self).unfinished()

  claim @is_after_read(old self, received), @unfinished() == []
  claim never panics except [add_repeats, count_read]
  claim terminates

  @take_read(replace(edit @reducer, @code.new_reducer()))
}

// Says how a whole read would count, without counting it.
pub fn PoolReader.inspect(self, received: [u8]) -> ReadKind {
  claim never panics except [Reducer.count_repeats]
  claim terminates

  found = @find_strand(@code.reduce(received)) else return :unreadable
  if @is_ours(found.strand) { :good(found.strand.needed, found.strand.place) } else { :foreign }
}

// Returns the places where good reads disagree about what the place holds, in rising order.
pub fn PoolReader.disputed(self) -> List<Int> {
  claim agreement.are_rising(result)
  claim every place: Int {
    result.has(place) == agreement.is_disputed(@good_strands(), place)
  }

  claim never panics
  claim terminates

  @gathered.disputed_places()
}

fn PoolReader.take_read(edit self, reducer: Reducer) {
  proved require @code.can_read(reducer)

  claim @is_after_read(old self, reducer.seen), identical(@reducer, old @reducer)
  claim never panics except [add_repeats, count_read]
  claim terminates

  match take @find_strand(reducer) {
    some(found) if @is_ours(found.strand) => {
      count_read(edit @counts.good)
      if found.is_flipped { count_read(edit @counts.flipped) }
      @counts.repeats = add_repeats(@counts.repeats, reducer.repeats)
      @gathered.add(found.strand)
    }
    some(_) => count_read(edit @counts.foreign)
    none => count_read(edit @counts.unreadable)
  }
}

fn PoolReader.is_ours(self, strand: Strand) -> Bool { strand.pool == @gathered.pool }

// Returns the strand that a read holds on either side, and prefers one of this pool.
//
// A repeat is still a repeat from the other side, so only the root has to be flipped. That's how a
// read can come in pieces, and be of any length.
fn PoolReader.find_strand(self, reducer: Reducer) -> Found? {
  proved require @code.can_read(reducer)

  spec received = reducer.seen
  spec flipped = @flipped(received)

  claim (result is none) == (@code.strand_in(received) is none and @code.strand_in(flipped) is none)
  claim if result is some(found) {
    @is_ours(found.strand) == (@is_good_side(received) or @is_good_side(flipped))
      and (if @is_ours(found.strand) { found.is_flipped != @is_good_side(received) })
      and @code.strand_in(if found.is_flipped { flipped } else { received }) == found.strand
      and @code.has_repeats(received, reducer.repeats)
  }

  claim never panics
  claim terminates

  proof if @partners is some(paired) {
    partners.a_flip_has_the_flipped_root(paired, received, @code.repeat_length)
  }

  root = try reducer.root()
  as_given = @code.strand_of(root, reducer.seen)
  is_good_as_given = as_given is some(strand) and @is_ours(strand)
  if not is_good_as_given and @partners is some(paired) {
    other_side = @code.strand_of(paired.flip(root), proof_only(flipped))
    if other_side is some(strand) { return Found { strand, is_flipped: true } }
  }

  Found { strand: try as_given, is_flipped: false }
}

// Returns the strand that's left once the repeats are removed, whichever pool it's of.
fn Code.strand_of(self, root: [u8], received: ProofOnly<List<u8>>) -> Strand? {
  proved require @data_size >= layout.min_data_size
  proved require root == @root(received), root.size <= @block_size

  claim result == @strand_in(received)
  claim never panics
  claim terminates

  data = @data_of(root, received) catch _ { return none }
  proof bytewise.bytes_come_back_from_their_number(data)
  layout.unpack(data)
}

// This would overflow after 2^63 reads.
inline fn count_read(edit count: Int) { count += 1 }
