// Keeps one copy of each good strand of a pool, and notes where they disagree.

import ./agreement { are_rising, count_places, has_place, is_disputed }
import ./layout { Strand }

pub type Gathering {
  pub readonly pool: u16,
  pub readonly share_size: Size,
  pub readonly needed: u16? = none,  // The N of the first strand.
  pub readonly shares: Map<u16, List<u8>> = Map(),  // The first that was seen for each place.
  has_other_needed: Bool = false,  // Whether a later strand had another N.
  disputed: Set<u16> = Set(),  // The places where a later strand had another share.
  pub readonly seen: ProofOnly<List<Strand>> = proof_only([]),  // Every strand that was added.
}
  claim @share_size % 2 == 0, @share_size <= layout.max_data_size

  // It holds one share for each place that was seen, and nothing else.
  claim @shares.size == count_places(@seen)
  claim every _, share in @shares { share.size == @share_size }
  claim every place: u16 { @shares.has(place) == has_place(@seen, place) }

  claim (@needed is none) == (@seen.size == 0)
  claim if @needed is some(first) { first == @seen[0].needed and first >= 1 }
  claim @has_other_needed == any strand in @seen { strand.needed != @seen[0].needed }
  claim every place: u16 { @disputed.has(place) == is_disputed(@seen, place) }
  claim every strand in @seen {
    @disputed.has(strand.place) or @shares.get(strand.place) == strand.share
  }

pub fn Gathering.new(pool: u16, share_size: Size) -> Gathering {
  proved require share_size % 2 == 0, share_size <= layout.max_data_size

  claim result.pool == pool, result.share_size == share_size, result.seen.size == 0

  Gathering { pool, share_size }
}

pub fn Gathering.add(edit self, take strand: Strand) {
  proved require strand.share.size == @share_size, strand.needed >= 1

  claim @seen == old @seen + [old strand], @pool == old @pool, @share_size == old @share_size
  claim never panics
  claim terminates

  @seen = proof_only(@seen + [strand])
  if @needed is none { @needed = strand.needed }
  if @needed != strand.needed { @has_other_needed = true }
  match @shares.get(strand.place) {
    some(share) => if share != strand.share { @disputed.add(strand.place) }
    none => @shares[strand.place] = strand.share
  }
}

pub fn Gathering.is_mixed(self) -> Bool {
  claim result == not agreement.all_agree(@seen)

  @has_other_needed or not @disputed.is_empty()
}

pub fn Gathering.disputed_places(self) -> List<Int> {
  claim are_rising(result), every place: Int { result.has(place) == is_disputed(@seen, place) }
  claim never panics
  claim terminates

  @disputed.keys().sorted().map(place => Int(place))
}
