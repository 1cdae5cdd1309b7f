// Keeps one copy of each good strand of a pool, and recovers the message from them.

import ./erasure { Share }
import ./layout { Strand }

// Why a pool's message can't be given.
pub type NoMessage =
  | nothing_found  // No read was good.
  | mixed  // Good reads disagree about N or about a place, which no further read can cure.
  | too_few(more_needed: Size)  // That many more different strands would be enough.
  | failed_check  // The N lowest places aren't all of one message, but more reads may help.

NoMessage is Shown {
  fn text(self) -> Text {
    match self {
      :nothing_found => "no strand of this pool was found"
      :mixed => "the strands with this pool number aren't all of one message"
      :too_few(more) => "the message needs {more.with_noun("more strand", "more strands")}"
      :failed_check =>
        "the strands with this pool number aren't all of one message, but more reads may help"
    }
  }
}

// Both lists of places are in rising order.
pub data Recovered {
  message: List<u8>,
  missing: List<Int>,     // Its places that had no good read of this message, spares included.
  stray: List<Int> = [],  // Where a good read isn't one of its strands, even past its last place.
}

pub type Gathering {
  pub readonly pool: u16,
  pub readonly share_size: Size,
  needed: u16 = 0,  // The N of the first strand.
  shares: Map<u16, List<u8>> = Map(),  // The first share that was seen for each place.
  has_other_needed: Bool = false,  // Whether a later strand had another N.
  disputed: Set<u16> = Set(),  // The places where a later strand had another share.
  pub readonly seen: ProofOnly<List<Strand>> = proof_only([]),  // Every strand that was added.
}
  claim @share_size % 2 == 0, @share_size <= layout.max_data_size

  // It holds one share for each place that was seen, and nothing else.
  claim @shares.size == count_places(@seen)
  claim every _, share in @shares { share.size == @share_size }
  claim every place: u16 { @shares.has(place) == has_place(@seen, place) }

  claim if @seen.size > 0 { @needed == @seen[0].needed and @needed >= 1 }
  claim @has_other_needed == any strand in @seen { strand.needed != @needed }
  claim every place: u16 { @disputed.has(place) == is_disputed(@seen, place) }
  claim every strand in @seen {
    @disputed.has(strand.place) or @shares.get(strand.place) == strand.share
  }

pub spec fn has_place(strands: [Strand], place: Int) -> Bool {
  any strand in strands { strand.place == place }
}

// How many different places the strands have.
pub spec fn count_places(strands: [Strand]) -> Int {
  claim result >= 0, (result == 0) == (strands.size == 0)

  last = strands.last() else return 0
  earlier = strands[..strands.size - 1]
  count_places(earlier) + if has_place(earlier, last.place) { 0 } else { 1 }
}

// Whether two of them disagree about what this place holds, whatever their N.
pub spec fn is_disputed(strands: [Strand], place: Int) -> Bool {
  any a in strands {
    any b in strands { a.place == place and b.place == place and a.share != b.share }
  }
}

// Whether no two disagree about N, or about what a place holds.
pub spec fn all_agree(strands: [Strand]) -> Bool {
  every a in strands {
    every b in strands {
      a.needed == b.needed and (a.place != b.place or a.share == b.share)
    }
  }
}

// Whether this is a true answer for these strands. Whether there's a message in enough of them, and
// what it is, isn't said here.
pub spec fn is_refusal(reason: NoMessage, strands: [Strand]) -> Bool {
  if strands.size == 0 { return reason is :nothing_found }
  if not all_agree(strands) { return reason is :mixed }
  shortfall = strands[0].needed - count_places(strands)
  if shortfall > 0 {
    reason is :too_few(more) and more == shortfall
  } else {
    reason is :failed_check
  }
}

pub spec fn are_enough(strands: [Strand]) -> Bool {
  strands.size > 0 and all_agree(strands) and count_places(strands) >= strands[0].needed
}

pub spec fn are_rising(places: [Int]) -> Bool {
  every at in 1..places.size { places[at - 1] < places[at] }
}

// Whether both lists rise, each stray place was read, and a missing place was read only if it's
// stray too. Which strands are the message's own isn't said here.
pub spec fn lists_fit(recovered: Recovered, strands: [Strand]) -> Bool {
  are_rising(recovered.missing)
    and are_rising(recovered.stray)
    and (every place in recovered.stray { has_place(strands, place) })
    and every place in recovered.missing { has_place(strands, place) == recovered.stray.has(place) }
}

pub fn Gathering.new(pool: u16, share_size: Size) -> Gathering {
  proved require share_size % 2 == 0, share_size <= layout.max_data_size

  claim result.pool == pool, result.share_size == share_size, result.seen.size == 0

  Gathering { pool, share_size }
}

pub fn Gathering.add(edit self, take strand: Strand) {
  proved require strand.share.size == @share_size, strand.needed >= 1

  claim @seen == old @seen + [old strand], @pool == old @pool, @share_size == old @share_size
  claim never panics
  claim terminates

  @seen = proof_only(@seen + [strand])
  if @shares.is_empty() { @needed = strand.needed }
  if strand.needed != @needed { @has_other_needed = true }
  match @shares.get(strand.place) {
    some(share) => if share != strand.share { @disputed.add(strand.place) }
    none => @shares[strand.place] = strand.share
  }
}

pub fn Gathering.disputed_places(self) -> List<Int> {
  claim are_rising(result), every place: Int { result.has(place) == is_disputed(@seen, place) }
  claim never panics
  claim terminates

  @disputed.keys().sorted().map(place => Int(place))
}

pub fn Gathering.recover(self) -> Recovered fails NoMessage {
  claim if fails reason { is_refusal(reason, @seen) }
  claim if succeeds { are_enough(@seen) and lists_fit(result, @seen) }
  claim never panics
  claim terminates

  if @shares.is_empty() { fail :nothing_found }
  if @has_other_needed or not @disputed.is_empty() { fail :mixed }
  if @shares.size < @needed { fail :too_few(@needed - @shares.size) }

  // Taking the lowest places makes the answer the same for any order of reads.
  places = @shares.keys().sorted()

  // There are at most 2^16 places, and each has a share.
  proof pigeonhole_in_range(@shares.keys(), place => Int(place), 0, 1 << 16)
  prove every place in places { @shares.has(place) }
  known = places[..@needed].map(place => Share { place, bytes: @shares[place] })
  body = erasure.first_shares(@needed, known, @share_size)
  contents = layout.unwrap(@pool, body) else fail :failed_check
  own = @own_places(known, places[@needed..], contents.strand_count)
  Recovered {
    message: contents.message,
    missing: missing_places(own, contents.strand_count),
    stray: stray_places(own, places),
  }
}

// Returns the places that had a read of this very message. It came from the `known` shares, so only
// those at the `higher` places have to be worked out and compared.
fn Gathering.own_places(self, known: [Share], higher: [u16], strand_count: u16) -> Set<u16> {
  proved require every share in known {
    @shares.has(share.place) and share.bytes.size == @share_size
  }

  proved require higher.size <= 1 << 16, every place in higher { @shares.has(place) }

  claim every place: u16 {
    if result.has(place) { @shares.has(place) and place < strand_count }
  }

  claim never panics
  claim terminates

  var own = Set.of(known.map(share => share.place).filter(place => place < strand_count))
  spares = higher.filter(place => place < strand_count)
  wanted = erasure.other_shares(spares, known, @share_size)
  for at, place in spares {
    if @shares[place] == wanted.chunk(at, @share_size) { own.add(place) }
  }

  own
}

fn missing_places(own: Set<u16>, strand_count: u16) -> List<Int> {
  claim are_rising(result)
  claim every place: Int {
    result.has(place) == (0 <= place < strand_count and not own.has(u16(place)))
  }

  claim never panics

  var missing = List<Int>()
  for place in 0..strand_count {
    if not own.has(u16(place)) { missing.push(place) }
  }

  missing
}

fn stray_places(own: Set<u16>, places: [u16]) -> List<Int> {
  proved require every at in 1..places.size { places[at - 1] < places[at] }

  claim are_rising(result)
  claim every place: Int {
    result.has(place)
      == any read_place in places { read_place == place and not own.has(read_place) }
  }

  claim never panics

  var stray = List<Int>()
  for place in places {
    if not own.has(place) { stray.push(place) }
  }

  stray
}
