// Keeps one copy of each good strand of a pool, and recovers the message from them.

import ./erasure { Share }
import ./layout { Strand }

// Why a pool's message can't be given.
pub type NoMessage =
  | nothing_found  // No read was good.
  | mixed  // The good reads aren't all of one message, as when a pool number was used twice.
  | too_few(more_needed: Size)  // That many more different strands would be enough.

NoMessage is Shown {
  fn text(self) -> Text {
    match self {
      :nothing_found => "no strand of this pool was found"
      :mixed => "the strands with this pool number aren't all of one message"
      :too_few(more) => "the message needs {more.with_noun("more strand", "more strands")}"
    }
  }
}

// `missing` has the places that had no good read, spares included, in rising order.
pub data Recovered { message: List<u8>, missing: List<Int> }

pub type Gathering {
  pub readonly pool: u16,
  pub readonly share_size: Size,
  needed: u16 = 0,                     // The N of the first strand.
  shares: Map<u16, List<u8>> = Map(),  // The first share that was seen for each place.
  has_conflict: Bool = false,
}

pub fn Gathering.new(pool: u16, share_size: Size) -> Gathering { Gathering { pool, share_size } }

pub fn Gathering.add(edit self, take strand: Strand) {
  if @shares.is_empty() { @needed = strand.needed }
  if strand.needed != @needed { @has_conflict = true }
  match @shares.get(strand.place) {
    some(share) => if share != strand.share { @has_conflict = true }
    none => @shares[strand.place] = strand.share
  }
}

pub fn Gathering.recover(self) -> Recovered fails NoMessage {
  if @shares.is_empty() { fail :nothing_found }
  if @has_conflict { fail :mixed }
  if @shares.size < @needed { fail :too_few(@needed - @shares.size) }

  // Taking the lowest places makes the answer the same for any order of reads.
  places = @shares.keys().sorted()
  known = places[..@needed].map(place => Share { place, bytes: @shares[place] })
  body = erasure.first_shares(@needed, known, @share_size)
  contents = layout.unwrap(@pool, body) else fail :mixed

  var missing = List<Int>()
  for place in 0..contents.strand_count {
    if not @shares.has(u16(place)) { missing.push(place) }
  }

  Recovered { message: contents.message, missing }
}
