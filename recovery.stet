// Recovers a pool's message from the strands that a reader has gathered.

part of stutter

// Why a pool's message can't be given.
pub type NoMessage =
  | nothing_found  // No read was good.
  | mixed  // Good reads disagree about N or about a place, which no further read can cure.
  | too_few(more_needed: Size)  // That many more different strands would be enough.
  | failed_check  // The N lowest places aren't all of one message, but more reads may help.

NoMessage is Shown {
  fn text(self) -> Text {
    match self {
      :nothing_found => "no strand of this pool was found"
      :mixed => "the strands with this pool number aren't all of one message"
      :too_few(more) => "the message needs {more.with_noun("more strand", "more strands")}"
      :failed_check =>
        "the strands with this pool number aren't all of one message, but more reads may help"
    }
  }
}

// Both lists of places are in rising order.
pub data Recovered {
  message: List<u8>,
  missing: List<Int>,     // Its places that had no good read of this message, spares included.
  stray: List<Int> = [],  // Where a good read isn't one of its strands, even past its last place.
}

// Returns the message, as far as the reads so far can tell. More can be given afterward.
pub fn PoolReader.recover(self) -> Recovered fails NoMessage {
  spec strands = @good_strands()

  claim if fails reason { is_right_failure(reason, strands) }
  claim if succeeds {
    agreement.are_enough(strands) and missing_and_stray_match_reads(result, strands)
  }

  claim never panics
  claim terminates

  gathered = @gathered
  if gathered.shares.is_empty() { fail :nothing_found }
  if gathered.is_mixed() { fail :mixed }
  if gathered.shares.size < gathered.needed {
    fail :too_few(gathered.needed - gathered.shares.size)
  }

  // Taking the lowest places makes the answer the same for any order of reads.
  places = gathered.shares.keys().sorted()

  // There are at most 2^16 places, and each has a share.
  proof pigeonhole_in_range(gathered.shares.keys(), place => Int(place), 0, 1 << 16)
  prove every place in places { gathered.shares.has(place) }
  known = places[..gathered.needed].map(place => Share { place, bytes: gathered.shares[place] })
  body = erasure.first_shares(gathered.needed, known, gathered.share_size)
  contents = layout.unwrap(gathered.pool, body) else fail :failed_check
  own = own_places(gathered, known, places[gathered.needed..], contents.strand_count)
  Recovered {
    message: contents.message,
    missing: missing_places(own, contents.strand_count),
    stray: stray_places(own, places),
  }
}

// Returns the places that had a read of this very message. It came from the `known` shares, so only
// those at the `higher` places have to be worked out and compared.
fn own_places(gathered: Gathering, known: [Share], higher: [u16], strand_count: u16) -> Set<u16> {
  proved require every share in known {
    gathered.shares.has(share.place) and share.bytes.size == gathered.share_size
  }

  proved require higher.size <= 1 << 16, every place in higher { gathered.shares.has(place) }

  claim every place: u16 {
    if result.has(place) { gathered.shares.has(place) and place < strand_count }
  }

  claim never panics
  claim terminates

  var own = Set.of(known.map(share => share.place).filter(place => place < strand_count))
  spares = higher.filter(place => place < strand_count)
  wanted = erasure.other_shares(spares, known, gathered.share_size)
  for at, place in spares {
    if gathered.shares[place] == wanted.chunk(at, gathered.share_size) { own.add(place) }
  }

  own
}

fn missing_places(own: Set<u16>, strand_count: u16) -> List<Int> {
  claim agreement.are_rising(result)
  claim every place: Int {
    result.has(place) == (0 <= place < strand_count and not own.has(u16(place)))
  }

  claim never panics

  var missing = List<Int>()
  for place in 0..strand_count {
    if not own.has(u16(place)) { missing.push(place) }
  }

  missing
}

fn stray_places(own: Set<u16>, places: [u16]) -> List<Int> {
  proved require every at in 1..places.size { places[at - 1] < places[at] }

  claim agreement.are_rising(result)
  claim every place: Int {
    result.has(place)
      == any read_place in places { read_place == place and not own.has(read_place) }
  }

  claim never panics

  var stray = List<Int>()
  for place in places {
    if not own.has(place) { stray.push(place) }
  }

  stray
}
