// Recovers a pool's message from the strands that a reader has gathered.

part of stutter

// Why a pool's message can't be given.
pub type NoMessage =
  | nothing_found  // No read was good.
  | mixed  // Good reads disagree about N or about a place, which no further read can cure.
  | too_few(more_needed: Size)  // That many more different strands would be enough.
  | failed_check  // The N lowest places aren't all of one message, but more reads may help.

NoMessage is Shown {
  fn text(self) -> Text {
    match self {
      :nothing_found => "no strand of this pool was found"
      :mixed => "the strands with this pool number aren't all of one message"
      :too_few(more) => "the message needs {more.with_noun("more strand", "more strands")}"
      :failed_check =>
        "the strands with this pool number aren't all of one message, but more reads may help"
    }
  }
}

// Both lists of places are in rising order.
pub data Recovered {
  message: List<u8>,
  missing: List<Int>,     // Its places that had no good read of this message, spares included.
  stray: List<Int> = [],  // Where a good read isn't one of its strands, even past its last place.
}

// Returns the message, as far as the reads so far can tell. More can be given afterward.
pub fn PoolReader.recover(self) -> Recovered fails NoMessage {
  spec strands = @good_strands()

  claim if fails reason { is_right_failure(reason, strands) }
  claim if succeeds {
    agreement.are_enough(strands) and missing_and_stray_match_reads(result, strands)
  }

  claim never panics
  claim terminates

  needed = @gathered.needed else fail :nothing_found
  if @gathered.is_mixed() { fail :mixed }
  if @gathered.shares.size < needed { fail :too_few(needed - @gathered.shares.size) }

  // Taking the lowest places makes the answer the same for any order of reads.
  read_places = @gathered.shares.keys().sorted()
  lowest = read_places[..needed].map(place => Share { place, bytes: @gathered.shares[place] })
  body = erasure.first_shares(needed, lowest, @gathered.share_size)
  contents = layout.unwrap(@gathered.pool, body) else fail :failed_check

  is_confirmed = confirm_places(@gathered, lowest, contents.strand_count)
  Recovered {
    message: contents.message,
    missing: unconfirmed(List.filled_by(contents.strand_count, place => u16(place)), is_confirmed),
    stray: unconfirmed(read_places, is_confirmed),
  }
}

// Says, for each of a message's places, whether it had a read of that very strand. The message came
// from the `lowest` shares, so only the others have to be worked out and compared.
fn confirm_places(gathered: Gathering, lowest: [Share], strand_count: u16) -> List<Bool> {
  proved require every share in lowest {
    gathered.shares.has(share.place) and share.bytes.size == gathered.share_size
  }

  claim result.size == strand_count
  claim every place in 0..strand_count {
    if result[place] { gathered.shares.has(u16(place)) }
  }

  claim never panics
  claim terminates

  var is_confirmed = List.filled(strand_count, false)
  for share in lowest {
    if share.place < strand_count { is_confirmed[share.place] = true }
  }

  // There are at most 2^16 places.
  proof pigeonhole_in_range(gathered.shares.keys(), place => Int(place), 0, 1 << 16)
  others = gathered.shares.keys().filter(place => place < strand_count and not is_confirmed[place])
  wanted = erasure.other_shares(others, lowest, gathered.share_size)
  for at, place in others {
    is_confirmed[place] = gathered.shares[place] == wanted.chunk(at, gathered.share_size)
  }

  is_confirmed
}

// Keeps the places that aren't confirmed, which includes any past the message's last.
fn unconfirmed(places: [u16], is_confirmed: [Bool]) -> List<Int> {
  proved require every at in 1..places.size { places[at - 1] < places[at] }

  claim agreement.are_rising(result)
  claim every place: Int {
    result.has(place) == any given in places { given == place and is_confirmed.get(given) != true }
  }

  claim never panics

  var kept = List<Int>()
  for place in places {
    if is_confirmed.get(place) != true { kept.push(place) }
  }

  kept
}
