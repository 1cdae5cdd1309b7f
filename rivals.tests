// Rival messages, which have one pool number: mixed reads, failed checks, and disputed or stray
// places.

import random
import ./helpers {
  dna, flip, needed, other_strands, our_message, our_strands, places, reader_of, strand_count,
}
import ./layout { Strand }
import ./model
import ./stutter { Code, NoMessage, ReadCounts, Recovered }

test "two messages with one pool number fail the check of the whole, or are mixed" {
  ours = our_strands()
  other = other_strands()
  expect reader_of(ours[..20] + other[20..needed]).recover() fails :failed_check
  expect reader_of(ours + [other[10]]).recover() fails :mixed
  expect reader_of([other[10]] + ours).recover() fails :mixed
}

test "a message that's stored again with another count of spares is another message" {
  ours = our_strands()
  again = dna().encode_pool(our_message(), 7, 6)
  expect reader_of(ours + again).recover() fails :mixed
  expect reader_of(ours[..needed - 1] + [again[needed]]).recover() fails :failed_check
}

test "a disagreement comes ahead of too few, and the counting goes on" {
  ours = our_strands()
  same_place = other_strands()[1]
  other_size = dna().encode_pool("", 7, 5)[2]
  var reader = reader_of([ours[1], each(same_place, other_size)])
  expect reader.recover() fails :mixed
  for strand in ours { reader.add(strand) }
  expect reader.recover() fails :mixed
  expect reader.counts == ReadCounts { good: strand_count + 2 }
}

test "the message comes from the lowest places, whatever order they were read in" {
  message = our_message()
  ours = our_strands()
  other = other_strands()
  is_reversed = each(false, true)
  above = ours[1..=needed] + [other[needed + 4]]
  missing = [0] + places(needed + 1, strand_count)
  expect reader_of(if is_reversed { above.reversed() } else { above }).recover()
    == Recovered { message, missing, stray: [needed + 4] }
  below = [other[0]] + ours[1..]
  expect reader_of(if is_reversed { below.reversed() } else { below }).recover() fails :failed_check
}

test "a flipped strand of another message is mixed" {
  ours = our_strands()
  other = other_strands()
  expect reader_of(ours + [flip(other[10])], "TGCA").recover() fails :mixed
}

test "one read of another size of message is found by its N" {
  ours = our_strands()
  hi = dna().encode_pool("Hi", 7, 0)
  copies = ours.flat_map(strand => List.filled(30, strand))
  reads = each(hi + copies, copies + hi)
  reader = reader_of(reads)
  expect reader.recover() fails :mixed
  expect reader.counts == ReadCounts { good: 30 * strand_count + 1 }
  expect reader.disputed() == [0]
  expect reader.inspect(hi[0]) == :good(1, 0)
  expect reader.inspect(ours[0]) == :good(needed, 0)

  kept = reads.filter(received => reader.inspect(received) is :good(its_n, _) and its_n == needed)
  sorted = reader_of(kept)
  expect sorted.recover() == Recovered { message: our_message(), missing: [] }
  expect sorted.disputed() == []

  apart = reader_of(hi + ours[1..])
  expect apart.recover() fails :mixed
  expect apart.disputed() == []
}

test "reads of a message of the same size are found by their disputed places" {
  (other, spare) = (other_strands(), needed + 2)
  in_order = our_strands() + [other[spare], other[10], other[10]]
  reads = each(in_order, in_order.reversed())
  reader = reader_of(reads)
  expect reader.recover() fails :mixed
  expect reader.disputed() == [10, spare]

  kept = reads.filter(
    received => reader.inspect(received) is :good(_, place) and place != 10 and place != spare
  )
  expect reader_of(kept).recover() == Recovered { message: our_message(), missing: [10, spare] }
}

test "a place isn't disputed if its reads differ only in their N" {
  short = dna().encode_pool(List.filled(100, u8(1)), 7, 0)
  long = dna().encode_pool(List.filled(200, u8(1)), 7, 0)
  reader = reader_of([short[1], long[1]])
  expect reader.recover() fails :mixed
  expect reader.disputed() == []
  expect reader_of(short + long).disputed() == [0, 4]
}

test "a place that only another message's strand was read for is missing and stray" {
  (ours, other) = (our_strands(), other_strands())
  reader = reader_of(ours[..needed] + other[needed..])
  spares = places(needed, strand_count)
  expect reader.recover() == Recovered { message: our_message(), missing: spares, stray: spares }
  expect reader.disputed() == []

  missing = places(needed + 1, needed + 4)
  expect reader_of(ours[..needed + 1] + [ours[needed + 4], other[needed + 2]]).recover()
    == Recovered { message: our_message(), missing, stray: [needed + 2] }
}

test "a strand past the message's last place is stray, but not missing" {
  added = dna().encode_pool(our_message(), 7, 10)[strand_count..].list()
  stray = places(strand_count, strand_count + 5)
  expect reader_of(our_strands() + added).recover()
    == Recovered { message: our_message(), missing: [], stray }
}

test "spares that were stored later don't make up for a lost strand" {
  ours = our_strands()
  added = dna().encode_pool(our_message(), 7, 10)[strand_count..].list()
  expect reader_of(ours[..5] + ours[6..needed] + added).recover() fails :failed_check
}

test "a message that's stored again shares all but its first strand and its spares" {
  message = our_message()
  (first, again) = (our_strands(), dna().encode_pool(message, 7, 10))
  expect first[1..needed] == again[1..needed]

  spares = places(needed, strand_count)
  expect reader_of([first[0]] + again[1..needed]).recover()
    == Recovered { message, missing: spares }

  var reader = reader_of([again[0]] + first[1..needed])
  missing = places(needed, needed + 10)
  expect reader.recover() == Recovered { message, missing }
  for strand in first[needed..] { reader.add(strand) }
  expect reader.recover() == Recovered { message, missing, stray: spares }
}

test "a flipped strand of another message is stray or disputed, but only with partners" {
  (message, ours, spare) = (our_message(), our_strands(), needed + 2)
  reads = ours[..needed] + [flip(other_strands()[spare])]
  missing = places(needed, strand_count)

  var reader = reader_of(reads, "TGCA")
  expect reader.recover() == Recovered { message, missing, stray: [spare] }
  expect reader.counts == ReadCounts { good: needed + 1, flipped: 1 }
  reader.add(ours[spare])
  expect reader.recover() fails :mixed
  expect reader.disputed() == [spare]

  one_sided = reader_of(reads)
  expect one_sided.recover() == Recovered { message, missing }
  expect one_sided.counts == ReadCounts { good: needed, unreadable: 1 }
}

test "rivals don't disturb another pool in the same tube" {
  tube = our_strands() + other_strands() + dna().encode_pool(our_message(), 8, 5)
  mixed = reader_of(tube)
  expect mixed.recover() fails :mixed
  expect mixed.counts == ReadCounts { good: 2 * strand_count, foreign: strand_count }
  expect mixed.disputed() == places(0, strand_count)

  apart = reader_of(tube, pool: 8)
  expect apart.recover() == Recovered { message: our_message(), missing: [], stray: [] }
  expect apart.counts == ReadCounts { good: strand_count, foreign: 2 * strand_count }
  expect apart.disputed() == []
}

test "a reader that's copied in the middle of a read shares nothing with its copy" {
  ours = our_strands()
  var original = reader_of(ours[..needed - 1])
  original.push(ours[needed - 1][..75])

  var copied = copy original
  copied.finish()
  copied.add(other_strands()[0])
  original.push(ours[needed - 1][75..])
  original.finish()

  expect original.recover()
    == Recovered { message: our_message(), missing: places(needed, strand_count) }
  expect original.counts == ReadCounts { good: needed }
  expect copied.recover() fails :mixed
  expect copied.disputed() == [0]
  expect copied.counts == ReadCounts { good: needed, unreadable: 1 }
}

// Returns a strand of the empty message, whose N is 1, with any count of strands in its body. Only
// a forger could make one whose place isn't below that count.
fn forged_strand(count: u16, place: u16) -> List<u8> {
  share = layout.wrap(7, count, [], layout.share_size(dna().data_size))
  dna().encode_block(layout.pack(Strand { pool: 7, needed: 1, place, share }, dna().data_size))
}

test "a strand past the last place is stray even if it fits the message, or gave it" {
  expect reader_of([forged_strand(2, 1), forged_strand(2, 2)]).recover()
    == Recovered { message: [], missing: [0], stray: [2] }
  expect reader_of([forged_strand(2, 65_534)]).recover()
    == Recovered { message: [], missing: [0, 1], stray: [65_534] }
  expect reader_of([forged_strand(0, 0)]).recover()
    == Recovered { message: [], missing: [], stray: [0] }
}

// Pools with one number and the same N. Their messages are the same or differ in one byte, so they
// have some strands in common, and each has its own count of spares.
fn rival_pools(code: Code, edit rng: random.Rng) -> List<(List<u8>, List<List<u8>>)> {
  first = rng.bytes(rng.between(1, 40))
  var pools = List<(List<u8>, List<List<u8>>)>()
  for spares in rng.sample(List.filled_by(20, count => count), 3) {
    var message = copy first
    if rng.chance(0.5) { message[rng.below(message.size)] ^= 1 }
    pools.push((message, code.encode_pool(message, 7, spares)))
  }

  pools
}

test "each place of a message is missing or had a read of that very strand, and never both" (
  seed: u64,
) {
  var rng = random.new(seed)
  code = Code.new("ACGT", 3, rng.between(65, 90))
  pools = rival_pools(code, edit rng)
  (message, ours) = pools[0]

  // The N lowest reads are ours, and each place above them is unread or from any of the pools.
  lowest = rng.sample(places(0, ours.size), code.encode_pool(message, 7, 0).size).sorted()
  var reads = lowest.map(place => ours[place]), stray = List<Int>()
  for place in lowest[lowest.size - 1] + 1..lowest.size + 20 {
    strand = pools[rng.below(3)].1.get(place) else continue
    if rng.chance(0.3) { continue }
    for _ in 0..rng.between(1, 2) { reads.push(strand) }
    if not ours.has(strand) { stray.push(place) }
  }

  rng.shuffle(edit reads)
  stuttered = reads.map(received => model.stutter(received, 3, rng.below(3), edit rng))
  recovered = reader_of(stuttered, code: code).recover()
  expect recovered.message == message
  expect recovered.stray == stray
  expect recovered.missing == places(0, ours.size).filter(place => not reads.has(ours[place]))
}

test "an answer that one more read can cure isn't mixed" {
  (ours, other) = (our_strands(), other_strands())
  var reader = reader_of(ours[..needed - 1] + [other[needed + 4]])
  expect reader.recover() fails :failed_check
  expect reader.disputed() == []

  reader.add(ours[needed])
  missing = [needed - 1] + places(needed + 1, strand_count)
  expect reader.recover() == Recovered { message: our_message(), missing, stray: [needed + 4] }

  reader.add(ours[needed + 4])
  expect reader.recover() fails :mixed
  expect reader.disputed() == [needed + 4]
  for strand in ours { reader.add(strand) }
  expect reader.recover() fails :mixed
}

// Two of the messages have an N of 3, and differ at every place. The third has an N of 2.
const rivals: List<Text> = ["abcdef", "ghijkl", "m"]

data Origin { rival: Size, place: Int }

fn model_disputed(origins: [Origin]) -> List<Int> {
  [0, 1, 2, 3, 4].filter(place => Set.of(origins).count(origin => origin.place == place) > 1)
}

// The answer that README.md gives for `recover`, worked out from where each read came from.
fn model_answer(origins: [Origin]) -> Recovered fails NoMessage {
  first = origins.first() else fail :nothing_found
  for a in origins {
    for b in origins {
      if (a.rival == 2) != (b.rival == 2) or (a.place == b.place and a != b) { fail :mixed }
    }
  }

  wanted = if first.rival == 2 { 2 } else { 3 }
  different = Set.of(origins).keys().sorted_by(origin => origin.place)
  if different.size < wanted { fail :too_few(wanted - different.size) }
  rival = different[0].rival
  if different[..wanted].any(origin => origin.rival != rival) { fail :failed_check }
  missing = [0, 1, 2, 3, 4].filter(place => not origins.has(Origin { rival, place }))
  stray = different.filter(origin => origin.rival != rival).map(origin => origin.place)
  Recovered { message: copy rivals[rival].bytes, missing, stray }
}

test "every four reads of three messages with one pool number get the model's answer" {
  code = Code.new("ACGT", 3, 65)
  pools = rivals.map(message => code.encode_pool(message, 7, if message.size == 1 { 3 } else { 2 }))
  choices = List.filled_by(15, i => u8(i))
  for order in model.all_strings(choices, each(1..=4)) {
    origins = order.map(choice => Origin { rival: choice / 5, place: choice % 5 })
    reader = reader_of(origins.map(origin => pools[origin.rival][origin.place]), code: code)
    expect reader.disputed() == model_disputed(origins)
    wanted = model_answer(origins) catch reason {
      expect reader.recover() fails reason
      continue
    }

    expect reader.recover() == wanted
  }
}
