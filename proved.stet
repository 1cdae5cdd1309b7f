// Laws about the calls that users make, with the numbers of their rules in NOTES.md. README.md says
// which rules are only tested.
//
// The laws about blocks and plain messages say nothing of roots, digits or weights. They rest only
// on what roots.stet means by a repeat (`is_stuttered`) and by a doubled stretch, so a slip in the
// decoding rule or in the numbering couldn't hide in them.
//
// Those about reading a pool also rest on the terms in pool_meaning.stet, chiefly `strand_in`, for
// the strand that a read holds, and `is_after_read`, for what a read does to a reader. A slip in
// one of those could hide in them.
//
// This file has no "pub module" line, so users can't import it.

import big { Nat }
import ./roots { has_no_doubled_stretch, is_stuttered }
import ./stutter { Code, Decoded, Decoder, PoolReader }

// Rule 1: after any repeats, a block gives back its data, and how many there were.
pub proof fn a_block_survives(code: Code, data: [u8], ends: [Int], received: [u8]) {
  require data.size == code.data_size
  require is_stuttered(received, code.encode_block(data), ends, code.repeat_length)

  claim code.decode_block(received).data == data
  claim code.decode_block(received).repeats == ends.size

  block = code.encode_block(data)
  repeats_are_seen_through(code, block, ends, received)
  little_endian_same(code.decode_block(received).data, data)
}

// The same for a number.
pub proof fn a_number_survives(code: Code, number: Nat, ends: [Int], received: [u8]) {
  require number.value() < code.block_count().value()
  require is_stuttered(received, code.encode_number(number), ends, code.repeat_length)

  claim code.decode_number(received).number.value() == number.value()
  claim code.decode_number(received).repeats == ends.size

  repeats_are_seen_through(code, code.encode_number(number), ends, received)
}

// The same for a message, with `ends[i]` for the repeats in block i.
pub proof fn a_message_survives(
  code: Code,
  message: List<u8>,
  ends: [List<Int>],
  received: [List<u8>],
) {
  require code.data_size > 0
  require received.size == ends.size, received.size == code.encode(message).size
  require every i in 0..received.size {
    is_stuttered(received[i], code.encode(message)[i], ends[i], code.repeat_length)
  }

  claim code.decode(received).data == message
  claim code.decode(received).repeats == ends.sum(each => each.size)

  blocks = code.encode(message)
  repeats_leave_the_contents(code, blocks, ends, received)
}

// Wherever a block is cut into pieces, a Decoder gives what decode_block gives for the whole.
pub fn pieces_decode_as_a_whole(code: Code, received: [u8], cuts: [Size]) -> Bool {
  claim result

  var decoder = Decoder.new(code), at: Size = 0
  for cut in cuts {
    invariant at <= received.size, decoder.received() == received[..at], decoder.is_for(code)

    end = min(at + cut, received.size)
    decoder.push(received[at..end])
    at = end
  }

  decoder.push(received[at..])
  in_pieces: Decoded? = decoder.finish() catch _ { none }
  whole: Decoded? = code.decode_block(received) catch _ { none }
  proof if in_pieces is some(a) and whole is some(b) {
    little_endian_same(a.data, b.data)
    scaling_keeps_order(a.repeats, b.repeats, code.repeat_length)
  }

  in_pieces == whole
}

// Rule 2: no encoded block has a doubled stretch.
pub proof fn nothing_encoded_is_doubled(code: Code, data: [u8], number: Nat) {
  spec length = code.repeat_length

  claim if code.encode_block(data) returns block { has_no_doubled_stretch(block, length) }
  claim if code.encode_number(number) returns block { has_no_doubled_stretch(block, length) }
  claim if code.encode(data) returns blocks {
    every block in blocks { has_no_doubled_stretch(block, length) }
  }
}

// Rule 3: every string of the block size with no doubled stretch has a number, which leads back to
// it. That no number is skipped is `a_number_survives`, with no repeats.
pub proof fn every_block_has_a_number(code: Code, block: [u8]) {
  require block.size == code.block_size, has_no_doubled_stretch(block, code.repeat_length)
  require every letter in block { code.letters().has(letter) }

  claim code.encode_number(code.decode_number(block).number) == block

  roots.a_block_is_its_own_root(block, code.repeat_length)
  stutter.each_block_has_its_own_number(code, block, block)
  stutter.each_block_has_its_own_number(
    code,
    block,
    code.encode_number(code.decode_number(block).number),
  )
}

// Rule 4: whatever comes by repeats from a string of the wrong length is rejected for its length.
pub proof fn a_wrong_length_is_rejected(code: Code, reduced: [u8], ends: [Int], received: [u8]) {
  require has_no_doubled_stretch(reduced, code.repeat_length), reduced.size != code.block_size
  require is_stuttered(received, reduced, ends, code.repeat_length)

  claim code.decode_block(received) fails :too_short(_) | :too_long
  claim code.decode_number(received) fails :too_short(_) | :too_long

  roots.any_repeats_are_undone(reduced, ends, code.repeat_length)
}

// I'm never given a guess: if data is returned, then that many repeats turn its block into exactly
// what was received. `repeats_in` only has to come up with them.
pub proof fn no_data_is_guessed(code: Code, received: [u8]) {
  spec ends = roots.repeats_in(received, code.repeat_length)

  claim if code.decode_block(received) returns decoded {
    decoded.repeats == ends.size
      and is_stuttered(received, code.encode_block(decoded.data), ends, code.repeat_length)
  }

  if code.decode_block(received) returns decoded {
    the_root_is_that_block(code, received, code.encode_block(decoded.data), decoded.repeats)
  }
}

pub proof fn no_number_is_guessed(code: Code, received: [u8]) {
  spec ends = roots.repeats_in(received, code.repeat_length)

  claim if code.decode_number(received) returns decoded {
    decoded.repeats == ends.size
      and is_stuttered(received, code.encode_number(decoded.number), ends, code.repeat_length)
  }

  if code.decode_number(received) returns decoded {
    stutter.each_block_has_its_own_number(code, code.root(received), code.root(received))
    if code.encode_number(decoded.number) returns block {
      the_root_is_that_block(code, received, block, decoded.repeats)
    }
  }
}

// A pool's strands all differ, and rule 2 holds for them too.
pub proof fn a_pool_has_different_strands(code: Code, message: [u8], pool: Int, spares: Int) {
  claim if code.encode_pool(message, pool, spares) returns strands {
    every place, strand in strands {
      has_no_doubled_stretch(strand, code.repeat_length) and not strands[..place].has(strand)
    }
  }
}

// After any repeats, a pool's strand is good for a reader of its number, which counts the repeats
// truly. For any other reader it's foreign, unless that has partners and the other side happens to
// be good. `add` and `finish` both claim `is_after_read`.
pub proof fn a_strand_is_recognized(
  message: [u8],
  pool: Int,
  spares: Int,
  place: Size,
  ends: [Int],
  received: [u8],
  before: PoolReader,
  after: PoolReader,
) {
  spec code = before.code()

  require code.encode_pool(message, pool, spares) returns strands
    and place < strands.size
    and is_stuttered(received, strands[place], ends, code.repeat_length)
  require after.is_after_read(before, received)

  claim after.counts.unreadable == before.counts.unreadable
  claim if before.pool() == pool {
    after.counts.good == before.counts.good + 1
      and after.counts.flipped == before.counts.flipped
      and after.counts.repeats == before.counts.repeats + ends.size
      and after.good_strands().last()
        == code.strand_in(code.encode_pool(message, pool, spares)[place])
  } else if not (before.has_partners() and before.is_good_side(before.flipped(received))) {
    after.counts.foreign == before.counts.foreign + 1
      and after.good_strands() == before.good_strands()
  }

  repeats_are_seen_through(code, code.encode_pool(message, pool, spares)[place], ends, received)
}

// Rule 8: two readers that are alike stay so, if one is given a read and the other is given that
// read or its flip. The exception, which takes chance, is a read that's good from both sides.
pub proof fn flipping_changes_nothing(
  received: [u8],
  before: PoolReader,
  after: PoolReader,
  other_before: PoolReader,
  other_after: PoolReader,
  is_flipped: Bool,
) {
  spec flipped = before.flipped(received)

  require before.is_like(other_before), after.is_after_read(before, received)
  require other_after.is_after_read(other_before, if is_flipped { flipped } else { received })
  require not (is_flipped and before.is_good_side(received) and before.is_good_side(flipped))

  claim after.is_like(other_after)

  stutter.a_flip_loses_nothing(before, received)
}

// A good read that's flipped is counted as such, unless it's good from both sides.
pub proof fn a_flipped_read_is_counted(received: [u8], before: PoolReader, after: PoolReader) {
  spec flipped = before.flipped(received)

  require before.is_good_side(received), not before.is_good_side(flipped)
  require after.is_after_read(before, flipped)

  claim after.counts.flipped == before.counts.flipped + 1
  claim after.counts.good == before.counts.good + 1
  claim after.good_strands().last() == before.code().strand_in(received)

  stutter.a_flip_loses_nothing(before, received)
}

// Rule 8 again: without partners, only the read as it stands decides what it counts as.
pub proof fn one_side_without_partners(received: [u8], before: PoolReader, after: PoolReader) {
  require not before.has_partners(), after.is_after_read(before, received)

  spec now = after.counts
  spec then = before.counts

  claim not after.has_partners(), now.flipped == then.flipped
  claim match before.code().strand_in(received) {
    some(strand) if strand.pool == before.pool() =>
      now.good == then.good + 1 and after.good_strands() == before.good_strands() + [strand]
    some(_) => now.foreign == then.foreign + 1
    none => now.unreadable == then.unreadable + 1
  }

  claim now.good + now.foreign + now.unreadable == then.good + then.foreign + then.unreadable + 1
}

// Rule 9: what `inspect` says of a read is how `add` or `finish` then counts it. It can't change
// the reader, which it doesn't take with `edit`.
pub proof fn a_read_counts_as_told(received: [u8], before: PoolReader, after: PoolReader) {
  require after.is_after_read(before, received)

  spec now = after.counts
  spec then = before.counts

  claim match before.inspect(received) {
    :good(needed, place) => now.good == then.good + 1
      and after.good_strands().last() is some(strand)
      and strand.needed == needed
      and strand.place == place
    :foreign => now.foreign == then.foreign + 1
    :unreadable => now.unreadable == then.unreadable + 1
  }

  claim now.good + now.foreign + now.unreadable == then.good + then.foreign + then.unreadable + 1
}

// Rule 11: once the answer is mixed, no further read changes it.
pub proof fn mixed_is_final(received: [u8], before: PoolReader, after: PoolReader) {
  require after.is_after_read(before, received)

  claim if before.recover() fails :mixed { after.recover() fails :mixed }
}

proof fn the_root_is_that_block(code: Code, received: [u8], block: [u8], repeats: Int) {
  require code.is_block(block),
    code.is_block(code.root(received)),
    code.has_repeats(received, repeats)
  require code.number(block) == code.number(code.root(received))

  spec ends = roots.repeats_in(received, code.repeat_length)

  claim repeats == ends.size, is_stuttered(received, block, ends, code.repeat_length)

  stutter.each_block_has_its_own_number(code, code.root(received), block)
  roots.repeats_lead_back_from_the_root(received, code.repeat_length)
  roots.each_repeat_adds_a_stretch(block, ends, code.repeat_length)
}

proof fn repeats_are_seen_through(code: Code, block: [u8], ends: [Int], received: [u8]) {
  require code.is_block(block), is_stuttered(received, block, ends, code.repeat_length)

  claim code.root(received) == block, code.root(block) == block
  claim received.size == block.size + ends.size * code.repeat_length
  claim every repeats: Int {
    code.has_repeats(received, repeats) == (repeats == ends.size)
  }

  roots.any_repeats_are_undone(block, ends, code.repeat_length)
  roots.a_block_is_its_own_root(block, code.repeat_length)
  roots.each_repeat_adds_a_stretch(block, ends, code.repeat_length)
}

proof fn repeats_leave_the_contents(
  code: Code,
  blocks: [List<u8>],
  ends: [List<Int>],
  received: [List<u8>],
) {
  require ends.size == blocks.size, received.size == blocks.size
  require every i in 0..blocks.size {
    code.is_block(blocks[i])
      and code.accepts(blocks[i])
      and is_stuttered(received[i], blocks[i], ends[i], code.repeat_length)
  }

  claim code.accepts_all(received), code.contents(received) == code.contents(blocks)
  claim code.extra_letters(received) == ends.sum(each => each.size) * code.repeat_length

  if blocks.size > 0 {
    last = blocks.size - 1
    repeats_leave_the_contents(code, blocks[..last], ends[..last], received[..last])
    repeats_are_seen_through(code, blocks[last], ends[last], received[last])
  }
}
