// Pairs an alphabet's letters, so that a read of a strand's other side can be turned back.

import ./roots

// A byte that isn't a letter is its own partner, so it's no more readable once it's flipped.
pub type Partners { by_byte: [u8; 256] }
  claim every byte in 0..256 { @by_byte[@by_byte[byte]] == byte }

pub spec fn Partners.partner(self, byte: u8) -> u8 { @by_byte[byte] }

// What a read of the other side gives.
pub spec fn Partners.flipped(self, letters: [u8]) -> [u8] {
  opaque

  claim result.size == letters.size
  claim every at in 0..letters.size { result[at] == @partner(letters[letters.size - 1 - at]) }

  letters.reversed().map(letter => @partner(letter))
}

// Whether each letter has the partner that's at its position, and other bytes have themselves.
pub spec fn Partners.pairs(self, letters: [u8], partners: [u8]) -> Bool {
  partners.size == letters.size
    and (every at, letter in letters { @partner(letter) == partners[at] })
    and every byte: u8 { letters.has(byte) or @partner(byte) == byte }
}

// Whether the partners are the letters once each, and pair both ways.
pub spec fn are_partners(letters: [u8], partners: [u8]) -> Bool {
  partners.size == letters.size
    and (every partner in partners { letters.has(partner) })
    and partners.all_distinct(partner => partner)
    and every a in 0..letters.size {
      every b in 0..letters.size { (partners[a] == letters[b]) == (partners[b] == letters[a]) }
    }
}

// `partners` has one for each of the letters, in their order. Returns none unless they're those
// letters once each, and pair both ways.
pub fn Partners.of(letters: [u8], partners: [u8]) -> Partners? {
  proved require letters.all_distinct(letter => letter)

  claim (result is not none) == are_partners(letters, partners)
  claim if result is some(made) { made.pairs(letters, partners) }
  claim never panics
  claim terminates

  if partners.size != letters.size { return none }

  var by_byte: [u8; 256] = [0; 256]
  for byte in 0..256 { by_byte[byte] = u8(byte) }
  for at, letter in letters {
    // If each letter is its partner's partner, then no two can have the same one.
    back = try letters.find(partners[at])
    if partners[back] != letter { return none }
    by_byte[letter] = partners[at]
  }

  Partners { by_byte }
}

// Returns the letters backward, with each replaced by its partner.
pub fn Partners.flip(self, letters: [u8]) -> List<u8> {
  claim result == @flipped(letters)
  claim never panics
  claim terminates

  List.filled_by(letters.size, at => @by_byte[letters[letters.size - 1 - at]])
}

// The laws in proved.stet rest on these definitions, so here they are on the README's example.
pub proof fn an_example(paired: Partners) {
  require paired.pairs("ACGT", "TGCA")

  claim paired.flipped("AACG") == "CGTT".bytes
}

// So a reader can remove the repeats before it knows which side it has.
pub proof fn a_flip_has_the_flipped_root(paired: Partners, letters: [u8], length: Int) {
  require length >= 1

  claim roots.root(paired.flipped(letters), length) == paired.flipped(roots.root(letters, length))

  roots.repeats_lead_back_from_the_root(letters, length)
  roots.a_root_has_no_doubled_stretch(letters, length)
  flipped_repeats_are_undone(
    paired,
    roots.root(letters, length),
    roots.repeats_in(letters, length),
    length,
  )
}

proof fn flipped_repeats_are_undone(paired: Partners, block: [u8], ends: [Int], length: Int) {
  require length >= 1, roots.has_no_doubled_stretch(block, length)

  claim roots.root(paired.flipped(roots.stuttered(block, ends, length)), length)
    == paired.flipped(block)

  if ends.last() is some(end) {
    earlier = roots.stuttered(block, ends[..ends.size - 1], length)
    flipped_repeats_are_undone(paired, block, ends[..ends.size - 1], length)
    a_flipped_repeat_is_a_repeat(paired, earlier, end, length)
    roots.a_repeat_keeps_the_root(paired.flipped(earlier), earlier.size - end + length, length)
  } else {
    a_flip_doubles_nothing(paired, block, length)
    roots.a_block_is_its_own_root(paired.flipped(block), length)
  }
}

proof fn a_flipped_repeat_is_a_repeat(paired: Partners, letters: [u8], end: Int, length: Int) {
  claim paired.flipped(roots.repeated(letters, end, length))
    == roots.repeated(paired.flipped(letters), letters.size - end + length, length)
}

proof fn a_flip_doubles_nothing(paired: Partners, block: [u8], length: Int) {
  require roots.has_no_doubled_stretch(block, length)

  spec flipped = paired.flipped(block)

  claim roots.has_no_doubled_stretch(flipped, length)

  prove every end in 0..=block.size { not roots.is_doubled_at(flipped, end, length) } by {
    prove not roots.is_doubled_at(block, block.size - end + 2 * length, length)
  }
}
