// Pairs an alphabet's letters, so that a read of a strand's other side can be turned back.

import arrays

// A byte that isn't a letter is its own partner, so it's no more readable once it's flipped.
pub type Partners { by_byte: [u8; 256] }

pub spec fn Partners.partner(self, byte: u8) -> u8 { @by_byte[byte] }

// What a read of the other side gives.
pub spec fn Partners.flipped(self, letters: [u8]) -> [u8] {
  letters.reversed().map(letter => @partner(letter))
}

// Whether the partners are the letters once each, and pair both ways.
pub spec fn are_partners(letters: [u8], partners: [u8]) -> Bool {
  partners.size == letters.size
    and (every partner in partners { letters.has(partner) })
    and partners.all_distinct(partner => partner)
    and every a in 0..letters.size {
      every b in 0..letters.size { (partners[a] == letters[b]) == (partners[b] == letters[a]) }
    }
}

// `partners` has one for each of the letters, in their order. Returns none unless they're those
// letters once each, and pair both ways.
pub fn Partners.of(letters: [u8], partners: [u8]) -> Partners? {
  if partners.size != letters.size { return none }

  var by_byte: [u8; 256] = arrays.filled_by(byte => u8(byte))
  for at, letter in letters {
    // If each letter is its partner's partner, then no two can have the same one.
    back = try letters.find(partners[at])
    if partners[back] != letter { return none }
    by_byte[letter] = partners[at]
  }

  Partners { by_byte }
}

// Returns the letters backward, with each replaced by its partner.
pub fn Partners.flip(self, letters: [u8]) -> List<u8> {
  List.filled_by(letters.size, at => @by_byte[letters[letters.size - 1 - at]])
}
