// Pairs an alphabet's letters, so that a read of a strand's other side can be turned back.

import arrays

// A byte that isn't a letter is its own partner, so it's no more readable once it's flipped.
pub type Partners { by_byte: [u8; 256] }

// `partners` has one for each of the letters, in their order. Returns none unless they're those
// letters once each, and pair both ways.
pub fn Partners.of(letters: [u8], partners: [u8]) -> Partners? {
  if partners.size != letters.size { return none }

  var by_byte: [u8; 256] = arrays.filled_by(byte => u8(byte))
  for at, letter in letters {
    // If each letter is its partner's partner, then no two can have the same one.
    back = try letters.find(partners[at])
    if partners[back] != letter { return none }
    by_byte[letter] = partners[at]
  }

  Partners { by_byte }
}

// Returns the letters backward, with each replaced by its partner.
pub fn Partners.flip(self, letters: [u8]) -> List<u8> {
  List.filled_by(letters.size, at => @by_byte[letters[letters.size - 1 - at]])
}
