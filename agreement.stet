// Defines which places a list of strands has, and whether the strands agree.
//
// None of this is compiled. It's what gathering.stet has to keep track of.

import ./layout { Strand }

pub spec fn has_place(strands: [Strand], place: Int) -> Bool {
  any strand in strands { strand.place == place }
}

// How many different places the strands have.
pub spec fn count_places(strands: [Strand]) -> Int {
  claim result >= 0, (result == 0) == (strands.size == 0)

  last = strands.last() else return 0
  earlier = strands[..strands.size - 1]
  count_places(earlier) + if has_place(earlier, last.place) { 0 } else { 1 }
}

// Whether two of them disagree about what this place holds, whatever their N.
pub spec fn is_disputed(strands: [Strand], place: Int) -> Bool {
  any a in strands {
    any b in strands { a.place == place and b.place == place and a.share != b.share }
  }
}

// Whether no two disagree about N, or about what a place holds.
pub spec fn all_agree(strands: [Strand]) -> Bool {
  every a in strands {
    every b in strands {
      a.needed == b.needed and (a.place != b.place or a.share == b.share)
    }
  }
}

pub spec fn are_enough(strands: [Strand]) -> Bool {
  strands.size > 0 and all_agree(strands) and count_places(strands) >= strands[0].needed
}

pub spec fn are_rising(places: [Int]) -> Bool {
  every at in 1..places.size { places[at - 1] < places[at] }
}
