// Defines a string's root, and proves that no number of repeats can change it.
//
// None of this is compiled. It's what reducer.stet has to compute.

// Whether the first `end` letters finish with a stretch of this length and then a copy of it.
pub spec fn is_doubled_at(letters: [u8], end: Int, length: Int) -> Bool {
  0 < 2 * length <= end <= letters.size
    and every i in end - length..end { letters[i] == letters[i - length] }
}

pub spec fn has_no_doubled_stretch(letters: [u8], length: Int) -> Bool {
  every end in 0..=letters.size { not is_doubled_at(letters, end, length) }
}

// What's left if the letters are read in order, and each copy is dropped as soon as it's complete.
pub spec fn root(letters: [u8], length: Int) -> [u8] {
  claim result.size <= letters.size

  last = letters.last() else return []
  grown = root(letters[..letters.size - 1], length) + [last]
  if is_doubled_at(grown, grown.size, length) { grown[..grown.size - length] } else { grown }
}

// Repeats the stretch that ends at `end`, if there's one.
pub spec fn repeated(letters: [u8], end: Int, length: Int) -> [u8] {
  if 0 < length <= end <= letters.size { letters[..end] + letters[end - length..] } else { letters }
}

// Makes a repeat at each of the places in turn, so a later one can fall inside an earlier one.
pub spec fn stuttered(letters: [u8], ends: [Int], length: Int) -> [u8] {
  end = ends.last() else return letters
  repeated(stuttered(letters, ends[..ends.size - 1], length), end, length)
}

// Whether each of the places is the end of a stretch when its turn comes, so that it makes a
// repeat.
pub spec fn all_make_repeats(ends: [Int], size: Int, length: Int) -> Bool {
  every turn, end in ends { length <= end <= size + turn * length }
}

// Whether `received` is the block with a repeat made at each of these places in turn.
pub spec fn is_stuttered(received: [u8], block: [u8], ends: [Int], length: Int) -> Bool {
  all_make_repeats(ends, block.size, length) and received == stuttered(block, ends, length)
}

// The laws in proved.stet rest on these definitions, so here they are on the README's example.
pub proof fn an_example() {
  claim is_stuttered("GATTATTACA", "GATTACA", [5], 3)
  claim has_no_doubled_stretch("GATTACA", 3), not has_no_doubled_stretch("GATTATTACA", 3)

  // This is where the copy ends.
  prove is_doubled_at("GATTATTACA", 8, 3)
}

// So the count of repeats that happened can be told from how much longer they made the block.
pub proof fn each_repeat_adds_a_stretch(block: [u8], ends: [Int], length: Int) {
  require length >= 1, all_make_repeats(ends, block.size, length)

  claim stuttered(block, ends, length).size == block.size + ends.size * length

  if ends.size > 0 {
    each_repeat_adds_a_stretch(block, ends[..ends.size - 1], length)
  }
}

pub proof fn any_repeats_are_undone(block: [u8], ends: [Int], length: Int) {
  require length >= 1, has_no_doubled_stretch(block, length)

  claim root(stuttered(block, ends, length), length) == block

  if ends.last() is some(end) {
    any_repeats_are_undone(block, ends[..ends.size - 1], length)
    a_repeat_keeps_the_root(stuttered(block, ends[..ends.size - 1], length), end, length)
  } else {
    a_block_is_its_own_root(block, length)
  }
}

// The repeats that turn the root of these letters back into them.
pub spec fn repeats_in(letters: [u8], length: Int) -> [Int] {
  last = letters.last() else return []
  start = letters[..letters.size - 1]
  grown = root(start, length) + [last]
  is_copy = is_doubled_at(grown, grown.size, length)
  (if is_copy { [grown.size - length] } else { [] }) + repeats_in(start, length)
}

// So a root is never a guess: nothing is dropped but what repeats could have added.
pub proof fn repeats_lead_back_from_the_root(letters: [u8], length: Int) {
  require length >= 1

  spec ends = repeats_in(letters, length)

  claim all_make_repeats(ends, root(letters, length).size, length)
  claim stuttered(root(letters, length), ends, length) == letters

  if letters.last() is some(last) {
    start = letters[..letters.size - 1]
    earlier = repeats_in(start, length)
    grown = root(start, length) + [last]
    repeats_lead_back_from_the_root(start, length)
    repeats_leave_a_later_letter(root(start, length), last, earlier, length)
    if is_doubled_at(grown, grown.size, length) {
      end = grown.size - length
      one_repeat_first(grown[..end], end, earlier, length)
    }
  }
}

proof fn repeats_leave_a_later_letter(block: [u8], letter: u8, ends: [Int], length: Int) {
  require length >= 1, all_make_repeats(ends, block.size, length)

  claim stuttered(block + [letter], ends, length) == stuttered(block, ends, length) + [letter]

  if ends.size > 0 {
    repeats_leave_a_later_letter(block, letter, ends[..ends.size - 1], length)
    each_repeat_adds_a_stretch(block, ends[..ends.size - 1], length)
  }
}

proof fn one_repeat_first(block: [u8], first: Int, ends: [Int], length: Int) {
  claim stuttered(block, [first] + ends, length)
    == stuttered(repeated(block, first, length), ends, length)

  if ends.size > 0 {
    one_repeat_first(block, first, ends[..ends.size - 1], length)
  }
}

pub proof fn a_block_is_its_own_root(block: [u8], length: Int) {
  require length >= 1, has_no_doubled_stretch(block, length)

  claim root(block, length) == block

  if block.size > 0 { a_block_is_its_own_root(block[..block.size - 1], length) }
}

pub proof fn a_root_has_no_doubled_stretch(letters: [u8], length: Int) {
  require length >= 1

  claim has_no_doubled_stretch(root(letters, length), length)

  if letters.last() is some(last) {
    a_root_has_no_doubled_stretch(letters[..letters.size - 1], length)
  }
}

pub proof fn a_repeat_keeps_the_root(letters: [u8], end: Int, length: Int) {
  require length >= 1

  claim root(repeated(letters, end, length), length) == root(letters, length)

  if length <= end <= letters.size {
    start = letters[..end]
    partway_through_a_copy(start, length, length)

    // The root is as it was by the end of the copy, and the same letters follow in both strings.
    equal_roots_stay_equal(start + letters[end - length..end], start, letters[end..], length)
  }
}

// A copy of the last stretch adds to the root until a doubled stretch is complete. That's dropped,
// and the rest of the copy puts back what the root had before.
proof fn partway_through_a_copy(letters: [u8], copied: Int, length: Int) {
  require 1 <= length <= letters.size, 0 <= copied <= length

  spec before = root(letters, length)
  spec part = letters[letters.size - length..letters.size - length + copied]
  spec after = root(letters + part, length)

  claim before.size >= length
  claim after == before[..before.size - length + copied]
    or (0 <= copied < length and after == before + part)

  a_root_keeps_the_last_stretch(letters, length)
  if copied > 0 {
    partway_through_a_copy(letters, copied - 1, length)
    a_root_has_no_doubled_stretch(letters, length)
    previous = root(letters + part[..copied - 1], length)
    grown = previous + [part[copied - 1]]
    if previous.size < before.size { prove grown == before[..before.size - length + copied] }
  }
}

pub proof fn a_root_keeps_the_last_stretch(letters: [u8], length: Int) {
  require length >= 1

  spec reduced = root(letters, length)
  spec kept = min(length, letters.size)

  claim reduced.size >= kept
  claim reduced[reduced.size - kept..] == letters[letters.size - kept..]

  if letters.size > 0 {
    a_root_keeps_the_last_stretch(letters[..letters.size - 1], length)
  }
}

proof fn equal_roots_stay_equal(a: [u8], b: [u8], rest: [u8], length: Int) {
  require root(a, length) == root(b, length)

  claim root(a + rest, length) == root(b + rest, length)

  if rest.size > 0 { equal_roots_stay_equal(a, b, rest[..rest.size - 1], length) }
}
