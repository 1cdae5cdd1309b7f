// Describes a root in the reducer's terms, which are runs of zero differences.
//
// None of this is compiled. The lemmas say what happens to a root over a whole stretch of a stream,
// since the reducer never looks at one letter at a time.

import ./roots { root }

// Whether the letter at this position equals the one `length` before it.
pub spec fn is_zero_at(letters: [u8], at: Int, length: Int) -> Bool {
  0 < length <= at < letters.size and letters[at] == letters[at - length]
}

// Whether the letters end with exactly `run` zero differences.
pub spec fn ends_with_run(letters: [u8], run: Int, length: Int) -> Bool {
  0 <= run <= letters.size
    and (every at in letters.size - run..letters.size { is_zero_at(letters, at, length) })
    and not is_zero_at(letters, letters.size - run - 1, length)
}

// How many zero differences the root of these letters ends with.
pub spec fn run_of(letters: [u8], length: Int) -> Int {
  require length >= 1

  claim 0 <= result < length

  if not is_zero_at(letters, letters.size - 1, length) { return 0 }
  longer = run_of(letters[..letters.size - 1], length) + 1
  if longer == length { 0 } else { longer }
}

proof fn a_root_ends_with_its_run(letters: [u8], length: Int) {
  require length >= 1

  claim ends_with_run(root(letters, length), run_of(letters, length), length)

  if letters.last() is some(last) {
    start = letters[..letters.size - 1]
    a_root_ends_with_its_run(start, length)
    after_a_letter(start, last, length)
  }
}

proof fn after_a_letter(start: [u8], last: u8, length: Int) {
  require length >= 1, ends_with_run(root(start, length), run_of(start, length), length)

  spec letters = start + [last]
  spec grown = root(start, length) + [last]
  spec is_copy = is_zero_at(letters, start.size, length) and run_of(start, length) == length - 1

  claim root(letters, length) == if is_copy { grown[..grown.size - length] } else { grown }
  claim ends_with_run(root(letters, length), run_of(letters, length), length)

  roots.a_root_keeps_the_last_stretch(start, length)
}

// What one more letter of a stream does.
proof fn one_step(stream: [u8], at: Int, length: Int) {
  require length >= 1, 0 <= at < stream.size

  spec grown = root(stream[..at], length) + [stream[at]]
  spec run = if is_zero_at(stream, at, length) { run_of(stream[..at], length) + 1 } else { 0 }

  claim root(stream[..at + 1], length)
    == if run == length { grown[..grown.size - length] } else { grown }
  claim run_of(stream[..at + 1], length) == if run == length { 0 } else { run }

  a_root_ends_with_its_run(stream[..at], length)
  after_a_letter(stream[..at], stream[at], length)
}

// A stretch of zeros lengthens the run, and each `length` of them is a repeat that's dropped.
pub proof fn over_zeros(stream: [u8], start: Int, end: Int, repeats: Int, length: Int) {
  spec grown = root(stream[..start], length) + stream[start..end]
  spec run = run_of(stream[..start], length) + end - start - repeats * length

  require length >= 1, 0 <= start <= end <= stream.size, repeats >= 0, 0 <= run < length
  require every at in start..end { is_zero_at(stream, at, length) }
  decreases end

  claim repeats * length <= grown.size
  claim root(stream[..end], length) == grown[..grown.size - repeats * length]
  claim run_of(stream[..end], length) == run

  if start < end {
    earlier = if run == 0 { repeats - 1 } else { repeats }
    over_zeros(stream, start, end - 1, earlier, length)
    one_step(stream, end - 1, length)
    roots.a_root_keeps_the_last_stretch(stream[..end - 1], length)
    zeros_join_the_run(stream, start, end, length)
  }
}

proof fn zeros_join_the_run(stream: [u8], start: Int, end: Int, length: Int) {
  require length >= 1, 0 <= start <= end <= stream.size
  require every at in start..end { is_zero_at(stream, at, length) }

  spec before = root(stream[..start], length)
  spec grown = before + stream[start..end]

  claim every at in before.size - run_of(stream[..start], length)..grown.size {
    is_zero_at(grown, at, length)
  }

  a_root_ends_with_its_run(stream[..start], length)
  roots.a_root_keeps_the_last_stretch(stream[..start], length)
}

// Whether `length` zero differences begin at this position, and are over by `end`.
pub spec fn has_repeat_at(stream: [u8], start: Int, end: Int, length: Int) -> Bool {
  start + length <= end and every at in start..start + length { is_zero_at(stream, at, length) }
}

// From a difference that isn't zero, the root takes every letter until a repeat is complete.
pub proof fn over_no_repeats(stream: [u8], start: Int, end: Int, length: Int) {
  require length >= 1, 0 <= start < end <= stream.size, not is_zero_at(stream, start, length)
  require every at in start..end { not has_repeat_at(stream, at, end, length) }
  decreases end

  spec run = run_of(stream[..end], length)

  claim root(stream[..end], length) == root(stream[..start], length) + stream[start..end]
  claim run < end - start
  claim every at in end - run..end { is_zero_at(stream, at, length) }

  one_step(stream, end - 1, length)
  if start < end - 1 {
    over_no_repeats(stream, start, end - 1, length)
    if start <= end - length { prove not has_repeat_at(stream, end - length, end, length) }
  }
}

// How much of the root can't be dropped, whatever letters follow.
pub spec fn settled_size(letters: [u8], length: Int) -> Int {
  require length >= 1

  root(letters, length).size - run_of(letters, length)
}

pub proof fn what_is_settled_stays(stream: [u8], start: Int, end: Int, length: Int) {
  require length >= 1, 0 <= start <= end <= stream.size
  decreases end

  claim settled_size(stream[..start], length) <= settled_size(stream[..end], length)

  if start < end {
    what_is_settled_stays(stream, start, end - 1, length)
    one_step(stream, end - 1, length)
  }
}

pub proof fn a_short_stream_is_its_own_root(letters: [u8], length: Int) {
  require length >= 1, letters.size <= length

  claim root(letters, length) == letters, run_of(letters, length) == 0

  if letters.size > 0 {
    a_short_stream_is_its_own_root(letters[..letters.size - 1], length)
  }
}
