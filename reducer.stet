// Removes repeats from a stream of letters, in one pass and in a buffer of fixed size.
//
// Take the difference between each letter and the one `repeat_length` before it. A repeat adds
// exactly `repeat_length` zeros in a row to those differences, and changes nothing else. So it's
// undone by dropping that many letters from a run of zeros. What's left at the end is the *root*.

part proofs/reducer

import masks
import ./roots
import ./runs

// Letters are compared this many at a time, with a bit of a u64 for each.
const window_size = 64

pub type Reducer {
  pub readonly repeat_length: Size,
  pub readonly max_size: Size,  // The longest root that the caller has a use for.
  buffer: List<u8>,
  size: Size = 0,  // How much of the buffer holds the root of the letters so far.
  run: Size = 0,   // How many zero differences that root ends with.
  pub readonly repeats: Int = 0,
  pub readonly seen: ProofOnly<List<u8>> = proof_only([]),  // All the letters so far.
} where repeat_length >= 1

// Whether the state is right for the letters so far. Only `push` breaks this, and only partway.
pub spec fn Reducer.is_valid(self) -> Bool {
  @buffer.size == @max_size + @repeat_length + window_size
    and @size <= @buffer.size
    and (@holds_root_of(@seen) or @has_given_up())
}

// The rest of the letters are ignored once the root can never be short enough.
spec fn Reducer.has_given_up(self) -> Bool {
  @size >= @repeat_length
    and @size - @run > @max_size
    and runs.settled_size(@seen, @repeat_length) > @max_size
}

spec fn Reducer.holds_root_of(self, letters: [u8]) -> Bool {
  @size <= @buffer.size
    and @buffer[..@size] == roots.root(letters, @repeat_length)
    and @run == runs.run_of(letters, @repeat_length)
    and @size + @repeats * @repeat_length == letters.size
}

pub fn Reducer.new(repeat_length: Size, max_size: Size) -> Reducer {
  require repeat_length >= 1

  claim result.is_valid(), result.seen == []
  claim result.repeat_length == repeat_length, result.max_size == max_size

  // A root can overshoot by an unfinished repeat, and a window is copied in before it's stripped.
  buffer = List.filled(max_size + repeat_length + window_size, u8(0))
  Reducer { repeat_length, max_size, buffer }
}

// Makes a Reducer, and pushes the letters to it.
pub fn Reducer.of(letters: [u8], repeat_length: Size, max_size: Size) -> Reducer {
  require repeat_length >= 1

  spec root = roots.root(letters, repeat_length)

  claim result.is_valid(), result.seen == letters
  claim result.repeat_length == repeat_length, result.max_size == max_size
  claim match result.root() {
    some(found) => found == root and root.size + result.repeats * repeat_length == letters.size
    none => root.size > max_size
  }

  var reducer = Reducer.new(repeat_length, max_size)
  reducer.push(letters)
  reducer
}

// Returns the root of all the letters so far, or none if it's longer than max_size.
pub fn Reducer.root(self) -> [u8]? {
  proved require @is_valid()

  spec root = roots.root(@seen, @repeat_length)

  claim (result is none) == (root.size > @max_size)
  claim if result is some(found) {
    found == root and root.size + @repeats * @repeat_length == @seen.size
  }

  if @size <= @max_size { @buffer[..@size] } else { none }
}

pub simd fn Reducer.push(edit self, letters: [u8]) {
  proved require @is_valid()

  claim @is_valid(), @seen == old @seen + letters
  claim @repeat_length == old @repeat_length, @max_size == old @max_size
  claim never allocates
  claim never panics except [Reducer.count_repeats]
  claim terminates

  spec before = @seen
  spec stream = before + letters

  // The first letters have none to be compared with.
  head = min(max(@repeat_length - @size, 0), letters.size)
  @buffer[@size..@size + head].copy_from(letters[..head])
  @size += head
  @seen = proof_only(before + letters[..head])
  proof if head > 0 { runs.a_short_stream_is_its_own_root(before, @repeat_length) }

  // Only the final run of zeros can still be dropped, so give up once the rest is too long.
  var at = head
  while at < letters.size and @size - @run <= @max_size {
    invariant 0 <= at <= letters.size, @seen == before + letters[..at], @is_valid()
    invariant at == letters.size or @size >= @repeat_length

    window = letters[at..min(at + window_size, letters.size)]
    is_all_zeros = @push_window(window)
    at += window.size
    if is_all_zeros and at >= @repeat_length { at += @skip_repeats(letters[at - @repeat_length..]) }
  }

  proof runs.what_is_settled_stays(stream, @seen.size, stream.size, @repeat_length)
  @seen = proof_only(stream)
}

// Counts the copies of its first stretch that `letters` goes on with, and returns their total size.
// They would leave the buffer as it is, so a long stutter needn't pass through it.
inline fn Reducer.skip_repeats(edit self, letters: [u8]) -> Size {
  spec length = old @repeat_length

  proved require @holds_root_of(@seen), length <= letters.size, length <= @seen.size
  proved require @seen[@seen.size - length..] == letters[..length]

  claim length + result <= letters.size, @seen == old @seen + letters[length..length + result]
  claim @holds_root_of(@seen)
  claim identical(self, Reducer { ..old self, repeats: @repeats, seen: @seen })

  count = letters[@repeat_length..].common_prefix(letters).size / @repeat_length
  @count_repeats(count)

  spec stream = @seen + letters[length..length + count * length]

  proof runs.over_zeros(stream, @seen.size, stream.size, count, length)
  @seen = proof_only(stream)

  count * @repeat_length
}

// Returns whether all of the window's differences were zero.
inline fn Reducer.push_window(edit self, window: [u8]) -> Bool {
  require window.size <= window_size
  proved require @is_valid(), @size - @run <= @max_size, @size >= @repeat_length

  claim @seen == old @seen + window, @holds_root_of(@seen), @size >= @repeat_length
  claim never panics except [Reducer.count_repeats]
  claim terminates
  claim @repeat_length == old @repeat_length,
    @max_size == old @max_size,
    @buffer.size == old @buffer.size

  spec length = @repeat_length
  spec start = @seen.size
  spec stream = @seen + window
  proof roots.a_root_keeps_the_last_stretch(@seen, length)
  proof roots.a_root_keeps_the_last_stretch(stream, length)

  @buffer[@size..@size + window.size].copy_from(window)
  changes = nonzero_differences(@buffer, @size, @repeat_length) & low_bits(window.size)
  run_starts = long_run_starts(changes, @repeat_length)
  prove marks_changes(changes, stream, start, length)

  @seen = proof_only(stream)

  // Each pass takes a run of zeros, and then all up to the next run that could hold a repeat.
  var at = 0
  loop {
    invariant 0 <= at <= window.size, @size <= old @size + at, @seen == stream
    invariant @holds_root_of(stream[..start + at])
    invariant @buffer[@size..@size + window.size - at] == window[at..]
    decreases window.size - at

    spec repeats_before = @repeats
    run_end = next_set_bit(changes, at, window.size)

    @size += run_end - at
    @run += run_end - at
    if @run >= @repeat_length {
      @drop_repeats()
      @buffer[@size..@size + window.size - run_end].copy_from(window[run_end..])
    }

    proof runs.over_zeros(stream, start + at, start + run_end, @repeats - repeats_before, length)

    if run_end == window.size { return changes == 0 }
    at = next_set_bit(run_starts, run_end, window.size)
    proof up_to_the_next_run(stream, start, changes, run_starts, run_end, at, length)
    @size += at - run_end
    @run = 0
  }
}

inline fn Reducer.drop_repeats(edit self) {
  count = @run / @repeat_length
  @size -= count * @repeat_length
  @run -= count * @repeat_length
  @count_repeats(count)
}

// This would overflow after 2^63 repeats, which is the only way that pushing letters can panic.
inline fn Reducer.count_repeats(edit self, count: Int) { @repeats += count }

// Returns a bit for each letter of the window at `start`, which is set if that letter differs from
// the one `distance` before it.
inline fn nonzero_differences(letters: [u8], start: Size, distance: Size) -> u64 {
  require distance <= start, start + window_size <= letters.size

  claim every i in 0..window_size {
    has_bit(result, i) == (letters[start + i] != letters[start - distance + i])
  }

  masks.bitmask_x64(i => letters[start + i] != letters[start - distance + i])
}

// Sets each bit at which `length` clear bits begin. Bits past the top count as clear, so a run that
// reaches the end of the window is included: the next window may finish it.
inline fn long_run_starts(changes: u64, length: Size) -> u64 {
  proved require length >= 1

  claim every i in 0..window_size { has_bit(result, i) == is_clear(changes, i, i + length) }

  wanted = min(length, window_size)
  var near_change = changes, covered = 1
  while covered < wanted {
    invariant every i in 0..window_size {
      has_bit(near_change, i) != is_clear(changes, i, i + covered)
    }

    step = min(covered, wanted - covered)
    near_change |= near_change >> step
    covered += step
  }

  ~near_change
}

// Returns the position of the first set bit in from..end, or `end` if there's none.
inline fn next_set_bit(mask: u64, from: Int, end: Int) -> Int {
  proved require 0 <= from <= end <= window_size

  claim from <= result <= end, is_clear(mask, from, result), result == end or has_bit(mask, result)

  min(masks.first_set_bit(mask & ~low_bits(from)), end)
}

inline fn low_bits(count: Int) -> u64 {
  proved require count >= 0

  claim every i in 0..window_size { has_bit(result, i) == (i < count) }

  if count >= 64 { u64.max_value() } else { (u64(1) << count) - 1 }
}
