// Removes repeats from a stream of letters, in one pass and in a buffer of fixed size.
//
// Take the difference between each letter and the one `repeat_length` before it. A repeat adds
// exactly `repeat_length` zeros in a row to those differences, and changes nothing else. So it's
// undone by dropping that many letters from a run of zeros. What's left at the end is the *root*.

import masks
import ./roots

// Letters are compared this many at a time, with a bit of a u64 for each.
const window_size = 64

pub type Reducer {
  repeat_length: Size,
  pub readonly max_size: Size,  // The longest root that the caller has a use for.
  buffer: List<u8>,
  size: Size = 0,  // How much of the buffer holds the root of the letters so far.
  run: Size = 0,   // How many zero differences that root ends with.
  pub readonly repeats: Int = 0,
} where repeat_length >= 1

pub fn Reducer.new(repeat_length: Size, max_size: Size) -> Reducer {
  require repeat_length >= 1

  // A root can overshoot by an unfinished repeat, and a window is copied in before it's stripped.
  buffer = List.filled(max_size + repeat_length + window_size, u8(0))
  Reducer { repeat_length, max_size, buffer }
}

// Makes a Reducer, and pushes the letters to it.
pub fn Reducer.of(letters: [u8], repeat_length: Size, max_size: Size) -> Reducer {
  require repeat_length >= 1

  spec root = roots.root(letters, repeat_length)

  tested claim match result.root() {
    some(found) => found == root and root.size + result.repeats * repeat_length == letters.size
    none => root.size > max_size
  }

  var reducer = Reducer.new(repeat_length, max_size)
  reducer.push(letters)
  reducer
}

// Returns the root of all the letters so far, or none if it's longer than max_size.
pub fn Reducer.root(self) -> [u8]? {
  if @size <= @max_size { @buffer[..@size] } else { none }
}

pub simd fn Reducer.push(edit self, letters: [u8]) {
  claim never allocates

  // The first letters have none to be compared with.
  head = min(max(@repeat_length - @size, 0), letters.size)
  @buffer[@size..@size + head].copy_from(letters[..head])
  @size += head

  // Only the final run of zeros can still be dropped, so give up once the rest is too long.
  var at = head
  while at < letters.size and @size - @run <= @max_size {
    window = letters[at..min(at + window_size, letters.size)]
    is_all_zeros = @push_window(window)
    at += window.size
    if is_all_zeros and at >= @repeat_length { at += @skip_repeats(letters[at - @repeat_length..]) }
  }
}

// Counts the copies of its first stretch that `letters` goes on with, and returns their total size.
// They would leave the buffer as it is, so a long stutter needn't pass through it.
inline fn Reducer.skip_repeats(edit self, letters: [u8]) -> Size {
  count = letters[@repeat_length..].common_prefix(letters).size / @repeat_length
  @repeats += count
  count * @repeat_length
}

// Returns whether all of the window's differences were zero.
inline fn Reducer.push_window(edit self, window: [u8]) -> Bool {
  require window.size <= window_size

  @buffer[@size..@size + window.size].copy_from(window)
  changes = nonzero_differences(@buffer, @size, @repeat_length) & low_bits(window.size)
  run_starts = long_run_starts(changes, @repeat_length)

  // Each pass takes a run of zeros, and then all up to the next run that could hold a repeat.
  var at = 0
  loop {
    run_end = next_set_bit(changes, at, window.size)
    @size += run_end - at
    @run += run_end - at
    if @run >= @repeat_length {
      @drop_repeats()
      @buffer[@size..@size + window.size - run_end].copy_from(window[run_end..])
    }

    if run_end == window.size { return changes == 0 }
    at = next_set_bit(run_starts, run_end, window.size)
    @size += at - run_end
    @run = 0
  }
}

inline fn Reducer.drop_repeats(edit self) {
  count = @run / @repeat_length
  @size -= count * @repeat_length
  @run -= count * @repeat_length
  @repeats += count
}

// Returns a bit for each letter of the window at `start`, which is set if that letter differs from
// the one `distance` before it.
inline fn nonzero_differences(letters: [u8], start: Size, distance: Size) -> u64 {
  require distance <= start, start + window_size <= letters.size

  masks.bitmask_x64(i => letters[start + i] != letters[start - distance + i])
}

// Sets each bit at which `length` clear bits begin. Bits past the top count as clear, so a run that
// reaches the end of the window is included: the next window may finish it.
inline fn long_run_starts(changes: u64, length: Size) -> u64 {
  wanted = min(length, window_size)
  var near_change = changes, covered = 1
  while covered < wanted {
    step = min(covered, wanted - covered)
    near_change |= near_change >> step
    covered += step
  }

  ~near_change
}

// Returns the position of the first set bit in from..end, or `end` if there's none.
inline fn next_set_bit(mask: u64, from: Int, end: Int) -> Int {
  min(masks.first_set_bit(mask & ~low_bits(from)), end)
}

inline fn low_bits(count: Int) -> u64 {
  if count >= 64 { u64.max_value() } else { (u64(1) << count) - 1 }
}
