// Lemmas about the masks of a window.

part of reducer

// Whether a bit is set for just those letters from `start` on whose difference isn't zero.
spec fn marks_changes(changes: u64, stream: [u8], start: Int, length: Int) -> Bool {
  every i in 0..window_size {
    has_bit(changes, i)
      == (start + i < stream.size and not runs.is_zero_at(stream, start + i, length))
  }
}

spec fn is_clear(mask: u64, from: Int, end: Int) -> Bool {
  every i in from..end { not has_bit(mask, i) }
}

proof fn up_to_the_next_run(
  stream: [u8],
  start: Int,
  changes: u64,
  run_starts: u64,
  from: Int,
  end: Int,
  length: Int,
) {
  require length >= 1,
    start >= 0,
    stream.size - start <= window_size,
    0 <= from <= end <= stream.size - start
  require marks_changes(changes, stream, start, length), has_bit(changes, from)
  require every i in 0..window_size { has_bit(run_starts, i) == is_clear(changes, i, i + length) }
  require is_clear(run_starts, from, end), start + end == stream.size or has_bit(run_starts, end)

  claim from < end
  claim roots.root(stream[..start + end], length)
    == roots.root(stream[..start + from], length) + stream[start + from..start + end]
  claim runs.run_of(stream[..start + end], length) == 0

  prove not is_clear(changes, from, from + length)
  prove from < end
  prove is_clear(changes, end, end + length)
  prove not is_clear(changes, end - 1, end - 1 + length)
  prove has_bit(changes, end - 1)
  prove every at in start + from..start + end {
    not runs.has_repeat_at(stream, at, start + end, length)
  } by {
    prove not has_bit(run_starts, at - start)
    prove not is_clear(changes, at - start, at - start + length)
    prove every i in at - start..at - start + length { not has_bit(changes, i) } by {
      prove runs.is_zero_at(stream, start + i, length)
    }
  }

  runs.over_no_repeats(stream, start + from, start + end, length)
  prove not runs.is_zero_at(stream, start + end - 1, length)
}

proof fn spreading_bits(near: u64, changes: u64, covered: Int, step: Int) {
  require 0 <= step < 64, step <= covered
  require every i in 0..window_size { has_bit(near, i) != is_clear(changes, i, i + covered) }

  claim every i in 0..window_size {
    has_bit(near | (near >> step), i) != is_clear(changes, i, i + covered + step)
  } by {
    prove has_bit(near | (near >> step), i) == (has_bit(near, i) or has_bit(near, i + step)) by bits
    prove has_bit(near, i + step) != is_clear(changes, i + step, i + step + covered)
    prove is_clear(changes, i, i + covered + step)
      == (is_clear(changes, i, i + covered) and is_clear(changes, i + step, i + step + covered))
  }
}
