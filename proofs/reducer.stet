// Lemmas about the masks of a window.

part of reducer

// Whether a bit is set for just those letters from `start` on whose difference isn't zero.
spec fn marks_changes(changes: u64, stream: [u8], start: Int, length: Int) -> Bool {
  every i in 0..window_size {
    has_bit(changes, i)
      == (start + i < stream.size and not runs.is_zero_at(stream, start + i, length))
  }
}

spec fn is_clear(mask: u64, from: Int, end: Int) -> Bool {
  every i in from..end { not has_bit(mask, i) }
}

proof fn up_to_the_next_run(
  stream: [u8],
  start: Int,
  changes: u64,
  run_starts: u64,
  from: Int,
  end: Int,
  length: Int,
) {
  require length >= 1,
    start >= 0,
    stream.size - start <= window_size,
    0 <= from <= end <= stream.size - start
  require marks_changes(changes, stream, start, length), has_bit(changes, from)
  require every i in 0..window_size { has_bit(run_starts, i) == is_clear(changes, i, i + length) }
  require is_clear(run_starts, from, end), start + end == stream.size or has_bit(run_starts, end)

  claim from < end
  claim roots.root(stream[..start + end], length)
    == roots.root(stream[..start + from], length) + stream[start + from..start + end]
  claim runs.run_of(stream[..start + end], length) == 0

  prove not is_clear(changes, end - 1, end - 1 + length)
  prove every at in start + from..start + end {
    not runs.has_repeat_at(stream, at, start + end, length)
  } by {
    prove not is_clear(changes, at - start, at - start + length)
  }

  runs.over_no_repeats(stream, start + from, start + end, length)
}
