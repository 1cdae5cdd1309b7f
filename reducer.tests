import random
import ./model

fn expect_model_answer(reducer: Reducer, letters: [u8]) {
  (root, repeats) = model.reduce(letters, reducer.repeat_length)
  if root.size > reducer.max_size {
    expect reducer.root() is none
  } else {
    expect reducer.root() == root[..] and reducer.repeats == repeats
  }
}

test "repeats are removed and counted" {
  reducer = Reducer.of("GATGATTACACACA", 3, 20)
  expect reducer.root() == "GATTACACACA".bytes and reducer.repeats == 1

  in_pairs = Reducer.of("GATGATTACACACA", 2, 20)
  expect in_pairs.root() == "GATGATTACA".bytes and in_pairs.repeats == 2
}

test "a root may pass the limit while a repeat is unfinished" {
  var reducer = Reducer.of("GATCAT", 3, 4)
  expect reducer.root() is none
  reducer.push("C")
  expect reducer.root() == "GATC".bytes
}

test "every short string reduces as in the model" {
  repeat_length = each(1..=4)
  for size in 0..=10 {
    for letters in model.all_strings("ab", size) {
      expect_model_answer(Reducer.of(letters, repeat_length, 6), letters)
    }
  }
}

test "a long stream reduces as in the model, wherever it's cut" (seed: u64) {
  var rng = random.new(seed)
  for repeat_length in [1, 2, 3, 7, 31, 63, 64, 65, 130] {
    radix = rng.between(2, 4)
    start = List.filled_by(repeat_length + rng.below(200), _ => u8(rng.below(radix)))
    letters = model.stutter(start, repeat_length, rng.below(12), edit rng)

    // The limit is the root's size, or one to either side of it.
    max_size = model.reduce(letters, repeat_length).0.size + rng.between(-1, 1)
    var reducer = Reducer.new(repeat_length, max_size), at = 0
    while at < letters.size {
      end = min(at + rng.below(1 << rng.between(1, 9)), letters.size)
      reducer.push(letters[at..end])
      at = end
    }

    expect_model_answer(reducer, letters)
  }
}

test "a repeat is found at every place in a window" {
  repeat_length = each(1, 2, 5, 63, 64, 65)
  root = List.filled_by(200, i => u8(i))
  for at in 0..=root.size - repeat_length {
    reducer = Reducer.of(concat([root[..at + repeat_length], root[at..]]), repeat_length, root.size)
    expect reducer.root() == root[..] and reducer.repeats == 1
  }
}

test "a stream that's far too long stays within the buffer" {
  expect Reducer.of("abc".repeat(10_000), each(1, 2, 4, 100), each(0, 1, 100)).root() is none
}

test "a long stutter is counted exactly, wherever it stops" {
  repeat_length = each(1, 3, 64, 100)
  stretch = List.filled_by(repeat_length, i => u8(i))
  stutter = stretch.repeat(500 / repeat_length)
  for size in 0..stutter.size by 7 {
    letters = concat([stutter[..size], [u8(200)], stretch])
    expect_model_answer(Reducer.of(letters, repeat_length, 400), letters)
  }
}
