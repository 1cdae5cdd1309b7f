// Slow and obvious versions, written from the words of SPEC.md. They call none of the real code.

import random

// Returns where a stretch of this length is first followed by a copy of itself.
pub fn find_doubled(letters: [u8], length: Size) -> Int? {
  for at in 0..letters.size - 2 * length + 1 {
    if letters[at..at + length] == letters[at + length..at + 2 * length] { return at }
  }

  none
}

// Deletes one copy of a doubled stretch until none is left. Returns the rest, and how many went.
pub fn reduce(letters: [u8], length: Size) -> (List<u8>, Int) {
  var rest = copy letters, repeats = 0
  while find_doubled(rest, length) is some(at) {
    rest.remove_range(at, at + length)
    repeats += 1
  }

  (rest, repeats)
}

// Repeats a stretch at a random place, `times` times over, so repeats can fall inside each other.
pub fn stutter(letters: [u8], length: Size, times: Size, edit rng: random.Rng) -> List<u8> {
  var result = copy letters
  for _ in 0..times {
    at = rng.between(0, result.size - length)
    result = concat([result[..at + length], result[at..]])
  }

  result
}

// Lists every string of this size over the alphabet.
pub fn all_strings(alphabet: [u8], size: Size) -> List<List<u8>> {
  var strings: List<List<u8>> = [[]]
  for _ in 0..size {
    strings = strings.flat_map(start => alphabet.map(letter => concat([start, [letter]])))
  }

  strings
}
