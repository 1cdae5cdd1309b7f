import random
import ./model

fn to_nat(number: [u8]) -> Nat { Nat.from_bytes(number.reversed()) }

fn Numbering.to_number(self, nat: Nat) -> List<u8> {
  (nat.padded_bytes(@number_size()) else panic("the number is too large")).reversed()
}

// Returns the valid strings in dictionary order.
fn valid_strings(radix: Radix, repeat_length: Size, size: Size) -> List<List<u8>> {
  strings = model.all_strings(List.filled_by(radix, i => u8(i)), size)
  strings.filter(digits => not model.has_full_run(digits, radix, repeat_length))
}

// Favors long stretches of the lowest and highest digits, which bring a number near a boundary.
fn any_valid_string(
  radix: Radix,
  repeat_length: Size,
  size: Size,
  edit rng: random.Rng,
) -> List<u8> {
  var digits = List<u8>(), run = 0, mood = 0
  for place in 0..size {
    if place == 0 or rng.below(40) == 0 { mood = rng.below(3) }
    highest = if place >= repeat_length and run == repeat_length - 1 {
      radix - 2
    } else {
      radix - 1
    }

    digit = [0, highest, rng.between(0, highest)][mood]
    run = if place >= repeat_length and digit == radix - 1 { run + 1 } else { 0 }
    digits.push(u8(digit))
  }

  digits
}

test "binary strings with a repeat length of 2 are counted by the Fibonacci numbers" {
  for extra, fibonacci in [1, 2, 3, 5, 8, 13, 21] {
    expect Numbering.new(2, 2, 2 + extra).count == Nat.from_u64(u64(4 * fibonacci))
  }
}

test "short strings are numbered in dictionary order, with no gaps" {
  (radix, longest) = each((2, 9), (3, 6), (4, 5))
  for size in 1..=longest {
    for repeat_length in 1..=size {
      numbering = Numbering.new(radix, repeat_length, size)
      strings = valid_strings(radix, repeat_length, size)
      expect numbering.count == Nat.from_u64(u64(strings.size))
      for position, digits in strings {
        number = numbering.number_of(digits)
        expect to_nat(number) == Nat.from_u64(u64(position))
        expect numbering.digits_of(number) == digits
      }
    }
  }
}

test "long strings are numbered as in the model" (seed: u64) {
  var rng = random.new(seed)
  for radix in [2, 3, 4, 256, rng.between(5, 255)] {
    size = rng.between(1, 300)
    repeat_length = rng.between(1, min(size, [4, 4, 70][rng.below(3)]))
    numbering = Numbering.new(radix, repeat_length, size)
    counts = model.Counts.new(radix, repeat_length, size)
    expect numbering.count == counts.total()
    for _ in 0..4 {
      digits = any_valid_string(radix, repeat_length, size, edit rng)
      number = numbering.number_of(digits)
      expect to_nat(number) == counts.number_of(digits)
      expect numbering.digits_of(number) == digits
    }
  }
}

// These are the numbers whose quotients can't be estimated.
test "numbers on either side of each weight get the right strings" {
  (radix, size) = each((2, 400), (3, 180), (4, 140), (255, 40), (256, 70))
  repeat_length = each(1, 2, 3, size / 3, size)
  numbering = Numbering.new(radix, repeat_length, size)
  one = Nat.from_u64(1)
  for weight in count_endings(radix, repeat_length, size) {
    for nat in [
      weight.checked_sub(one) else panic("a weight is positive"),
      weight,
      weight.add(one),
    ] {
      if nat.compare(numbering.count) >= 0 { continue }
      digits = numbering.digits_of(numbering.to_number(nat))
      expect digits.all(digit => digit < radix)
      expect not model.has_full_run(digits, radix, repeat_length)
      expect to_nat(numbering.number_of(digits)) == nat
    }
  }
}
