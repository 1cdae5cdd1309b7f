// Defines the valid strings of digits and their numbers, and proves that they match one to one.
//
// None of this is compiled. It's what numbering.stet has to compute.

pub spec data Shape { radix: Int, repeat_length: Int, size: Int }
  where radix >= 2, 1 <= repeat_length <= size

// Whether the first `end` digits finish with `repeat_length` highest digits, all after the head.
pub spec fn Shape.has_full_run_at(self, digits: [u8], end: Int) -> Bool {
  2 * @repeat_length <= end <= digits.size
    and every i in end - @repeat_length..end { digits[i] == @radix - 1 }
}

pub spec fn Shape.is_valid(self, digits: [u8]) -> Bool {
  digits.size == @size
    and (every digit in digits { digit < @radix })
    and every end in 0..=@size { not @has_full_run_at(digits, end) }
}

// How many valid ways there are to go on from a place, after a run of highest digits.
spec fn Shape.endings(self, place: Int, run: Int) -> Int {
  decreases @size - place

  if run >= @repeat_length { return 0 }
  if place >= @size { return 1 }
  longer = if place < @repeat_length { 0 } else { run + 1 }
  (@radix - 1) * @endings(place + 1, 0) + @endings(place + 1, longer)
}

// How many valid ways there are to go on after a place, if its digit isn't the highest.
pub spec fn Shape.weight(self, place: Int) -> Int {
  opaque

  claim result >= 1
  claim if place >= @size - 1 { result == 1 }

  proof a_run_leaves_fewer_endings(self, place + 1, 0, 0)

  @endings(place + 1, 0)
}

pub spec fn Shape.count(self) -> Int { @weight(-1) }

// The sum of each digit times its weight, if the first is in place `start`.
pub spec fn Shape.worth(self, digits: [u8], start: Int) -> Int {
  claim result >= 0

  last = digits.last() else return 0
  @worth(digits[..digits.size - 1], start) + last * @weight(start + digits.size - 1)
}

pub spec fn Shape.number(self, digits: [u8]) -> Int { @worth(digits, 0) }

// Whether each digit is what's left of the number, divided by its weight. The first is in place
// `start`.
pub spec fn Shape.spells(self, digits: [u8], number: Int, start: Int) -> Bool {
  every done in 0..=digits.size {
    0 <= number - @worth(digits[..done], start) < @weight(start + done - 1)
  }
}

proof fn a_run_leaves_fewer_endings(shape: Shape, place: Int, run: Int, longer: Int) {
  require 0 <= run <= longer
  decreases shape.size - place

  claim 0 <= shape.endings(place, longer) <= shape.endings(place, run)
  claim shape.endings(place, 0) >= 1

  if place < shape.size {
    a_run_leaves_fewer_endings(shape, place + 1, 0, 1)
    a_run_leaves_fewer_endings(shape, place + 1, run + 1, longer + 1)
  }
}

pub proof fn weights_shrink_slowly(shape: Shape, place: Int) {
  claim shape.weight(place) <= shape.weight(place - 1) <= shape.radix * shape.weight(place)
  claim shape.weight(place - 1) <= 256 * shape.weight(place) or shape.radix > 256

  a_run_leaves_fewer_endings(shape, place + 1, 0, 1)
}

pub proof fn weights_never_grow(shape: Shape, place: Int, later: Int) {
  require place <= later
  decreases later - place

  claim shape.weight(later) <= shape.weight(place)

  if place < later {
    weights_never_grow(shape, place, later - 1)
    weights_shrink_slowly(shape, later)
  }
}

// How many endings begin with a run that stops just before `end`, and is full.
spec fn Shape.full_runs_to(self, end: Int) -> Int {
  if end > @size { 0 } else if end == @size { 1 } else { (@radix - 1) * @weight(end) }
}

// The weights can be worked out with no count for each length of run.
pub proof fn one_weight_from_the_next(shape: Shape, place: Int) {
  require 0 <= place < shape.size

  spec end = place + shape.repeat_length
  spec lost = shape.radix * shape.weight(place) - shape.weight(place - 1)

  claim lost
    == if place < shape.repeat_length or end > shape.size {
      0
    } else if end == shape.size {
      1
    } else {
      (shape.radix - 1) * shape.weight(end)
    }

  if place >= shape.repeat_length { what_a_longer_run_loses(shape, place + 1, 0) }
}

proof fn what_a_longer_run_loses(shape: Shape, place: Int, run: Int) {
  require shape.repeat_length <= place <= shape.size, 0 <= run < shape.repeat_length
  decreases shape.size - place

  claim shape.endings(place, run) - shape.endings(place, run + 1)
    == shape.full_runs_to(place + shape.repeat_length - run - 1)

  if place < shape.size and run + 1 < shape.repeat_length {
    what_a_longer_run_loses(shape, place + 1, run + 1)
  }
}

// How many highest digits come just before a place, after the head.
spec fn Shape.run_before(self, digits: [u8], place: Int) -> Int {
  require 0 <= place <= digits.size
  decreases place

  claim 0 <= result <= max(place - @repeat_length, 0)
  claim every i in place - result..place { digits[i] == @radix - 1 }
  claim place - result <= @repeat_length or digits[place - result - 1] != @radix - 1

  if place <= @repeat_length or digits[place - 1] != @radix - 1 { return 0 }
  @run_before(digits, place - 1) + 1
}

pub proof fn spelling_on(shape: Shape, first: [u8], second: [u8], number: Int, start: Int) {
  require shape.spells(first, number, start)
  require shape.spells(second, number - shape.worth(first, start), start + first.size)

  spec both = first + second

  claim shape.spells(both, number, start)
  claim shape.worth(both, start)
    == shape.worth(first, start) + shape.worth(second, start + first.size)
}

pub proof fn spelling_one_more(shape: Shape, digits: [u8], digit: u8, number: Int, start: Int) {
  spec weight = shape.weight(start + digits.size)

  require shape.spells(digits, number, start)
  require digit * weight <= number - shape.worth(digits, start) < (digit + 1) * weight

  claim shape.spells(digits + [digit], number, start)
  claim shape.worth(digits + [digit], start) == shape.worth(digits, start) + digit * weight
}

pub proof fn a_valid_string_spells_its_number(shape: Shape, digits: [u8]) {
  require shape.is_valid(digits)

  claim shape.spells(digits, shape.number(digits), 0)
  claim shape.number(digits) < shape.count()

  prove every done in 0..=shape.size {
    0 <= shape.number(digits) - shape.number(digits[..done]) < shape.weight(done - 1)
  } by {
    the_rest_is_an_ending(shape, digits, done)
    a_run_leaves_fewer_endings(shape, done, 0, shape.run_before(digits, done))
  }
}

proof fn the_rest_is_an_ending(shape: Shape, digits: [u8], place: Int) {
  require shape.is_valid(digits), 0 <= place <= shape.size
  decreases shape.size - place

  spec run = shape.run_before(digits, place)

  claim 0 <= shape.number(digits) - shape.number(digits[..place]) < shape.endings(place, run)

  prove not shape.has_full_run_at(digits, place)
  if place < shape.size {
    the_rest_is_an_ending(shape, digits, place + 1)
    a_run_leaves_fewer_endings(shape, place + 1, 0, run + 1)
  }
}

pub proof fn a_number_spells_a_valid_string(shape: Shape, digits: [u8], number: Int) {
  require digits.size == shape.size, shape.spells(digits, number, 0)

  claim shape.is_valid(digits), shape.number(digits) == number

  prove every place in 0..shape.size { digits[place] < shape.radix } by {
    what_is_left_is_an_ending(shape, digits, number, place + 1)
  }

  prove every end in 0..=shape.size { not shape.has_full_run_at(digits, end) } by {
    what_is_left_is_an_ending(shape, digits, number, end)
  }
}

proof fn what_is_left_is_an_ending(shape: Shape, digits: [u8], number: Int, place: Int) {
  require digits.size == shape.size, shape.spells(digits, number, 0), 0 <= place <= shape.size
  decreases place

  claim 0
    <= number - shape.number(digits[..place])
    < shape.endings(place, shape.run_before(digits, place))
  claim place == 0 or digits[place - 1] < shape.radix

  prove shape.weight(place - 1) == shape.endings(place, 0)

  if place > 0 {
    what_is_left_is_an_ending(shape, digits, number, place - 1)
    a_run_leaves_fewer_endings(shape, place, 0, shape.run_before(digits, place - 1) + 1)
  }
}

pub proof fn numbers_are_in_dictionary_order(shape: Shape, a: [u8], b: [u8], place: Int) {
  require shape.is_valid(a), shape.is_valid(b)
  require 0 <= place < shape.size, a[..place] == b[..place], a[place] < b[place]

  claim shape.number(a) < shape.number(b)

  a_valid_string_spells_its_number(shape, a)
}

pub proof fn no_two_strings_share_a_number(shape: Shape, a: [u8], b: [u8]) {
  require shape.is_valid(a), shape.is_valid(b), shape.number(a) == shape.number(b)

  claim a == b

  if range_list(0, shape.size).find_where(i => a[i] != b[i]) is some(place) {
    if a[place] < b[place] {
      numbers_are_in_dictionary_order(shape, a, b, place)
    } else {
      numbers_are_in_dictionary_order(shape, b, a, place)
    }
  }
}
