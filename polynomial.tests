import random
import ./model

// The coefficients are those of 1, x, x² and so on.
fn value_at(element: Int, coefficients: [u16]) -> u16 {
  var value = u16(0)
  for coefficient in reverse coefficients {
    value = model.field_product(value, u16(element)) ^ coefficient
  }

  value
}

fn expect_right_derivative(coefficients: [u16], levels: Levels) {
  // An even multiple of anything is 0, so only the odd powers leave a term.
  derivative = List.filled_by(coefficients.size - 1, power => {
    if power % 2 == 0 { coefficients[power + 1] } else { 0 }
  })

  var values = List.filled_by(1 << levels, element => value_at(element, coefficients))
  differentiate(edit values, levels)
  expect values == List.filled_by(1 << levels, element => value_at(element, derivative))
}

test "a polynomial of the highest degree is differentiated" (seed: u64) {
  var rng = random.new(seed)
  levels = rng.between(0, 6)
  expect_right_derivative(List.filled_by(1 << levels, _ => u16.wrap(rng.next())), levels)
}

test "a polynomial is differentiated over the whole field" {
  expect_right_derivative([7, 0xffff, 0, 0x1234, 1, 0x8000], 16)
}
