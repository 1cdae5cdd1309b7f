import ./model

test "a product is what long multiplication gives" (a: u16, b: u16) {
  expect multiply(a, b) == model.field_product(a, b)
}

test "every element is multiplied and divided rightly" {
  factor = each(u16(1), 2, 0x8000, 0xffff)
  for number in 0..1 << 16 {
    element = u16(number)
    product = multiply(element, factor)
    expect product == model.field_product(element, factor) and product == multiply(factor, element)
    expect scale(product, negate(log(factor))) == element
  }
}

test "every element but 0 is a power of x, and 0 is given the logarithm of 1" {
  for number in 1..1 << 16 { expect scale(1, log(u16(number))) == number }
  expect log(0) == 0 and log(1) == 0 and log(2) == 1
}
