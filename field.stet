// Arithmetic in GF(2^16), the field whose elements are the 16-bit numbers.
//
// An element is a polynomial over GF(2), with a bit for each coefficient. So adding and subtracting
// are both `^`. Multiplying goes by logarithms, since each element but 0 is a power of x, which
// is 2.

// x^16 + x^12 + x^3 + x + 1. Stored pools depend on it.
const modulus = 0x1100b

// The powers of x repeat after this many.
pub const period = 65_535

pub type Exponent = u16 where it < period

const powers: [u16; period] = list_powers()
const logs: [Exponent; 1 << 16] = list_logs()

fn list_powers() -> [u16; period] {
  var listed = [u16(1); period]
  for i in 1..period {
    doubled = 2 * Int(listed[i - 1])
    listed[i] = u16(if doubled >= 1 << 16 { doubled ^ modulus } else { doubled })
  }

  listed
}

fn list_logs() -> [Exponent; 1 << 16] {
  var listed: [Exponent; 1 << 16] = [0; 1 << 16]
  for exponent in 0..period { listed[powers[exponent]] = u16(exponent) }
  listed
}

// The element 0 has no logarithm, and gets that of 1. So a sum of logarithms skips a factor of 0.
pub inline fn log(element: u16) -> Exponent { logs[element] }

pub inline fn add_exponents(a: Exponent, b: Exponent) -> Exponent {
  sum = Int(a) + b
  u16(if sum >= period { sum - period } else { sum })
}

pub inline fn negate(exponent: Exponent) -> Exponent {
  if exponent == 0 { 0 } else { period - exponent }
}

// Multiplies an element by x to the power of `exponent`.
pub inline fn scale(element: u16, exponent: Exponent) -> u16 {
  if element == 0 { 0 } else { powers[add_exponents(log(element), exponent)] }
}

pub inline fn multiply(a: u16, b: u16) -> u16 {
  if b == 0 { 0 } else { scale(a, log(b)) }
}
