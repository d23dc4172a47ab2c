// Divides by a number that's known ahead of time, with a multiplication and a shift.
//
// This is Granlund and Montgomery's method. If 2^shift is the least power of two that's at least d,
// then n / d is n * ceil(2^(63 + shift) / d) >> (63 + shift), for every n below 2^63.

pub type Divisor { pub readonly value: Int, reciprocal: u64, shift: u8 }
  where value > 0 and shift < 64

pub fn Divisor.new(value: Int) -> Divisor {
  require value > 0

  shift = (value - 1).bit_width()
  power = i128(1) << (63 + shift)
  Divisor { value, reciprocal: u64((power - 1) / i128(value) + 1), shift: u8(shift) }
}

// Returns the quotient and the remainder.
pub inline fn Divisor.divide(self, n: Int) -> (Int, Int) {
  require n >= 0

  quotient = Int(@reciprocal.mul_high(u64(n) * 2) >> @shift)
  (quotient, n - quotient * @value)
}
