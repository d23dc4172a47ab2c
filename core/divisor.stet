// Divides by a number that's known ahead of time, with a multiplication and a shift.
//
// This is Granlund and Montgomery's method. If 2^shift is the least power of two that's at least d,
// then n / d is n * ceil(2^(63 + shift) / d) >> (63 + shift), for every n below 2^63.

pub type Divisor { pub readonly value: Int, reciprocal: u64 } where value > 0

pub fn Divisor.new(value: Int) -> Divisor {
  require value > 0

  power = i128(1) << (63 + shift_for(value))
  Divisor { value, reciprocal: u64((power - 1) / i128(value) + 1) }
}

// Returns the quotient and the remainder.
pub inline fn Divisor.divide(self, n: Int) -> (Int, Int) {
  require n >= 0

  quotient = Int(@reciprocal.mul_high(u64(n) * 2) >> shift_for(@value))
  (quotient, n - quotient * @value)
}

inline fn shift_for(value: Int) -> Int { u64(value - 1).bit_width() }
