// Divides by a number that's known ahead of time, with a multiplication and a shift.
//
// This is Granlund and Montgomery's method. If 2^shift is the least power of two that's at least d,
// then n / d is n * ceil(2^(63 + shift) / d) >> (63 + shift), for every n below 2^63.

pub type Divisor { pub readonly value: Int, reciprocal: u64, shift: u8 }
  where value > 0 and shift < 64
  claim @value <= 1 << @shift
  claim 0 <= Int(@reciprocal) * @value - (1 << 63) * (1 << @shift) < @value

pub fn Divisor.new(value: Int) -> Divisor {
  require value > 0

  claim result.value == value

  shift = (value - 1).bit_width()
  power = i128(1) << (63 + shift)
  Divisor { value, reciprocal: u64((power - 1) / i128(value) + 1), shift: u8(shift) }
}

// Returns the quotient and the remainder.
pub inline fn Divisor.divide(self, n: Int) -> (Int, Int) {
  require n >= 0

  claim result.0 == n / @value and result.1 == n % @value

  proof reciprocal_is_exact(n, @value, Int(@reciprocal), 1 << @shift)
  quotient = Int(@reciprocal.mul_high(u64(n) * 2) >> @shift)
  (quotient, n - quotient * @value)
}

// Rounding the reciprocal up adds less than 1 / value to the quotient.
proof fn reciprocal_is_exact(n: Int, value: Int, reciprocal: Int, power: Int) {
  require 0 <= n < 1 << 63, 0 < value <= power
  require 0 <= reciprocal * value - (1 << 63) * power < value

  claim reciprocal * (n * 2) / (1 << 64) / power == n / value

  scale = (1 << 63) * power
  excess = reciprocal * value - scale
  quotient = n / value
  prove 0 <= excess * n < scale
  prove quotient * scale * value <= reciprocal * n * value < (quotient + 1) * scale * value
}
