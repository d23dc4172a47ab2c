type Positive = Int where it > 0

// A reciprocal that's too coarse goes wrong first beside the largest multiples.
fn agrees_near(n: Int, value: Int) -> Bool {
  multiple = n - n % value
  [n, multiple, max(multiple - 1, 0)].all(
    each => Divisor(value).divide(each) == (each / value, each % value)
  )
}

test "it agrees with plain division" (n: Positive, value: Positive) {
  expect agrees_near(n, value) and agrees_near(Int.max_value(), value)
}

test "it agrees for divisors beside each power of two" {
  expect agrees_near(Int.max_value(), Int.max_value())
  for shift in 1..63 {
    for nudge in -1..=1 { expect agrees_near(Int.max_value(), (1 << shift) + nudge) }
  }
}
