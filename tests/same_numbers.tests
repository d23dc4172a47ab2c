// Compares two descriptions that have to be numbered alike.
import numbering { Description, Numbering }

// Compares the totals, and up to that many numbers from the whole range.
pub fn expect_same_numbers(game: Description, other: Description, samples: Size = 2256) {
  (numbers, others) = (Numbering(game), Numbering(other))
  expect numbers.total == others.total
  for part in numbers.all().split(samples) {
    expect numbers.position_at(part.start) == others.position_at(part.start)
  }
}
