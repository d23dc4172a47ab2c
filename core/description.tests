test "every way to write a set gives the same words" {
  game = Description { board_size: 130, groups: [] }
  full = u64.max_value()
  expect Squares.all.words(game) == [full, full, 0b11]
  expect Squares.bits(0x8000_0000_0000_0005).words(game) == Squares.only([0, 2, 63]).words(game)

  ends: List<Size> = [0, 1, 63, 64, 65, 127, 128, 129]
  for first in ends {
    for last in ends.filter(end => end >= first) {
      listed = Squares.only(List<Size>.filled_by(last - first + 1, at => first + at))
      expect Squares.between(first, last).words(game) == listed.words(game)
    }
  }
}
