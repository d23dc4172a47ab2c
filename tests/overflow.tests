// Totals on both sides of 2^63 - 1.
import numbering { Description, Group, Numbering, Symmetry, count }
import ../examples/games { singles }
import ./builders { all_eight, stones }

test "an overflow is refused, even if only the turn causes it" {
  // The total is a power of two, since each square is either occupied or not.
  row = Description { board_size: 62, groups: [Group { pieces: :up_to(64) }], players: 1 }
  expect count(row) == 1 << 62
  expect count(Description { ..row, players: 2 }) fails :overflow
  expect count(Description { ..row, board_size: each(63, 64) }) fails :overflow
}

test "the largest Int is a total that fits" {
  any_stones = Group { pieces: :between(1, 63) }
  expect count(Description { board_size: 63, groups: [any_stones], players: 1 }) == Int.max_value()
}

expect Numbering(games.checkers(24)) fails :overflow

test "overflow is judged by the squares that are left" {
  game = Description { board_size: 49, groups: List.filled(2, Group { pieces: :up_to(49) }) }
  expect Numbering(Description { ..game, blocked: :between(0, 8) }) fails :overflow

  numbers = Numbering(Description { ..game, blocked: :between(0, 9) })
  expect numbers.total == 8_105_110_306_037_952_534
  for number in [0, numbers.total - 1] {
    position = numbers.position_at(number) else panic("it's in range")
    expect numbers.number_of(position) == number
  }
}

test "overflow is judged by the number of families" {
  row = stones(1, [Symmetry.left_right(63, 1)])
  expect count(row) == 4_611_686_020_574_871_552
  expect count(Description { ..row, symmetries: [] }) fails :overflow
  expect count(Description { ..row, players: 2 }) fails :overflow
  expect count(stones(1, all_eight(8))) == 2_305_843_028_004_192_256
  expect count(stones(1, [Symmetry.left_right(8, 8)])) fails :overflow
}

test "a huge number of dead ends isn't an overflow" {
  expect count(Description { board_size: 64, groups: singles(65) }) == 0

  // With a roomier group beside them, only counting shows that they don't fit.
  crowd = List.filled(65, Group { pieces: :exactly(1), squares: :between(0, 63) })
  expect count(Description { board_size: 66, groups: crowd + singles(1) }) == 0
}

test "nor is it with symmetries" {
  crowd = singles(41)
  expect count(games.mirrored(Description { board_size: 40, groups: crowd }, 2)) == 0

  // With a roomier group beside them, only counting shows that they don't fit.
  fenced = crowd.map(group => Group { ..group, squares: :between(0, 39) })
  expect count(games.mirrored(Description { board_size: 42, groups: fenced + [crowd[0]] }, 2)) == 0
}

test "Go overflows, though it has too many states to count" {
  any_stones = Group { pieces: :up_to(361) }
  expect count(Description { board_size: 361, groups: [any_stones, any_stones] }) fails :overflow
}

test "Go overflows with its symmetries too, though it has too many stages to count" {
  set_time_limit(120s)
  expect count(stones(2, all_eight(19))) fails :overflow
}
