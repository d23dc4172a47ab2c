fn with_second_group(take group: Group) -> Description {
  Description { board_size: 9, groups: [Group { pieces: :exactly(1) }, group] }
}

test "squares may reach the board's last" {
  squares: Squares = each(:all, :between(8, 8), :only([8, 0, 8]), :only([]), :bits(0x1ff))
  expect with_second_group(Group { pieces: :exactly(1), squares }).validate() succeeds
}

test "squares that are off the board or backward are refused" {
  squares: Squares = each(:between(0, 9), :between(3, 2), :only([0, 9]), :bits(0x200))
  expect with_second_group(Group { pieces: :exactly(1), squares }).validate() fails :bad_squares(1)
}

test "blocked squares have to fit the board as a group's do" {
  game = Description { board_size: 9, groups: [] }
  fitting: Squares = each(:all, :between(8, 8), :only([8, 0, 8]), :bits(0x1ff))
  expect Description { ..game, blocked: fitting }.validate() succeeds

  blocked: Squares = each(:between(0, 9), :between(3, 2), :only([0, 9]), :bits(0x200))
  expect Description { ..game, blocked }.validate() fails :bad_blocked_squares
}

test "a backward count is refused" {
  group =
    each(Group { pieces: :between(2, 1) }, Group { pieces: :exactly(2), reserve: :between(2, 1) })

  expect with_second_group(group).validate() fails :bad_count(1)
}

test "a pool needs real groups and a count that runs forward" {
  pool =
    each(Pool { groups: [0, 2], pieces: :up_to(2) }, Pool { groups: [0], pieces: :between(2, 1) })
  game = Description { ..with_second_group(Group { pieces: :up_to(1) }), pools: [pool] }
  expect game.validate() fails :bad_pool(0)
}

expect Description { board_size: 9, groups: [], players: 0 }.validate() fails :no_players

test "every way to write a set gives the same words" {
  game = Description { board_size: 130, groups: [] }
  full = u64.max_value()
  expect Squares.all.words(game) == [full, full, 0b11]
  expect Squares.bits(0x8000_0000_0000_0005).words(game) == Squares.only([0, 2, 63]).words(game)

  ends: List<Size> = [0, 1, 63, 64, 65, 127, 128, 129]
  for first in ends {
    for last in ends.filter(end => end >= first) {
      listed = Squares.only(List<Size>.filled_by(last - first + 1, at => first + at))
      expect Squares.between(first, last).words(game) == listed.words(game)
    }
  }
}

expect "{Refusal.bad_squares(2)}" == "group 2's squares are off the board, or run backward"
expect "{Refusal.bad_blocked_squares}" == "the blocked squares are off the board, or run backward"
expect "{Refusal.too_intricate}".contains("max_effort")

test "a symmetry has to take the board one to one onto itself" {
  squares: List<Size> = each([0, 0, 2, 3], [1, 0, 2], [1, 2, 3, 4], [0, 1, 2], [0, 1, 2, 3, 4], [])
  symmetries: List<Symmetry> = [Symmetry.left_right(4, 1), Symmetry { squares }]
  expect Description { board_size: 4, groups: [], symmetries }.validate() fails :bad_symmetry(1)
}

test "a symmetry has to keep each group on its squares" {
  squares: Squares = each(:between(0, 8), :only([4, 8, 0, 8]), :bits(0x101))
  game = Description {
    board_size: 81,
    groups: [
      Group { pieces: :exactly(1) },
      Group { pieces: each(:exactly(0), :up_to(1)), squares },
    ],
    symmetries: [Symmetry.left_right(9, 9)],
  }

  expect game.validate() succeeds
  more = game.symmetries + [each(Symmetry.diagonal(9), Symmetry.top_bottom(9, 9))]
  expect Description { ..game, symmetries: more }.validate() fails :asymmetric_squares(1, 1)
}

expect "{Refusal.asymmetric_squares(1, 2)}"
  == "symmetry 1 takes one of group 2's squares outside its set, or to a blocked square"
