// The two slips that README.md warns of. The package knows no moves, so it accepts them.
import numbering { Description, Group, Numbering, Symmetry }
import ../examples/games { singles }
import ./builders { placed }

// Whether two positions, each with one square for each group, have the same number.
fn share_an_entry(game: Description, squares: [Int], others: [Int]) -> Bool {
  numbers = Numbering(game)
  numbers.number_of(placed(numbers, squares)) is some(number)
    and numbers.number_of(placed(numbers, others)) == number
}

test "a top-bottom mirror gives a pawn on a7 the entry of one on a2" {
  king = Group { pieces: :exactly(1) }
  game = Description {
    board_size: 64,
    groups: [king, king, Group { ..king, squares: :between(8, 55) }],
    symmetries: [Symmetry.top_bottom(8, 8)],
  }

  expect share_an_entry(game, [4, 63, 48], [60, 7, 8])
}

test "a board of 9 columns and 10 rows is only mirrored if the columns come first" {
  (columns, rows) = each((9, 10), (10, 9))
  game = Description {
    board_size: 90,
    groups: singles(2),
    symmetries: [Symmetry.left_right(columns, rows)],
  }

  expect share_an_entry(game, [0, 1], [8, 7]) == (columns == 9)
  expect share_an_entry(game, [0, 1], [9, 8]) == (columns == 10)
}
