// Descriptions whose pieces outnumber their squares, or only just fit.
import numbering { Count, Description, Group, Numbering, Pool, Squares, Symmetry, count }
import ./by_hand { by_hand }
import ./folded_games { all_eight }

fn on_board(pieces: Count) -> Group { Group { pieces } }

// A Go board with all but its first four columns blocked, which leaves 76 squares.
fn strip(take groups: List<Group>, take pools: List<Pool> = []) -> Description {
  board = List<Size>.filled_by(361, square => square)
  blocked = Squares.only(board.filter(square => square % 19 >= 4))
  Description { board_size: 361, groups, pools, blocked }
}

fn expect_no_positions(game: Description) {
  expect count(game) == 0

  numbers = Numbering(game)
  expect numbers.total == 0 and numbers.per_turn == 0 and numbers.position_at(0) is none

  empty = numbers.empty_position()
  expect numbers.number_of(empty) is none
  expect numbers.family_size(empty) is none and numbers.symmetry_to_stored(empty) is none
}

test "eighty pieces have no position on the strip" {
  var game = strip(List.filled(2, on_board(each(:exactly(40), :between(40, 50)))))
  game.symmetries = each([], [Symmetry.top_bottom(19, 19)])
  expect_no_positions(game)
  expect_no_positions(by_hand(game))
}

test "one piece too many for a whole board leaves no position" {
  expect_no_positions(Description {
    board_size: 361,
    groups: [on_board(:exactly(181)), on_board(:exactly(180))],
    symmetries: each([], all_eight(19)),
    blocked: :only([180]),
  })

  expect_no_positions(Description {
    board_size: 225,
    groups: List.filled(2, on_board(:exactly(113))),
  })
}

test "reserves that are too small, or a pool that's too large, leave no position" {
  expect_no_positions(strip(List.filled(2, Group { pieces: :exactly(41), reserve: :up_to(2) })))

  pool = Pool { groups: [0, 1], pieces: :exactly(80) }
  expect_no_positions(strip(List.filled(2, on_board(:up_to(80))), [pool]))
}

test "a slip is reported even if the pieces don't fit" {
  game = strip(List.filled(2, on_board(:exactly(40))))
  mirrored = Description { ..game, symmetries: [Symmetry.left_right(19, 19)] }
  expect count(mirrored) fails :asymmetric_squares(0, 0)
  expect Numbering(mirrored) fails :asymmetric_squares(0, 0)
  expect count(Description { ..game, players: 0 }) fails :no_players
  expect count(Description { ..game, symmetries: all_eight(8) }) fails :bad_symmetry(0)

  // Moving every square down a row takes 19 turns to come back.
  shift = Symmetry { squares: List<Size>.filled_by(361, square => (square + 19) % 361) }
  expect count(Description { ..game, symmetries: [shift] }) fails :too_many_symmetries
}

test "pieces that just fit on the strip are counted" {
  full = strip([on_board(:exactly(70)), on_board(:exactly(6))])
  expect count(full) == 437_237_880
  expect count(Description { ..full, symmetries: [Symmetry.top_bottom(19, 19)] }) == 218_629_896

  one_held = Group { pieces: :exactly(7), reserve: :up_to(1) }
  expect count(strip([on_board(:exactly(70)), one_held])) == 437_237_880

  most_held = Group { pieces: :exactly(40), reserve: :between(39, 40) }
  expect count(strip([most_held, most_held])) == 11_706

  pool = Pool { groups: [0, 1], pieces: :exactly(76) }
  expect count(strip([on_board(:up_to(80)), on_board(:up_to(2))], [pool])) == 5854
  expect count(strip(List.filled(2, on_board(:exactly(38))))) fails :overflow
}
