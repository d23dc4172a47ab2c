import ./description { Description, Group }

// 0 1 2
// 3 4 5
expect Symmetry.left_right(3, 2).squares == [2, 1, 0, 5, 4, 3]
expect Symmetry.top_bottom(3, 2).squares == [3, 4, 5, 0, 1, 2]
expect Symmetry.half_turn(3, 2).squares == [5, 4, 3, 2, 1, 0]

expect Symmetry.diagonal(3).squares == [0, 3, 6, 1, 4, 7, 2, 5, 8]
expect Symmetry.quarter_turn(3).squares == [6, 3, 0, 7, 4, 1, 8, 5, 2]
expect Symmetry.left_right(0, 3).squares == []

test "a symmetry moves every piece, and its inverse brings them back" {
  game = Description {
    board_size: 81,
    groups: List.filled(each(2, 9), Group { pieces: :up_to(2) }),
  }

  var position = Position(game)
  position.place(0, 0)
  position.place(0, 72)
  position.place(1, 1)
  position.set_reserve(1, 20)
  position.turn = 1

  turn = Symmetry.quarter_turn(9)
  turned = turn.apply_to_position(position)
  expect turned.squares(0) == [72, 80] and turned.squares(1) == [63]
  expect turned.reserve(1) == 20 and turned.turn == 1
  expect turn.inverse().apply_to_position(turned) == position
  expect turn.apply_to_square(1) == 63 and turn.inverse().apply_to_square(63) == 1
}
