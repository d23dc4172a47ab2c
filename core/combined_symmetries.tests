import ../tests/builders { ring_step }

fn all_of(board_size: Size, take symmetries: List<Symmetry>) -> CombinedSymmetries {
  CombinedSymmetries(Description { board_size, groups: [], symmetries })
}

test "how symmetries are listed makes no difference" {
  mirrors = all_of(64, [Symmetry.left_right(8, 8), Symmetry.diagonal(8)])
  turn = Symmetry.quarter_turn(8)
  expect mirrors.all.size == 8 and mirrors.all[identity] == Symmetry.identity(64)
  expect all_of(64, [turn, Symmetry.top_bottom(8, 8), turn]).all == mirrors.all
}

test "products and inverses move squares as their symmetries do" {
  square = all_of(9, [Symmetry.left_right(3, 3), Symmetry.diagonal(3)])
  (first, second) = (u8(each(0..8)), u8(each(0..8)))
  expect square.all[square.inverse(first)] == square.all[first].inverse()
  expect square.all[square.product(first, second)].apply_to_square(1)
    == square.all[second].apply_to_square(square.all[first].apply_to_square(1))
  expect square.fixing(4) == 0xff and square.fixing(0).count_ones() == 2
}

expect all_of(16, [ring_step(16)]).all.size == 16
expect all_of(17, [ring_step(17)]) fails :too_many_symmetries
expect all_of(9, [ring_step(9), Symmetry.left_right(9, 1)]) fails :too_many_symmetries
