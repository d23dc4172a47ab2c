import ./description { Description, Group, Squares }
import ./symmetry { Symmetry }

fn square_board(side: Size) -> Description {
  Description {
    board_size: side * side,
    groups: List.filled(2, Group { pieces: :exactly(1) }),
    symmetries: [Symmetry.left_right(side, side), Symmetry.diagonal(side)],
  }
}

test "a board of one word stays as it is" {
  layout = Layout(CombinedSymmetries(square_board(8)), 64)
  expect layout.set_of([0x8000_0102_0000_00f1]) == [0x8000_0102_0000_00f1]
  expect layout.words[0].bits_where(fixing => fixing != 1) == 0x8142_2418_1824_4281
}

test "moving a piece within its word is moving it on the board" {
  game = square_board(each(3, 8, 9, 19))
  symmetries = CombinedSymmetries(game)
  layout = Layout(symmetries, game.board_size)
  for square in 0..game.board_size {
    var position = Position(game), slots = List.filled(2 * layout.words.size, u64(0))
    position.place(1, square)
    layout.read(position, edit slots)
    set = layout.set_of(Squares.only([square]).words(game))
    for id, symmetry in symmetries.all {
      var moved = Position(game)
      for at, word in layout.words {
        expect slots[at * 2] == 0 and slots[at * 2 + 1] == set[at]
        layout.write(1, at, word.moved(u8(id), set[at]), edit moved)
      }

      expect moved == symmetry.apply_to_position(position)
    }
  }
}
