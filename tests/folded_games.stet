// Games with symmetries that several tests and scripts use.
import numbering { Description, Group, Symmetry }
import ../examples/games

pub fn rook_mate() -> Description {
  games.pawnless(List.filled(3, Group { pieces: :exactly(1) }))
}

pub fn two_pawns() -> Description {
  king = Group { pieces: :exactly(1) }
  pawns = Group { pieces: :exactly(2), squares: :between(8, 55) }
  games.mirrored(Description { board_size: 64, groups: [king, king, pawns] }, 8)
}

// One player, and groups that may have any number of pieces.
pub fn stones(groups: Size, take symmetries: List<Symmetry>) -> Description {
  board_size = symmetries[0].squares.size
  Description {
    board_size,
    groups: List.filled(groups, Group { pieces: :up_to(board_size) }),
    players: 1,
    symmetries,
  }
}

pub fn all_eight(side: Size) -> List<Symmetry> {
  [Symmetry.left_right(side, side), Symmetry.diagonal(side)]
}

// Moves each square of a ring on by one.
pub fn ring_step(size: Size) -> Symmetry {
  Symmetry { squares: List<Size>.filled_by(size, square => (square + 1) % size) }
}
