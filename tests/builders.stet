// Short ways to write parts of games, for the tests and the scripts.
import numbering { Description, Group, Symmetry }

// One player, and groups that may have any number of pieces.
pub fn stones(groups: Size, take symmetries: List<Symmetry>) -> Description {
  board_size = symmetries[0].squares.size
  Description {
    board_size,
    groups: List.filled(groups, Group { pieces: :up_to(board_size) }),
    players: 1,
    symmetries,
  }
}

pub fn all_eight(side: Size) -> List<Symmetry> {
  [Symmetry.left_right(side, side), Symmetry.diagonal(side)]
}

// Moves each square of a ring on by one.
pub fn ring_step(size: Size) -> Symmetry {
  Symmetry { squares: List<Size>.filled_by(size, square => (square + 1) % size) }
}
