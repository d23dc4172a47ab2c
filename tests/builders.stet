// Short ways to write games and positions, for the tests and the scripts.
import numbering { Count, Description, Group, Numbering, Pool, Position, Symmetry }

pub fn pool_of_all(groups: Size, pieces: Count) -> Pool {
  Pool { groups: List<Size>.filled_by(groups, group => group), pieces }
}

// One player, and groups that may have any number of pieces.
pub fn stones(groups: Size, take symmetries: List<Symmetry>) -> Description {
  board_size = symmetries[0].squares.size
  Description {
    board_size,
    groups: List.filled(groups, Group { pieces: :up_to(board_size) }),
    players: 1,
    symmetries,
  }
}

pub fn all_eight(side: Size) -> List<Symmetry> {
  [Symmetry.left_right(side, side), Symmetry.diagonal(side)]
}

// Moves each square of a ring on by one.
pub fn ring_step(size: Size) -> Symmetry {
  Symmetry { squares: List<Size>.filled_by(size, square => (square + 1) % size) }
}

// Each group gets one of the squares, and the last gets all that are left.
pub fn placed(numbers: Numbering, squares: [Int]) -> Position {
  var position = numbers.empty_position()
  for at, square in squares { position.place(min(at, position.group_count - 1), square) }
  position
}
