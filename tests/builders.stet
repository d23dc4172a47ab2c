// Short ways to write games and positions, for the tests and the scripts.
import numbering { Count, Description, Group, Numbering, Pool, Position, Squares, Symmetry }

pub fn pool_of_all(groups: Size, pieces: Count) -> Pool {
  Pool { groups: List<Size>.filled_by(groups, group => group), pieces }
}

pub fn chess(take groups: List<Group>, take blocked: Squares) -> Description {
  Description { board_size: 64, groups, blocked }
}

// A Go board with all but its first four columns blocked, which leaves 76 squares.
pub fn strip(take groups: List<Group>, take pools: List<Pool> = []) -> Description {
  board = List<Size>.filled_by(361, square => square)
  blocked = Squares.only(board.filter(square => square % 19 >= 4))
  Description { board_size: 361, groups, pools, blocked }
}

// One player, and groups that may have any number of pieces.
pub fn stones(groups: Size, take symmetries: List<Symmetry>) -> Description {
  board_size = symmetries[0].squares.size
  Description {
    board_size,
    groups: List.filled(groups, Group { pieces: :up_to(board_size) }),
    players: 1,
    symmetries,
  }
}

pub fn all_eight(side: Size) -> List<Symmetry> {
  [Symmetry.left_right(side, side), Symmetry.diagonal(side)]
}

// Moves each square of a ring on by one.
pub fn ring_step(size: Size) -> Symmetry {
  Symmetry { squares: List<Size>.filled_by(size, square => (square + 1) % size) }
}

// Each group gets one of the squares, and the last gets all that are left.
pub fn placed(numbers: Numbering, squares: [Int]) -> Position {
  var position = numbers.empty_position()
  for at, square in squares { position.place(min(at, position.group_count - 1), square) }
  position
}
