// A way to move all of a board's squares at once, such as a mirror or a turn.

import ./position { Position }

// Square n goes to `squares[n]`.
pub data Symmetry { squares: List<Size> }

// The ready-made ones are for a board that's numbered row by row. On a chessboard, a1 is square 0
// and b1 is square 1.

// This takes a1 to h1.
pub fn Symmetry.left_right(columns: Size, rows: Size) -> Symmetry {
  on_grid(columns, rows, (column, row) => (columns - 1 - column, row))
}

// This takes a1 to a8.
pub fn Symmetry.top_bottom(columns: Size, rows: Size) -> Symmetry {
  on_grid(columns, rows, (column, row) => (column, rows - 1 - row))
}

// This takes a1 to h8.
pub fn Symmetry.half_turn(columns: Size, rows: Size) -> Symmetry {
  on_grid(columns, rows, (column, row) => (columns - 1 - column, rows - 1 - row))
}

// This mirrors a square board in the diagonal through square 0, so it takes b1 to a2.
pub fn Symmetry.diagonal(side: Size) -> Symmetry {
  on_grid(side, side, (column, row) => (row, column))
}

// This takes a1 to a8, and a8 to h8.
pub fn Symmetry.quarter_turn(side: Size) -> Symmetry {
  on_grid(side, side, (column, row) => (row, side - 1 - column))
}

fn on_grid(columns: Size, rows: Size, move: fn(Int, Int) -> (Int, Int)) -> Symmetry {
  Symmetry {
    squares: List<Size>.filled_by(columns * rows, square => {
      (column, row) = move(square % columns, square / columns)
      row * columns + column
    }),
  }
}

// The symmetry that moves nothing.
pub fn Symmetry.identity(board_size: Size) -> Symmetry {
  Symmetry { squares: List<Size>.filled_by(board_size, square => square) }
}

pub fn Symmetry.apply_to_square(self, square: Int) -> Int {
  require 0 <= square < @squares.size

  @squares[square]
}

// Moves all the pieces on the board, and leaves the reserves and the turn alone.
pub fn Symmetry.apply_to_position(self, position: Position) -> Position {
  require @squares.size == position.board_size

  var moved = copy position
  for group in 0..position.group_count {
    for word in 0..position.word_count { moved.set_bits(group, 0, word) }
    position.each_square(group, square => moved.place(group, @squares[square]))
  }

  moved
}

// Returns the symmetry that undoes this one.
pub fn Symmetry.inverse(self) -> Symmetry {
  require @is_one_to_one(@squares.size)

  claim result.squares.size == @squares.size
  claim every from, to in @squares { result.squares[to] == from }

  var squares = List<Size>.filled(@squares.size, 0)
  for from, to in @squares { squares[to] = from }
  Symmetry { squares }
}

// Whether it takes a board's squares one to one onto themselves.
internal spec fn Symmetry.permutes(self, board_size: Size) -> Bool {
  @squares.size == board_size
    and every from, to in @squares { to < board_size and not @squares[..from].has(to) }
}

internal fn Symmetry.is_one_to_one(self, board_size: Size) -> Bool {
  claim result == @permutes(board_size)

  if @squares.size != board_size { return false }

  var is_reached = List.filled(board_size, false)
  for to in @squares {
    if to >= board_size or is_reached[to] { return false }
    is_reached[to] = true
  }

  true
}
