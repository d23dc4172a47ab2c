// Generates games with every sort of symmetry, on boards whose squares are in no useful order.
import numbering { Count, Description, Group, Pool, Squares, Symmetry }
import random
import ./builders { ring_step }
import ./generators { some_count }
import ./plain_families { all_symmetries }

// Returns some ways to move a few points, which combine into at most 16.
fn some_moves(edit rng: random.Rng) -> List<List<Size>> {
  size = 3 + rng.below(6)
  match rng.below(12) {
    0 => [[1, 0]]
    1 => [ring_step(2 + rng.below(15)).squares]
    2 | 3 => [ring_step(size).squares, Symmetry.left_right(size, 1).squares]
    4 => [[1, 0, 2, 3], [0, 1, 3, 2]]
    5 => List.filled_by(4, pair => List<Size>.filled_by(8, at => at ^ Int(at / 2 == pair)))
    6 => [[1, 2, 3, 0, 4, 5], [3, 2, 1, 0, 4, 5], [0, 1, 2, 3, 5, 4]]  // As in nine men's morris.
    7 => [[1, 2, 0, 3], [1, 0, 3, 2]]                                  // A tetrahedron's turns.
    8 => [[1, 2, 3, 0, 5, 6, 7, 4], [4, 7, 6, 5, 2, 1, 0, 3]]          // The quaternions.
    9 => [ring_step(8).squares, [0, 3, 6, 1, 4, 7, 2, 5]]
    10 => [ring_step(8).squares, [0, 5, 2, 7, 4, 1, 6, 3]]
    else => [[1, 2, 3, 0, 4, 5, 6, 7], [0, 1, 2, 3, 5, 6, 7, 4]]
  }
}

// A square is a way to color the points, so that the moves take squares to squares.
type Square { orbit: Size, colors: List<Int> }

fn Square.moved(self, move: [Size]) -> Square {
  Square { orbit: @orbit, colors: move.map(point => @colors[point]) }
}

fn some_orbit(edit rng: random.Rng, orbit: Size, moves: [List<Size>]) -> List<Square> {
  (period, colors) = (1 + rng.below(2 * moves[0].size), 1 + rng.below(4))
  pattern = List.filled_by(period, _ => rng.below(colors))
  first = Square { orbit, colors: List.filled_by(moves[0].size, at => pattern[at % period]) }
  var squares: List<Square> = [first], done = 0
  while done < squares.size {
    for move in moves { squares.push_unique(squares[done].moved(move)) }
    done += 1
  }

  squares
}

// The board has at least that many squares, and a group has at most that many pieces.
pub fn game_with_symmetries(
  edit rng: random.Rng,
  min_squares: Size,
  groups: Size,
  max_pieces: Size,
) -> Description {
  moves = some_moves(edit rng)
  var board = List<Square>(), orbits = 0
  while board.size < min_squares {
    board.append(some_orbit(edit rng, orbits, moves))
    orbits += 1
  }

  rng.shuffle(edit board)
  numbers = List<Size>.filled_by(board.size, square => square)
  number_of = Map.of(numbers, square => (board[square], square))
  var game = Description {
    board_size: board.size,
    groups: [],
    players: 1 + rng.below(3),
    symmetries: moves.map(move => Symmetry {
      squares: board.map(square => number_of[square.moved(move)]),
    }),
  }

  for _ in 0..groups {
    is_used = List.filled_by(orbits, _ => rng.below(3) > 0)
    own_squares = Squares.only(numbers.filter(square => is_used[board[square].orbit]))
    game.groups.push(Group {
      pieces: some_count(edit rng, max_pieces),
      squares: if rng.below(2) == 0 { :all } else { own_squares },
      reserve: if rng.below(3) > 0 { Count.exactly(0) } else { some_count(edit rng, 2) },
    })
  }

  for _ in 0..rng.below(4) / 2 * (1 + rng.below(2)) {
    members = List<Size>.filled_by(1 + rng.below(3), _ => rng.below(groups))
    game.pools.push(Pool { groups: members, pieces: some_count(edit rng, 2 * max_pieces) })
  }

  game
}

// Sparse or crowded, and on one word or several.
pub fn any_game_with_symmetries(edit rng: random.Rng) -> Description {
  (min_squares, groups, max_pieces) =
    [(4, 3, 4), (10, 2, 12), (24, 1, 40), (20, 4, 2), (60, 2, 3), (130, 2, 2)][rng.below(6)]
  game_with_symmetries(edit rng, min_squares, groups, max_pieces)
}

// The same game with a few squares blocked, together with all their images.
pub fn with_blocked_orbits(game: Description, edit rng: random.Rng) -> Description {
  var blocked = List<Size>()
  for _ in 0..1 + rng.below(3) {
    square = rng.below(game.board_size)
    for symmetry in all_symmetries(game) { blocked.push(symmetry[square]) }
  }

  Description { ..game, blocked: :only(blocked) }
}
