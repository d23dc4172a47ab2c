// Descriptions of real games, to copy from. The tests and the benchmark use them too.
import numbering { Description, Group, Pool, Squares, Symmetry }

pub fn one_on(take squares: Squares) -> Group { Group { pieces: :exactly(1), squares } }

// Pieces that are all different, and may stand anywhere.
pub fn singles(pieces: Size) -> List<Group> { List.filled(pieces, one_on(:all)) }

// One side's pawns in chess, which can't stand on the first rank or the last.
pub fn pawns(pieces: Size) -> Group { Group { pieces: :exactly(pieces), squares: :between(8, 55) } }

// Chess, with a king, a rook and two pawns against a king, a rook and a pawn.
pub fn rook_ending() -> Description {
  Description { board_size: 64, groups: singles(4) + [pawns(2), pawns(1)] }
}

// Chess with no pawns, which can be turned and mirrored in all eight ways.
pub fn pawnless(take groups: List<Group>) -> Description {
  symmetries: List<Symmetry> = [Symmetry.left_right(8, 8), Symmetry.diagonal(8)]
  Description { board_size: 64, groups, symmetries }
}

// King and rook against king.
pub fn rook_mate_ending() -> Description { pawnless(singles(3)) }

// Two kings and two pawns of one side, which can only be mirrored from left to right.
pub fn two_pawns_ending() -> Description {
  mirrored(Description { board_size: 64, groups: singles(2) + [pawns(2)] }, 8)
}

// Seven pieces, of which two are identical rooks.
pub fn two_rooks_ending() -> Description { pawnless(singles(5) + [Group { pieces: :exactly(2) }]) }

// The same game, with one number for a position and its left-right mirror image.
pub fn mirrored(game: Description, columns: Size) -> Description {
  Description { ..game, symmetries: [Symmetry.left_right(columns, game.board_size / columns)] }
}

// Checkers, on its 32 dark squares. A man can't stand on the row where it would be crowned.
pub fn checkers(pieces: Size) -> Description {
  kings = Group { pieces: :up_to(12) }
  Description {
    board_size: 32,
    groups: [
      Group { pieces: :up_to(12), squares: :between(0, 27) },
      kings,
      Group { pieces: :up_to(12), squares: :between(4, 31) },
      kings,
    ],
    pools: [
      Pool { groups: [0, 1], pieces: :up_to(12) },
      Pool { groups: [2, 3], pieces: :up_to(12) },
      Pool { groups: [0, 1, 2, 3], pieces: :exactly(pieces) },
    ],
  }
}

// Nine men's morris. Each side has from three to nine men left, and any may still be in hand.
pub fn morris() -> Description {
  men = Group { pieces: :between(3, 9), reserve: :up_to(9) }
  Description { board_size: 24, groups: [men, men] }
}

// The same with its 16 symmetries. Square 8r + p is point p of ring r, clockwise from a corner.
pub fn morris_with_symmetries() -> Description {
  quarter_turn = on_rings((ring, point) => ring * 8 + (point + 2) % 8)
  mirror = on_rings((ring, point) => ring * 8 + (8 - point) % 8)
  inside_out = on_rings((ring, point) => (2 - ring) * 8 + point)
  Description { ..morris(), symmetries: [quarter_turn, mirror, inside_out] }
}

fn on_rings(move: fn(Int, Int) -> Int) -> Symmetry {
  Symmetry { squares: List<Size>.filled_by(24, square => move(square / 8, square % 8)) }
}

// Dobutsu shogi, where a captured piece joins its captor's reserve. So the two sides share two
// giraffes, two elephants, and two chicks that may have become hens.
pub fn dobutsu() -> Description {
  lion = one_on(:all)
  droppable = Group { pieces: :up_to(2), reserve: :up_to(2) }
  hens = Group { pieces: :up_to(2) }
  Description {
    board_size: 12,
    groups: List.filled(2, lion) + List.filled(6, droppable) + List.filled(2, hens),
    pools: [
      Pool { groups: [2, 3], pieces: :exactly(2) },
      Pool { groups: [4, 5], pieces: :exactly(2) },
      Pool { groups: [6, 7, 8, 9], pieces: :exactly(2) },
    ],
  }
}

// Xiangqi, on 90 points: a general, a chariot and a horse against a general with all four guards.
pub fn xiangqi_ending() -> Description {
  Description {
    board_size: 90,
    groups: [
      one_on(:only([3, 4, 5, 12, 13, 14, 21, 22, 23])),
      one_on(:all),
      one_on(:all),
      one_on(:only([66, 67, 68, 75, 76, 77, 84, 85, 86])),
      Group { pieces: :exactly(2), squares: :only([66, 68, 76, 84, 86]) },
      Group { pieces: :exactly(2), squares: :only([47, 51, 63, 67, 71, 83, 87]) },
    ],
  }
}
