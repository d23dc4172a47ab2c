// Solves the chess ending of king and rook against king, in a table that's a plain list.
import numbering { Description, Group, Numbering, Position, Range, Symmetry }

// These are the groups, and then the players.
const white_king = 0
const rook = 1
const black_king = 2

const white = 0
const black = 1

// For each family, how many moves by either side it is from mate, if White is known to win.
type Distances = List<u8?>

fn main() { Console.print(report()) }

pub fn report() -> Text {
  numbers = Numbering(Description {
    board_size: 64,
    groups: List.filled(3, Group { pieces: :exactly(1) }),
    symmetries: [Symmetry.left_right(8, 8), Symmetry.diagonal(8)],  // These combine into all eight.
  })

  wins = wins_by_distance(numbers, solve(numbers))
  longest = wins.keys().max() else panic("a rook can mate")

  """
    The table has {numbers.total.with_commas()} entries.
    White, to move, wins {wins.values().sum().with_commas()} positions.
    The hardest {wins[longest]} take {(longest + 1) / 2} moves.
    """
}

// Counts every position that White wins with the move, and not just the stored ones.
fn wins_by_distance(numbers: Numbering, known: Distances) -> Map<u8, Int> {
  var wins = Map<u8, Int>()
  numbers.each(Range { start: 0, end: numbers.per_turn }, (number, position) => {
    distance = known[number] else return
    size = numbers.family_size(position) else panic("a stored position is allowed")
    wins.get_or_insert(distance, 0) += size
  })

  wins
}

// Each pass finds the positions that are one move further from mate.
fn solve(numbers: Numbering) -> Distances {
  var known = List<u8?>.filled(numbers.total, none), next = copy known, distance: u8 = 0
  loop {
    numbers.fill(edit next, (number, position) => {
      if known[number] is none and is_decided(numbers, known, position) {
        distance
      } else {
        known[number]
      }
    })

    if next == known { return known }
    swap(edit known, edit next)
    distance += 1
  }
}

// Whether the wins that are known so far show that White wins here.
fn is_decided(numbers: Numbering, known: Distances, position: Position) -> Bool {
  guarded = king_moves(position.bits(white_king))
  attacked = rook_moves(position.bits(rook), position.bits(white_king))
  is_check = (attacked & position.bits(black_king)) != 0
  near_black = king_moves(position.bits(black_king))

  // The package doesn't know chess, so it also numbers positions where a king could be taken.
  if (guarded & position.bits(black_king)) != 0 { return false }
  if position.turn == white and is_check { return false }

  if position.turn == white {
    return count_wins(numbers, known, position, white_king, guarded & ~near_black) > 0
      or count_wins(numbers, known, position, rook, attacked) > 0
  }

  escapes = near_black & ~guarded & ~attacked
  if escapes == 0 { return is_check }
  count_wins(numbers, known, position, black_king, escapes) == escapes.count_ones()
}

// Counts the moves of one piece that lead to a known win for White.
fn count_wins(
  numbers: Numbering,
  known: Distances,
  position: Position,
  piece: Int,
  targets: u64,
) -> Int {
  var after = copy position, left = targets, wins = 0
  after.turn = if position.turn == white { black } else { white }
  while left != 0 {
    after.set_bits(piece, u64(1) << left.trailing_zeros())
    left &= left - 1

    // A move onto the rook's square has no number. It's illegal for White, and a draw for Black.
    if numbers.number_of(after) is some(number) and known[number] is not none { wins += 1 }
  }

  wins
}

// Sets of squares are bitboards, with a1 as the lowest bit and h8 as the highest.
const a_file: u64 = 0x0101_0101_0101_0101

type Direction = north | south | east | west

table shifted(direction: Direction, squares: u64) -> u64 {
  :north | _ => squares <<% 8
  :south | _ => squares >> 8
  :east  | _ => (squares <<% 1) & ~a_file
  :west  | _ => (squares & ~a_file) >> 1
}

fn king_moves(king: u64) -> u64 {
  row = king | shifted(:east, king) | shifted(:west, king)
  (row | shifted(:north, row) | shifted(:south, row)) & ~king
}

fn rook_moves(from: u64, blocker: u64) -> u64 {
  var moves: u64 = 0
  for direction in Direction.all {
    var square = from
    while square != 0 {
      square = shifted(direction, square) & ~blocker
      moves |= square
    }
  }

  moves
}
