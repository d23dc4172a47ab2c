// Generates counts, sets of squares and small games, and lists all of a small game's arrangements.
import numbering { Count, Description, Group, Pool, Position, Squares }
import random

// A game whose pieces only use a few squares, and never have more than `max_reserve` in reserve.
pub data SmallGame { game: Description, squares: List<Size> }

const max_reserve = 2

// Some of the boards are wide, with the squares on both sides of a word's edge.
pub fn small_game(seed: u64) -> SmallGame {
  var rng = random.new(seed)
  squares: List<Size> = match rng.below(4) {
    0 => [0, 63, 64, 65]
    1 => [5, 127, 128, 599]
    else => [0, 1, 2, 3]
  }

  var game = Description { board_size: squares[3] + 1, groups: [], players: 1 + rng.below(3) }
  for _ in 0..2 + rng.below(2) {
    game.groups.push(Group {
      pieces: some_count(edit rng, 3),
      squares: :only(squares.filter(_ => rng.below(4) > 0)),
      reserve: if rng.below(2) == 0 { :exactly(0) } else { some_count(edit rng, max_reserve) },
    })
  }

  for _ in 0..rng.below(3) {
    groups = List<Size>.filled_by(1 + rng.below(4), _ => rng.below(game.groups.size))
    game.pools.push(Pool { groups, pieces: some_count(edit rng, 4) })
  }

  SmallGame { game, squares }
}

pub fn some_count(edit rng: random.Rng, limit: Size) -> Count {
  most = 1 + rng.below(limit)
  match rng.below(4) {
    0 => :exactly(most)
    1 => :between(rng.below(most + 1), most)
    else => :up_to(most)
  }
}

// A set of squares, in any form. A list may repeat a square, or be empty.
pub fn some_squares(edit rng: random.Rng, board_size: Size) -> Squares {
  first = rng.below(board_size)
  var bits: u64 = 0
  for square in 0..min(board_size, 64) { bits |= u64(rng.below(4) == 0) << square }
  match rng.below(10) {
    0 => :all
    1..=3 => :between(first, first + rng.below(board_size - first))
    4..=6 => :only(List<Size>.filled_by(rng.below(board_size / 2 + 2), _ => rng.below(board_size)))
    else => :bits(bits)
  }
}

// Every way to give each square to one group or none, with every reserve and turn.
pub fn SmallGame.arrangements(self) -> List<Position> {
  var all: List<Position> = [Position(@game)]
  for square in @squares {
    all = all
      + varied(all, @game.groups.size, (edit position, group) => position.place(group, square))
  }

  for group in 0..@game.groups.size {
    all = varied(all, max_reserve + 1, (edit position, count) => position.set_reserve(group, count))
  }

  varied(all, @game.players, (edit position, turn) => { position.turn = turn })
}

fn varied(positions: [Position], choices: Size, change: fn(edit Position, Size)) -> List<Position> {
  var all = List<Position>()
  for position in positions {
    for choice in 0..choices {
      var changed = copy position
      change(edit changed, choice)
      all.push(changed)
    }
  }

  all
}
