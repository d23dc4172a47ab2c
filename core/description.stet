// What a caller says about a game, and the reasons for refusing it.

part squares, usable, validating

import ./subsets { each_bit }
import ./symmetry { Symmetry }

// A position is allowed if it keeps the rules of every group and pool, no square has two pieces,
// no blocked square has any, and it's one of the players' turn. Squares, groups and players are all
// counted from 0.
pub data Description {
  board_size: Size,
  groups: List<Group>,
  pools: List<Pool> = [],
  players: Size = 2,  // Use 1 if the turn doesn't matter.

  // Positions that these take to each other, in any combination, share a number.
  symmetries: List<Symmetry> = [],

  // No piece may stand on these. It's the same as leaving them out of every group's set.
  blocked: Squares = :only([]),
}

// Identical pieces, such as White's pawns.
pub data Group {
  pieces: Count,  // This counts those on the board and those in reserve together.
  squares: Squares = :all,
  reserve: Count = :exactly(0),
}

// A limit on the pieces of several groups together, on the board or in reserve. It suits pieces
// that promote or change sides. A group may be in any number of pools.
pub data Pool { groups: List<Size>, pieces: Count }

// Both ends are included, and `up_to` starts at 0.
pub type Count = exactly(Size) | up_to(Size) | between(Size, Size)

// `between` includes both ends. `bits` has square n as bit n, so it only reaches the first 64.
pub type Squares = all | between(Size, Size) | only(List<Size>) | bits(u64)

// A case that holds a number names the group, the pool or the symmetry that's at fault.
pub type Refusal =
  | no_players
  | bad_squares(Int)
  | bad_count(Int)
  | bad_pool(Int)
  | overflow
  | too_intricate
  | bad_symmetry(Int)
  | asymmetric_squares(Int, Int)  // The symmetry, and then the group.
  | too_many_symmetries
  | bad_blocked_squares

pub Refusal is Shown {
  fn text(self) -> Text {
    match self {
      :no_players => "a game needs at least one player"
      :bad_squares(group) => "group {group}'s squares are off the board, or run backward"
      :bad_count(group) => "group {group} has a count that runs backward"
      :bad_pool(pool) => "pool {pool} names an unknown group, or has a count that runs backward"
      :overflow => "there are more than 2^63 - 1 positions"
      :too_intricate => "counting the positions would take more than max_effort allows"
      :bad_symmetry(symmetry) => {
        "symmetry {symmetry} doesn't take the board's squares one to one onto themselves"
      }
      :asymmetric_squares(symmetry, group) => {
        "symmetry {symmetry} takes one of group {group}'s squares outside its set, "
          + "or to a blocked square"
      }
      :too_many_symmetries => "the symmetries combine into more than 16"
      :bad_blocked_squares => "the blocked squares are off the board, or run backward"
    }
  }
}

pub table Count.least(self) -> Size {
  :exactly(n)    => n
  :up_to(_)      => 0
  :between(n, _) => n
}

pub table Count.most(self) -> Size {
  :exactly(n)    => n
  :up_to(n)      => n
  :between(_, n) => n
}

// How many 64-bit words hold a set of squares. Even a game with no board has one.
pub fn Description.word_count(self) -> Size { max(@board_size.ceil_div(64), 1) }

// Whether any listed symmetry moves a square.
pub fn Description.has_symmetry(self) -> Bool {
  claim result != every symmetry in @symmetries {
    every from, to in symmetry.squares { to == from }
  }

  @symmetries.any(symmetry => symmetry != Symmetry.identity(symmetry.squares.size))
}
