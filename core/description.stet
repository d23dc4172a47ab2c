// What a caller says about a game, and the reasons for refusing it.

import ./subsets { each_bit }
import ./symmetry { Symmetry }

// A position is allowed if it keeps the rules of every group and pool, no square has two pieces,
// no blocked square has any, and it's one of the players' turn. Squares, groups and players are all
// counted from 0.
pub data Description {
  board_size: Size,
  groups: List<Group>,
  pools: List<Pool> = [],
  players: Size = 2,  // Use 1 if the turn doesn't matter.

  // Positions that these take to each other, in any combination, share a number.
  symmetries: List<Symmetry> = [],

  // No piece may stand on these. It's the same as leaving them out of every group's set.
  blocked: Squares = :only([]),
}

// Identical pieces, such as White's pawns.
pub data Group {
  pieces: Count,  // This counts those on the board and those in reserve together.
  squares: Squares = :all,
  reserve: Count = :exactly(0),
}

// A limit on the pieces of several groups together, on the board or in reserve. It suits pieces
// that promote or change sides. A group may be in any number of pools.
pub data Pool { groups: List<Size>, pieces: Count }

// Both ends are included, and `up_to` starts at 0.
pub type Count = exactly(Size) | up_to(Size) | between(Size, Size)

// `between` includes both ends. `bits` has square n as bit n, so it only reaches the first 64.
pub type Squares = all | between(Size, Size) | only(List<Size>) | bits(u64)

// A case that holds a number names the group, the pool or the symmetry that's at fault.
pub type Refusal =
  | no_players
  | bad_squares(Int)
  | bad_count(Int)
  | bad_pool(Int)
  | overflow
  | too_intricate
  | bad_symmetry(Int)
  | asymmetric_squares(Int, Int)  // The symmetry, and then the group.
  | too_many_symmetries
  | bad_blocked_squares

pub Refusal is Shown {
  fn text(self) -> Text {
    match self {
      :no_players => "a game needs at least one player"
      :bad_squares(group) => "group {group}'s squares are off the board, or run backward"
      :bad_count(group) => "group {group} has a count that runs backward"
      :bad_pool(pool) => "pool {pool} names an unknown group, or has a count that runs backward"
      :overflow => "there are more than 2^63 - 1 positions"
      :too_intricate => "counting the positions would take more than max_effort allows"
      :bad_symmetry(symmetry) => {
        "symmetry {symmetry} doesn't take the board's squares one to one onto themselves"
      }
      :asymmetric_squares(symmetry, group) => {
        "symmetry {symmetry} takes one of group {group}'s squares outside its set, "
          + "or to a blocked square"
      }
      :too_many_symmetries => "the symmetries combine into more than 16"
      :bad_blocked_squares => "the blocked squares are off the board, or run backward"
    }
  }
}

pub table Count.least(self) -> Size {
  :exactly(n)    => n
  :up_to(_)      => 0
  :between(n, _) => n
}

pub table Count.most(self) -> Size {
  :exactly(n)    => n
  :up_to(n)      => n
  :between(_, n) => n
}

fn Count.is_backward(self) -> Bool { @least() > @most() }

// Whether a square of the board is in the set.
internal spec fn Squares.includes(self, square: Int) -> Bool {
  match self {
    :all => true
    :between(first, last) => first <= square <= last
    :only(squares) => any listed in squares { listed == square }
    :bits(bits) => 0 <= square < 64 and ((bits >> square) & 1) != 0
  }
}

// Whether a set that's held in words of 64 squares has this one.
internal spec fn is_in(words: [u64], square: Int) -> Bool {
  0 <= square < words.size * 64 and ((words[square / 64] >> (square % 64)) & 1) != 0
}

fn Squares.fits(self, board_size: Size) -> Bool {
  match self {
    :all => true
    :between(first, last) => first <= last < board_size
    :only(squares) => squares.all(square => square < board_size)
    :bits(bits) => bits.bit_width() <= board_size
  }
}

// Returns the first group that a symmetry would take off its squares or onto a blocked one. The
// symmetry and all the sets have to fit the board.
fn Description.find_asymmetric_group(self, symmetry: Symmetry) -> Int? {
  blocked = @blocked.words(self)

  // However many groups may stand anywhere, the whole board is tried only once.
  keeps_board = Squares.all.is_kept_by(symmetry, blocked)
  @groups.find_where(group => match group.squares {
    :all => not keeps_board
    else => not group.squares.is_kept_by(symmetry, blocked)
  })
}

// Whether a symmetry takes each of these squares to another of them, leaving out the blocked ones.
fn Squares.is_kept_by(self, symmetry: Symmetry, blocked: [u64]) -> Bool {
  match self {
    :all => every from in 0..symmetry.squares.size { stays(from, symmetry, blocked, _ => true) }
    :between(first, last) => {
      every from in first..last + 1 { stays(from, symmetry, blocked, to => first <= to <= last) }
    }
    :only(squares) => {
      members = Set.of(squares)
      squares.all(from => stays(from, symmetry, blocked, to => members.has(to)))
    }
    :bits(bits) => {
      var is_kept = true
      each_bit(bits, from => {
        if not stays(from, symmetry, blocked, to => to < 64 and has_square([bits], to)) {
          is_kept = false
        }
      })

      is_kept
    }
  }
}

// Whether a piece on this square would stay on its set, and off the blocked squares. No piece is on
// a blocked one, so those may go anywhere.
fn stays(from: Size, symmetry: Symmetry, blocked: [u64], is_in_set: fn(Size) -> Bool) -> Bool {
  to = symmetry.squares[from]
  has_square(blocked, from) or (is_in_set(to) and not has_square(blocked, to))
}

fn has_square(words: [u64], square: Size) -> Bool {
  ((words[square / 64] >> (square % 64)) & 1) != 0
}

// Returns the set as bits, in words of 64 squares. It has to fit the board.
pub fn Squares.words(self, game: Description) -> List<u64> {
  claim result.size == game.word_count()
  claim every square in 0..game.board_size { is_in(result, square) == @includes(square) }

  match self {
    :all => List.filled_by(game.word_count(), word => bits_below(game.board_size, word))
    :between(first, last) => {
      List.filled_by(
        game.word_count(),
        word => bits_below(last + 1, word) & ~bits_below(first, word),
      )
    }
    :bits(bits) => List.filled_by(game.word_count(), word => if word == 0 { bits } else { u64(0) })
    :only(squares) => {
      var words = List.filled(game.word_count(), u64(0))
      for square in squares { words[square / 64] |= u64(1) << (square % 64) }
      words
    }
  }
}

// The bits of one word that stand for the squares below `end`.
fn bits_below(end: Int, word: Int) -> u64 {
  count = end - word * 64
  if count <= 0 { 0 } else if count >= 64 { u64.max_value() } else { (u64(1) << count) - 1 }
}

// How many 64-bit words hold a set of squares. Even a game with no board has one.
pub fn Description.word_count(self) -> Size { max(@board_size.ceil_div(64), 1) }

// Whether any listed symmetry moves a square.
pub fn Description.has_symmetry(self) -> Bool {
  claim result != every symmetry in @symmetries {
    every from, to in symmetry.squares { to == from }
  }

  @symmetries.any(symmetry => symmetry != Symmetry.identity(symmetry.squares.size))
}

// Fails if the description has what can only be a slip. Taking a backward range as an empty one
// would silently leave out the positions that the caller meant.
pub fn Description.validate(self) fails Refusal {
  claim if succeeds { @players > 0 }
  claim if succeeds {
    every symmetry in @symmetries { symmetry.permutes(@board_size) }
  }

  if @players == 0 { fail :no_players }
  for index, group in @groups {
    if not group.squares.fits(@board_size) { fail :bad_squares(index) }
    if group.pieces.is_backward() or group.reserve.is_backward() { fail :bad_count(index) }
  }

  for index, pool in @pools {
    if pool.pieces.is_backward() or pool.groups.any(group => group >= @groups.size) {
      fail :bad_pool(index)
    }
  }

  if not @blocked.fits(@board_size) { fail :bad_blocked_squares }

  for index, symmetry in @symmetries {
    if not symmetry.is_one_to_one(@board_size) { fail :bad_symmetry(index) }
  }

  for index, symmetry in @symmetries {
    if @find_asymmetric_group(symmetry) is some(group) { fail :asymmetric_squares(index, group) }
  }
}
