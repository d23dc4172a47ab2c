// Looks for slips in a description, in the order that NOTES.md gives.

part of description

// Fails if the description has what can only be a slip. Taking a backward range as an empty one
// would silently leave out the positions that the caller meant.
pub fn Description.validate(self) fails Refusal {
  claim if succeeds { @players > 0 }
  claim if succeeds {
    every symmetry in @symmetries { symmetry.permutes(@board_size) }
  }

  if @players == 0 { fail :no_players }
  for index, group in @groups {
    if not group.squares.fits(@board_size) { fail :bad_squares(index) }
    if group.pieces.is_backward() or group.reserve.is_backward() { fail :bad_count(index) }
  }

  for index, pool in @pools {
    if pool.pieces.is_backward() or pool.groups.any(group => group >= @groups.size) {
      fail :bad_pool(index)
    }
  }

  if not @blocked.fits(@board_size) { fail :bad_blocked_squares }

  for index, symmetry in @symmetries {
    if not symmetry.is_one_to_one(@board_size) { fail :bad_symmetry(index) }
  }

  for index, symmetry in @symmetries {
    if @find_asymmetric_group(symmetry) is some(group) { fail :asymmetric_squares(index, group) }
  }
}

fn Count.is_backward(self) -> Bool { @least() > @most() }

fn Squares.fits(self, board_size: Size) -> Bool {
  match self {
    :all => true
    :between(first, last) => first <= last < board_size
    :only(squares) => squares.all(square => square < board_size)
    :bits(bits) => bits.bit_width() <= board_size
  }
}

// Returns the first group that a symmetry would take off its squares or onto a blocked one. The
// symmetry and all the sets have to fit the board.
fn Description.find_asymmetric_group(self, symmetry: Symmetry) -> Int? {
  blocked = @blocked.words(self)

  // However many groups may stand anywhere, the whole board is tried only once.
  keeps_board = Squares.all.is_kept_by(symmetry, blocked)
  @groups.find_where(group => match group.squares {
    :all => not keeps_board
    else => not group.squares.is_kept_by(symmetry, blocked)
  })
}

// Whether a symmetry takes each of these squares to another of them, leaving out the blocked ones.
fn Squares.is_kept_by(self, symmetry: Symmetry, blocked: [u64]) -> Bool {
  match self {
    :all => every from in 0..symmetry.squares.size { stays(from, symmetry, blocked, _ => true) }
    :between(first, last) => {
      every from in first..last + 1 { stays(from, symmetry, blocked, to => first <= to <= last) }
    }
    :only(squares) => {
      members = Set.of(squares)
      squares.all(from => stays(from, symmetry, blocked, to => members.has(to)))
    }
    :bits(bits) => {
      var is_kept = true
      each_bit(bits, from => {
        if not stays(from, symmetry, blocked, to => to < 64 and has_square([bits], to)) {
          is_kept = false
        }
      })

      is_kept
    }
  }
}

// Whether a piece on this square would stay on its set, and off the blocked squares. No piece is on
// a blocked one, so those may go anywhere.
fn stays(from: Size, symmetry: Symmetry, blocked: [u64], is_in_set: fn(Size) -> Bool) -> Bool {
  to = symmetry.squares[from]
  has_square(blocked, from) or (is_in_set(to) and not has_square(blocked, to))
}
