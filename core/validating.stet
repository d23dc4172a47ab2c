// Looks for slips in a description, in the order that NOTES.md gives.

part of description

// Fails if the description has what can only be a slip. Taking a backward range as an empty one
// would silently leave out the positions that the caller meant.
pub fn Description.validate(self) fails Refusal {
  claim if succeeds { @players > 0 }
  claim if succeeds {
    every symmetry in @symmetries { symmetry.permutes(@board_size) }
  }

  if @players == 0 { fail :no_players }
  for index, group in @groups {
    if not group.squares.fits(@board_size) { fail :bad_squares(index) }
    if group.pieces.is_backward() or group.reserve.is_backward() { fail :bad_count(index) }
  }

  for index, pool in @pools {
    if pool.pieces.is_backward() or pool.groups.any(group => group >= @groups.size) {
      fail :bad_pool(index)
    }
  }

  if not @blocked.fits(@board_size) { fail :bad_blocked_squares }

  for index, symmetry in @symmetries {
    if not symmetry.is_one_to_one(@board_size) { fail :bad_symmetry(index) }
  }

  if @find_asymmetry() is some((symmetry, group)) { fail :asymmetric_squares(symmetry, group) }
}

fn Count.is_backward(self) -> Bool { @least() > @most() }

fn Squares.fits(self, board_size: Size) -> Bool {
  match self {
    :all => true
    :between(first, last) => first <= last < board_size
    :only(squares) => squares.all(square => square < board_size)
    :bits(bits) => bits.bit_width() <= board_size
  }
}

// Returns the first symmetry that would take a group off its usable squares, and the first such
// group. The symmetries and all the sets have to fit the board.
fn Description.find_asymmetry(self) -> (Int, Int)? {
  if @symmetries.is_empty() { return none }  // The board may then be too large to hold as bits.

  unblocked = Unblocked(self)
  var members = List.filled(@word_count(), u64(0))

  // However many groups may stand anywhere, only the first of them is tried.
  first_anywhere = @groups.find_where(group => group.squares is :all)
  for index, symmetry in @symmetries {
    for at, group in @groups {
      if group.squares is :all and first_anywhere != at { continue }
      if not keeps_set(symmetry, group.squares, unblocked, edit members) { return (index, at) }
    }
  }

  none
}

// Whether a symmetry takes each usable square of a set to another. `members` is an empty set to
// work in, and is left empty. Making one for each group would cost them a whole board each.
fn keeps_set(symmetry: Symmetry, set: Squares, unblocked: Unblocked, edit members: [u64]) -> Bool {
  var is_kept = true
  unblocked.each_word(set, (word, bits) => { members[word] |= bits })
  unblocked.each_word(set, (word, bits) => each_bit(bits, bit => {
    if not has_square(members, symmetry.squares[word * 64 + bit]) { is_kept = false }
  }))

  unblocked.each_word(set, (word, _) => { members[word] = 0 })
  is_kept
}
