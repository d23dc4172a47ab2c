// The squares that a group may use, which are those of its set that aren't blocked. The plan, the
// search for room and the check of symmetries all get them from here. So blocking a square gives
// just what leaving it out of every set by hand does.

part of description

type Unblocked { board_size: Size, blocked: List<u64> }

// The blocked squares have to fit the board.
fn Unblocked.new(game: Description) -> Unblocked {
  Unblocked { board_size: game.board_size, blocked: game.blocked.words(game) }
}

// Visits the usable squares of a set, as `Squares.each_word` visits them all.
inline fn Unblocked.each_word(self, set: Squares, visit: fn(Size, u64)) {
  set.each_word(@board_size, (word, bits) => visit(word, bits & ~@blocked[word]))
}

fn Unblocked.words(self, set: Squares) -> List<u64> {
  claim are_disjoint(result, @blocked)

  var words = List.filled(@blocked.size, u64(0))
  @each_word(set, (word, bits) => { words[word] |= bits })
  words
}

// Returns the squares that each group may use, as bits. The description has to be valid.
pub fn usable_sets(game: Description) -> List<List<u64>> {
  claim result.size == game.groups.size
  claim every set in result { are_disjoint(set, game.blocked.words(game)) }

  unblocked = Unblocked(game)
  game.groups.map(group => unblocked.words(group.squares))
}

spec fn are_disjoint(set: [u64], other: [u64]) -> Bool {
  set.size == other.size and every word, bits in set { (bits & other[word]) == 0 }
}
