// Turns a set of squares, however it's written, into bits.

part of description

// Whether a square of the board is in the set.
internal spec fn Squares.includes(self, square: Int) -> Bool {
  match self {
    :all => true
    :between(first, last) => first <= square <= last
    :only(squares) => any listed in squares { listed == square }
    :bits(bits) => 0 <= square < 64 and ((bits >> square) & 1) != 0
  }
}

// Whether a set that's held in words of 64 squares has this one.
internal spec fn is_in(words: [u64], square: Int) -> Bool {
  0 <= square < words.size * 64 and ((words[square / 64] >> (square % 64)) & 1) != 0
}

// Returns the set as bits, in words of 64 squares. It has to fit the board.
pub fn Squares.words(self, game: Description) -> List<u64> {
  claim result.size == game.word_count()
  claim every square in 0..game.board_size { is_in(result, square) == @includes(square) }

  var words = List.filled(game.word_count(), u64(0))
  @each_word(game.board_size, (word, bits) => { words[word] |= bits })
  words
}

// Visits the set as words' indexes and their bits. It skips the words that the set doesn't reach,
// and visits a list's squares one at a time, so a small set is cheap on any board.
inline fn Squares.each_word(self, board_size: Size, visit: fn(Size, u64)) {
  match self {
    :all => for word in 0..board_size.ceil_div(64) { visit(word, bits_below(board_size, word)) }
    :between(first, last) => for word in first / 64..last / 64 + 1 {
      visit(word, bits_below(last + 1, word) & ~bits_below(first, word))
    }
    :only(squares) => for square in squares { visit(square / 64, u64(1) << (square % 64)) }
    :bits(bits) => visit(0, bits)
  }
}

// The bits of one word that stand for the squares below `end`.
fn bits_below(end: Int, word: Int) -> u64 {
  count = end - word * 64
  if count <= 0 { 0 } else if count >= 64 { u64.max_value() } else { (u64(1) << count) - 1 }
}

fn has_square(words: [u64], square: Size) -> Bool {
  ((words[square / 64] >> (square % 64)) & 1) != 0
}
