// A position, which holds each group's squares as a set of bits.

import ./description { Description }

// Where the pieces are, how many are in reserve and whose turn it is. A position can break its
// description's rules, as it may halfway through a move, and then it has no number.
pub type Position {
  pub turn: Size,
  pub readonly board_size: Size,
  pub readonly group_count: Size,
  pub readonly word_count: Size,

  // Each group has a word that counts its reserve, and then `word_count` words of squares.
  internal words: List<u64>,
} where board_size <= word_count * 64 and words.size == group_count * (word_count + 1)

pub Position is Equal

// Returns a position with no pieces, in which it's player 0's turn.
pub fn Position.new(game: Description) -> Position {
  Position {
    turn: 0,
    board_size: game.board_size,
    group_count: game.groups.size,
    word_count: game.word_count(),
    words: List.filled(game.groups.size * (game.word_count() + 1), u64(0)),
  }
}

// Returns a group's squares as a bitboard. Square n is bit n % 64 of word n / 64.
pub fn Position.bits(self, group: Int, word: Int = 0) -> u64 {
  require 0 <= group < @group_count, 0 <= word < @word_count

  @words[board_slot(group, word, @word_count)]
}

// Replaces the squares that a group has in one word.
pub fn Position.set_bits(edit self, group: Int, bits: u64, word: Int = 0) {
  require 0 <= group < @group_count, 0 <= word < @word_count
  require word * 64 + bits.bit_width() <= @board_size

  @words[board_slot(group, word, @word_count)] = bits
}

pub fn Position.has(self, group: Int, square: Int) -> Bool {
  require 0 <= group < @group_count, 0 <= square < @board_size

  (@bits(group, square / 64) & bit_for(square)) != 0
}

// Returns a group's squares, lowest first. This allocates, so a hot loop should call `bits`.
pub fn Position.squares(self, group: Int) -> List<Int> {
  var squares = List<Int>()
  for word in 0..@word_count {
    var left = @bits(group, word)
    while left != 0 {
      squares.push(word * 64 + left.trailing_zeros())
      left &= left - 1
    }
  }

  squares
}

// Adds a piece to the board. The square can't have one of the same group, which would be lost.
pub fn Position.place(edit self, group: Int, square: Int) {
  require 0 <= group < @group_count, 0 <= square < @board_size
  require not @has(group, square)

  @words[board_slot(group, square / 64, @word_count)] |= bit_for(square)
}

pub fn Position.remove(edit self, group: Int, square: Int) {
  require 0 <= group < @group_count, 0 <= square < @board_size
  require @has(group, square)

  @words[board_slot(group, square / 64, @word_count)] &= ~bit_for(square)
}

// Moves one piece. It doesn't capture, so remove any other piece that's on `to`.
pub fn Position.move(edit self, group: Int, from: Int, to: Int) {
  @remove(group, from)
  @place(group, to)
}

// How many of a group's pieces are in reserve.
pub fn Position.reserve(self, group: Int) -> Size {
  require 0 <= group < @group_count

  Int(@words[reserve_slot(group, @word_count)])
}

pub fn Position.set_reserve(edit self, group: Int, count: Size) {
  require 0 <= group < @group_count

  @words[reserve_slot(group, @word_count)] = u64(count)
}

internal fn Position.has_shape_of(self, other: Position) -> Bool {
  @board_size == other.board_size and @group_count == other.group_count
}

// A slot is an index into a position's words.
internal fn reserve_slot(group: Int, word_count: Int) -> Int { group * (word_count + 1) }

internal fn board_slot(group: Int, word: Int, word_count: Int) -> Int {
  reserve_slot(group, word_count) + 1 + word
}

fn bit_for(square: Size) -> u64 { u64(1) << (square % 64) }
