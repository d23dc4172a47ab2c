// A position, which holds each group's squares as a set of bits.
//
// The public methods aren't marked inline, or each caller's check would have to prove their guards.
// The compiler inlines them where that pays.

part proofs/position

import ./description { Description }
import ./subsets { each_bit }

// A position holds this many words of squares, and this many reserves, without allocating.
internal const inline_slots = 16
internal const inline_reserve_bits = 4
internal const inline_reserve_limit = 1 << inline_reserve_bits

// Where the pieces are, how many are in reserve and whose turn it is. A position can break its
// description's rules, as it may halfway through a move, and then it has no number.
pub type Position {
  pub turn: Size,
  pub readonly board_size: Size,
  pub readonly group_count: Size,
  pub readonly word_count: Size,
  internal boards: [u64; inline_slots],  // The words of squares in the first slots.
  internal reserves: u64,                // The low bits of the first groups' reserves.

  // What doesn't fit above, which in most games is nothing. It has the other slots, and then the
  // rest of each group's reserve. Those never end with a 0, so equal positions have equal lists.
  internal spill: List<u64>,
} where board_size <= word_count * 64 and group_count * word_count <= inline_slots + spill.size

pub Position is Equal

// Returns a position with no pieces, in which it's player 0's turn.
pub fn Position.new(game: Description) -> Position {
  Position {
    turn: 0,
    board_size: game.board_size,
    group_count: game.groups.size,
    word_count: game.word_count(),
    boards: [0; inline_slots],
    reserves: 0,
    spill: List.filled(spilled_slots(game.groups.size, game.word_count()), u64(0)),
  }
}

// Returns a group's squares as a bitboard. Square n is bit n % 64 of word n / 64.
pub fn Position.bits(self, group: Int, word: Int = 0) -> u64 {
  require 0 <= group < @group_count, 0 <= word < @word_count

  claim never panics

  @board(board_slot(group, word, @group_count))
}

// Replaces the squares that a group has in one word.
pub fn Position.set_bits(edit self, group: Int, bits: u64, word: Int = 0) {
  require 0 <= group < @group_count, 0 <= word < @word_count
  require word * 64 + bits.bit_width() <= @board_size

  @board(board_slot(group, word, @group_count)) = bits
}

pub fn Position.has(self, group: Int, square: Int) -> Bool {
  require 0 <= group < @group_count, 0 <= square < @board_size

  (@board(board_slot(group, square / 64, @group_count)) & bit_for(square)) != 0
}

// Returns a group's squares, lowest first. This allocates, so a hot loop should call `bits`.
pub fn Position.squares(self, group: Int) -> List<Int> {
  var squares = List<Int>()
  @each_square(group, square => squares.push(square))
  squares
}

internal inline fn Position.each_square(self, group: Int, visit: fn(Int)) {
  for word in 0..@word_count { each_bit(@bits(group, word), bit => visit(word * 64 + bit)) }
}

// Adds a piece to the board. The square can't have one of the same group, which would be lost.
pub fn Position.place(edit self, group: Int, square: Int) {
  require 0 <= group < @group_count, 0 <= square < @board_size
  require not @has(group, square)

  claim never panics
  claim @is_flip_of(old self, @stored_bit(group, square))
  claim @differs_at_most_at(old self, group, square) and @has(group, square)

  proof one_bit_changes(@bits(group, square / 64), square)
  @board(board_slot(group, square / 64, @group_count)) |= bit_for(square)
}

pub fn Position.remove(edit self, group: Int, square: Int) {
  require 0 <= group < @group_count, 0 <= square < @board_size
  require @has(group, square)

  claim never panics
  claim @is_flip_of(old self, @stored_bit(group, square))
  claim @differs_at_most_at(old self, group, square) and not @has(group, square)

  @board(board_slot(group, square / 64, @group_count)) ^= bit_for(square)
}

// Whether two positions agree on all but one square of one group.
pub spec fn Position.differs_at_most_at(self, other: Position, group: Int, square: Int) -> Bool {
  @board_size == other.board_size
    and @group_count == other.group_count
    and @turn == other.turn
    and every owner in 0..@group_count {
      every at in 0..@board_size {
        (owner == group and at == square) or @has(owner, at) == other.has(owner, at)
      }
    }
}

// Moves one piece. It doesn't capture, so remove any other piece that's on `to`.
pub fn Position.move(edit self, group: Int, from: Int, to: Int) {
  claim @is_move_of(old self, @stored_bit(group, from), @stored_bit(group, to))
  claim @has(group, to) and (from == to or not @has(group, from))

  @remove(group, from)
  @place(group, to)
}

// How many of a group's pieces are in reserve.
pub fn Position.reserve(self, group: Int) -> Size {
  require 0 <= group < @group_count

  if group < inline_slots and @spill.is_empty() { return @inline_reserve(group) }
  @inline_reserve(group) + Int(@spill.get(@spilled_reserve_at(group)) else 0)
}

pub fn Position.set_reserve(edit self, group: Int, count: Size) {
  require 0 <= group < @group_count

  var rest: Size = count
  if group < inline_slots {
    low = count % inline_reserve_limit
    @reserves ^= u64(@inline_reserve(group) ^ low) <<% (group * inline_reserve_bits)
    rest = count - low
  }

  if rest != 0 or (not @spill.is_empty() and @spilled_reserve_at(group) < @spill.size) {
    @spill_reserve(group, rest)
  }
}

inline fn Position.inline_reserve(self, group: Size) -> Size {
  if group >= inline_slots { return 0 }
  Int((@reserves >> (group * inline_reserve_bits)) % inline_reserve_limit)
}

fn Position.spill_reserve(edit self, group: Size, rest: Size) {
  at = @spilled_reserve_at(group)
  @spill.grow_to(at + 1, 0)
  @spill[at] = u64(rest)
  while @spill.size > @spilled_reserve_at(0) and @spill.last() == 0 { _ = @spill.pop() }
}

inline fn Position.spilled_reserve_at(self, group: Size) -> Int {
  spilled_slots(@group_count, @word_count) + group
}

inline fn spilled_slots(group_count: Size, word_count: Size) -> Int {
  max(group_count * word_count - inline_slots, 0)
}

// A slot holds one word of one group's squares.
internal inline fn board_slot(group: Size, word: Size, group_count: Size) -> Int {
  word * group_count + group
}

internal inline fn Position.board(self, slot: Size) -> edit u64 {
  if slot < inline_slots { return @boards[slot] }
  if slot - inline_slots >= @spill.size { panic("a position has a slot for each group's word") }
  @spill[slot - inline_slots]
}

// Takes every piece off the board and out of reserve.
internal inline fn Position.clear(edit self) {
  @boards = [0; inline_slots]
  @reserves = 0
  if @spill.is_empty() { return }
  @spill.truncate(@spilled_reserve_at(0))
  @spill.fill(0)
}

internal inline fn Position.has_any_reserve(self) -> Bool {
  @reserves != 0 or @spill.size > @spilled_reserve_at(0)
}

// How many of a word's bits are squares of the board.
internal fn Position.squares_in(self, word: Int) -> Int { min(@board_size - word * 64, 64) }

internal inline fn Position.has_shape_of(self, other: Position) -> Bool {
  @board_size == other.board_size and @group_count == other.group_count
}

inline fn bit_for(square: Size) -> u64 { u64(1) << (square % 64) }
