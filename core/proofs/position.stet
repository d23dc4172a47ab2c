// How placing, removing and moving a piece change what a position stores.

part of position

// Where one square of one group is stored.
internal spec data StoredBit { slot: Int, bit: u64 }

internal spec fn Position.stored_bit(self, group: Size, square: Size) -> StoredBit {
  StoredBit { slot: square / 64 * @group_count + group, bit: bit_for(square) }
}

// Whether two positions are stored alike, but for one bit.
internal spec fn Position.is_flip_of(self, other: Position, bit: StoredBit) -> Bool {
  opaque

  @has_frame_of(other)
    and every at in 0..@stored_count() { @stored(at) == flipped(other.stored(at), at, bit) }
}

// Whether two positions agree on all but the contents of `boards` and `spill`.
spec fn Position.has_frame_of(self, other: Position) -> Bool {
  @board_size == other.board_size
    and @group_count == other.group_count
    and @word_count == other.word_count
    and @turn == other.turn
    and @reserves == other.reserves
    and @spill.size == other.spill.size
}

spec fn Position.stored_count(self) -> Int { inline_slots + @spill.size }

internal spec fn Position.stored(self, at: Int) -> u64 {
  if 0 <= at < inline_slots { @boards[at] } else { @spill.get(at - inline_slots) else 0 }
}

// A group's reserve, as it's stored.
internal spec fn Position.held(self, group: Size) -> Int {
  spilled_at = max(@group_count * @word_count, inline_slots) + group
  @inline_reserve(group) + Int(@stored(spilled_at))
}

spec fn flipped(word: u64, slot: Int, bit: StoredBit) -> u64 { word ^ bit.bit_in(slot) }

spec fn StoredBit.bit_in(self, slot: Int) -> u64 {
  if slot == @slot { @bit } else { 0 }
}

internal spec fn Position.is_move_of(
  self,
  other: Position,
  from: StoredBit,
  to: StoredBit,
) -> Bool {
  opaque

  @has_frame_of(other)
    and every at in 0..@stored_count() { @stored(at) == moved(other.stored(at), at, from, to) }
}

spec fn moved(word: u64, slot: Int, from: StoredBit, to: StoredBit) -> u64 {
  flipped(flipped(word, slot, from), slot, to)
}

internal proof fn two_flips_cancel(
  start: Position,
  middle: Position,
  end: Position,
  bit: StoredBit,
) {
  require middle.is_flip_of(start, bit), end.is_flip_of(middle, bit)
  claim end == start
}

proof fn word_comes_back(word: u64, slot: Int, a: StoredBit, b: StoredBit, spare: StoredBit) {
  claim moved(moved(moved(word, slot, a, spare), slot, b, a), slot, spare, b) == word
}

internal proof fn three_moves_cancel(
  start: Position,
  first: Position,
  second: Position,
  end: Position,
  a: StoredBit,
  b: StoredBit,
  spare: StoredBit,
) {
  require first.is_move_of(start, a, spare),
    second.is_move_of(first, b, a),
    end.is_move_of(second, spare, b)
  claim end == start

  prove every at in 0..end.stored_count() { end.stored(at) == start.stored(at) } by {
    word_comes_back(start.stored(at), at, a, b, spare)
  }
}

proof fn one_bit_changes(bits: u64, square: Size) {
  claim ((bits | bit_for(square)) & bit_for(square)) != 0
  claim if (bits & bit_for(square)) == 0 { (bits | bit_for(square)) == (bits ^ bit_for(square)) }
  claim every other: Size {
    if other % 64 != square % 64 {
      ((bits | bit_for(square)) & bit_for(other)) == (bits & bit_for(other))
        and ((bits ^ bit_for(square)) & bit_for(other)) == (bits & bit_for(other))
    }
  }
}
