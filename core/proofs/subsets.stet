// Lemmas about binomials and the ranks of subsets.

part of subsets

internal proof fn choose_one(n: Int) {
  require n >= 0
  claim choose(n, 1) == n
}

// A mask's squares from `start` up.
internal spec fn from_square(mask: u64, start: Int) -> u64 {
  if 0 <= start < 64 { mask & (u64.max_value() <<% start) } else { 0 }
}

proof fn one_more_bit(mask: u64, at: Int) {
  require 0 <= at < 64
  claim (mask ^ from_square(mask, at + 1)).count_ones()
      == (mask ^ from_square(mask, at)).count_ones() + Int(has_bit(mask, at)) by {
    cases at
  }
}

internal proof fn counts_agree(mask: u64, end: Int) {
  require 0 <= end <= 64
  decreases end
  claim count_below(mask, end) == (mask ^ from_square(mask, end)).count_ones()

  if end > 0 {
    counts_agree(mask, end - 1)
    one_more_bit(mask, end - 1)
  }
}

proof fn whole_counts_agree(mask: u64) { claim count_below(mask, 64) == mask.count_ones() }

internal proof fn gap_adds_nothing(pieces: u64, free: u64, start: Int, end: Int) {
  require 0 <= start <= end <= 64, from_square(pieces, start) == from_square(pieces, end)
  decreases end
  claim count_below(pieces, end) == count_below(pieces, start)
  claim rank_below(pieces, free, end) == rank_below(pieces, free, start)

  if start < end { gap_adds_nothing(pieces, free, start, end - 1) }
}

// What the lowest of the pieces that are left adds to the rank.
internal proof fn next_piece(pieces: u64, free: u64, left: u64, done: Int) {
  require 0 <= done <= 64, left == from_square(pieces, done)

  spec end = min(left.trailing_zeros() + 1, 64)
  claim (left & (left -% 1)) == from_square(pieces, end)
  claim if left == 0 {
    rank_below(pieces, free, 64) == rank_below(pieces, free, done)
  }

  claim if left != 0 {
    count_below(pieces, end) == count_below(pieces, done) + 1
      and rank_below(pieces, free, end)
        == rank_below(pieces, free, done)
          + choose(place_of_lowest(left, free), count_below(pieces, end))
  }

  square = left.trailing_zeros()
  prove done <= square and from_square(pieces, square) == left by bits
  prove (left & (left -% 1)) == from_square(pieces, end) by bits
  prove if left != 0 { has_bit(pieces, square) } else { square == 64 } by bits
  prove (free & ~left & (left -% 1)) == (free ^ from_square(free, square)) by bits
  gap_adds_nothing(pieces, free, done, square)
  counts_agree(free, square)
}

proof fn choose_grows(low: Int, high: Int, k: Int) {
  decreases max(high - low, 0)
  claim if low <= high { choose(low, k) <= choose(high, k) }

  if low < high { choose_grows(low, high - 1, k) }
}

proof fn choose_ratio(n: Int, k: Int) {
  require n >= 0
  decreases n
  claim k * choose(n, k) == (n - k + 1) * choose(n, k - 1)

  if n > 0 and k > 0 {
    choose_ratio(n - 1, k)
    choose_ratio(n - 1, k - 1)
  }
}

spec fn is_highest_place(place: Int, rank: Int, k: Int) -> Bool {
  0 <= place and choose(place, k) <= rank < choose(place + 1, k)
}

spec fn is_guess(place: Int, k: Int, bucket: Int) -> Bool {
  opaque

  0 <= place <= 63
    and 0 <= bucket < bucket_count
    and choose(place, k) <= lowest_in_bucket(bucket)
    and (place == 63 or lowest_in_bucket(bucket) < choose(place + 1, k))
}

spec fn is_in_bucket(rank: Int, bucket: Int) -> Bool {
  0 <= bucket < bucket_count
    and lowest_in_bucket(bucket) <= rank
    and 32 * rank <= 33 * lowest_in_bucket(bucket)
}

proof fn buckets_rise(bucket: Int) {
  require 0 <= bucket < bucket_count
  claim lowest_in_bucket(bucket) <= lowest_in_bucket(bucket + 1)
}

proof fn guess_is_close(guess: Int, k: Int, bucket: Int, rank: Int) {
  require k >= 2, rank < choose(64, k), is_guess(guess, k, bucket), is_in_bucket(rank, bucket)
  claim 0 <= guess and choose(guess, k) <= rank < choose(guess + 2, k)

  choose_ratio(guess + 1, k)
}

proof fn place_exists(rank: Int, k: Int, place: Int, room: Int) {
  require room <= 64, rank < choose(room, k)
  claim rank < choose(64, k)
  claim if choose(place, k) <= rank { place < room }

  choose_grows(room, 64, k)
}

spec fn is_nth_bit(bit: u64, mask: u64, n: Int) -> Bool {
  (bit & mask) != 0 and (bit & (bit -% 1)) == 0 and (mask & (bit -% 1)).count_ones() == n
}

// The plain version of with_rank, which decides each square below `end` in turn, from the top.
spec fn subset_below(rank: Int, size: Int, free: u64, end: Int) -> u64 {
  decreases max(end, 0)

  if end <= 0 or end > 64 or size <= 0 { return 0 }
  without = choose(count_below(free, end - 1), size)
  if not has_bit(free, end - 1) or rank < without { return subset_below(rank, size, free, end - 1) }
  (u64(1) <<% (end - 1)) | subset_below(rank - without, size - 1, free, end - 1)
}

proof fn higher_piece_adds_nothing(pieces: u64, square: Int, free: u64, end: Int) {
  require 0 <= end <= square < 64
  decreases end

  spec more = (u64(1) <<% square) | pieces
  claim count_below(more, end) == count_below(pieces, end)
  claim rank_below(more, free, end) == rank_below(pieces, free, end)

  if end > 0 { higher_piece_adds_nothing(pieces, square, free, end - 1) }
}

proof fn subset_below_is_right(rank: Int, size: Int, free: u64, end: Int) {
  require 0 <= end <= 64, 0 <= rank < choose(count_below(free, end), size)
  decreases end

  spec pieces = subset_below(rank, size, free, end)
  claim is_within(pieces, free) and from_square(pieces, end) == 0
  claim count_below(pieces, end) == size and rank_below(pieces, free, end) == rank

  if end > 0 {
    without = choose(count_below(free, end - 1), size)
    if size <= 0 or not has_bit(free, end - 1) or rank < without {
      subset_below_is_right(rank, size, free, end - 1)
      prove pieces == subset_below(rank, size, free, end - 1)
    } else {
      subset_below_is_right(rank - without, size - 1, free, end - 1)
      rest = subset_below(rank - without, size - 1, free, end - 1)
      one_more_square(rest, free, end - 1)
      higher_piece_adds_nothing(rest, end - 1, free, end - 1)
    }
  }
}

proof fn one_more_square(pieces: u64, free: u64, square: Int) {
  require 0 <= square < 64, is_within(pieces, free), from_square(pieces, square) == 0

  spec more = (u64(1) <<% square) | pieces
  claim not has_bit(pieces, square) and from_square(pieces, square + 1) == 0
  claim has_bit(more, square) and from_square(more, square + 1) == 0
  claim if has_bit(free, square) { is_within(more, free) }
}

proof fn subset_is_right(rank: Int, size: Int, free: u64) {
  require 0 <= rank < choose(free.count_ones(), size)

  spec pieces = subset_below(rank, size, free, 64)
  claim is_within(pieces, free)
    and pieces.count_ones() == size
    and rank_below(pieces, free, 64) == rank

  whole_counts_agree(free)
  whole_counts_agree(pieces)
  subset_below_is_right(rank, size, free, 64)
}

proof fn high_squares_stay_empty(rank: Int, size: Int, free: u64, end: Int) {
  require 0 <= end <= 64, rank < choose(count_below(free, end), size)
  decreases 64 - end
  claim subset_below(rank, size, free, 64) == subset_below(rank, size, free, end)

  if end < 64 { high_squares_stay_empty(rank, size, free, end + 1) }
}

proof fn highest_piece(rank: Int, k: Int, free: u64, place: Int, piece: u64, above: u64) {
  require k > 0,
    is_highest_place(place, rank, k),
    is_nth_bit(piece, free, place),
    place < free.count_ones()

  spec rest = rank - choose(place, k)
  claim 0 <= rest < choose(free.count_ones(), k - 1)
  claim (above | subset_below(rank, k, free, 64))
    == ((above | piece) | subset_below(rest, k - 1, free, 64))

  square = piece.trailing_zeros()
  prove square < 64 and has_bit(free, square) and piece == u64(1) <<% square by bits
  prove (free & (piece -% 1)) == (free ^ from_square(free, square)) by bits
  counts_agree(free, square)
  high_squares_stay_empty(rank, k, free, square + 1)
  high_squares_stay_empty(rest, k - 1, free, square)
  choose_grows(place, free.count_ones(), k - 1)
  prove subset_below(rank, k, free, 64) == (piece | subset_below(rest, k - 1, free, 64))
}

// A subset's rank is in range, and decides which subset it is.
proof fn rank_decides(pieces: u64, free: u64, end: Int) {
  require 0 <= end <= 64, is_within(pieces, free)
  decreases end

  spec rank = rank_below(pieces, free, end)
  spec size = count_below(pieces, end)
  claim rank < choose(count_below(free, end), size)
  claim subset_below(rank, size, free, end) == (pieces ^ from_square(pieces, end))

  if end > 0 {
    rank_decides(pieces, free, end - 1)
    lower = pieces ^ from_square(pieces, end - 1)
    prove (pieces ^ from_square(pieces, end))
      == if has_bit(pieces, end - 1) { (u64(1) <<% (end - 1)) | lower } else { lower } by bits
  }
}

proof fn rank_is_unique(pieces: u64, free: u64) {
  spec rank = rank_below(pieces, free, 64)
  claim if is_within(pieces, free) { rank < choose(free.count_ones(), pieces.count_ones()) }
  claim if is_within(pieces, free) { subset_below(rank, pieces.count_ones(), free, 64) == pieces }

  whole_counts_agree(free)
  whole_counts_agree(pieces)
  prove (pieces ^ from_square(pieces, 64)) == pieces by bits
  if is_within(pieces, free) { rank_decides(pieces, free, 64) }
}

spec fn byte_at(word: u64, at: Int) -> u8 {
  if 0 <= at < 8 { u8.wrap(word >> (at * 8)) } else { 0 }
}

spec fn is_rising(totals: u64) -> Bool {
  byte_at(totals, 7) <= 64 and every at in 0..7 { byte_at(totals, at) <= byte_at(totals, at + 1) }
}

spec fn is_nth_of_byte(bit: Int, byte: u8, n: Int) -> Bool {
  0 <= bit < 8 and ((byte >> bit) & 1) == 1 and (byte & ((u8(1) <<% bit) -% 1)).count_ones() == n
}

proof fn totals_rise(mask: u64) {
  claim is_rising(running_totals(mask)) by bits
  claim Int(byte_at(running_totals(mask), 7)) == mask.count_ones() by bits
}

proof fn flag_compares_its_byte(totals: u64, n: Int, at: Int) {
  require (totals & top_of_each_byte) == 0, 0 <= n < 64, 0 <= at < 8
  claim has_bit(passed_flags(totals, n), at * 8 + 7) == (Int(byte_at(totals, at)) <= n)
}

proof fn flags_come_first(flags: u64) {
  require (flags & ~top_of_each_byte) == 0, not has_bit(flags, 63)
  require every at in 0..7 {
    if has_bit(flags, (at + 1) * 8 + 7) { has_bit(flags, at * 8 + 7) }
  }

  spec count = flags.count_ones()
  claim count < 8 and not has_bit(flags, count * 8 + 7) by bits
  claim count == 0 or has_bit(flags, (count - 1) * 8 + 7) by bits
}

proof fn finds_the_byte(totals: u64, n: Int) {
  require is_rising(totals), 0 <= n < Int(byte_at(totals, 7))

  spec at = bytes_passed(totals, n)
  claim 0 <= at < 8 and Int(byte_at(totals <<% 8, at)) <= n < Int(byte_at(totals, at))

  flags = passed_flags(totals, n)
  prove (totals & top_of_each_byte) == 0
  prove every byte in 0..8 {
    has_bit(flags, byte * 8 + 7) == (Int(byte_at(totals, byte)) <= n)
  } by {
    flag_compares_its_byte(totals, n, byte)
  }

  flags_come_first(flags)
  shift_moves_bytes(totals, at)
}

proof fn shift_moves_bytes(word: u64, at: Int) {
  require 0 <= at < 8
  claim byte_at(word <<% 8, at) == byte_at(word, at - 1)
}

proof fn totals_count_bytes(mask: u64, at: Int) {
  require 0 <= at < 8

  spec below = Int(byte_at(running_totals(mask) <<% 8, at))
  claim below == (mask ^ from_square(mask, at * 8)).count_ones()
  claim Int(byte_at(running_totals(mask), at)) == below + byte_at(mask, at).count_ones()
}

proof fn bit_in_a_byte(mask: u64, at: Int, bit: Int, n: Int) {
  require 0 <= at < 8
  require is_nth_of_byte(
    bit,
    byte_at(mask, at),
    n - (mask ^ from_square(mask, at * 8)).count_ones(),
  )
  claim is_nth_bit(u64(1) <<% (at * 8 + bit), mask, n) by { cases at, bit }
}
