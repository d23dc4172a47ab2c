// Numbers the ways to put identical pieces on the free squares of one 64-bit word.
//
// This is the combinatorial number system. If the pieces stand on the free squares p1 < p2 < …,
// counting only free squares and starting from 0, their rank is C(p1, 1) + C(p2, 2) + …. So the
// subsets of one size are ranked in the order of their masks.

part proofs/subsets

const one_per_byte: u64 = 0x0101_0101_0101_0101
const top_of_each_byte: u64 = 0x8080_8080_8080_8080

// rows[k][n] is C(n, k). The largest, C(64, 32), is below 2^61.
type Binomials { rows: [[Int; 65]; 65] }
  claim every k in 0..65 {
    every n in 0..65 { @rows[k][n] == choose(n, k) }
  }

const binomials: Binomials = pascals_triangle()

// rows[k][b] is the place of the highest of k pieces, for the lowest rank in bucket b.
type Guesses { rows: [[u8; bucket_count]; 65] }
  claim every k in 2..65 {
    every b in 0..bucket_count { is_guess(Int(@rows[k][b]), k, b) }
  }

const guesses: Guesses = guess_table()
const bucket_count = 1824  // This covers every rank below 2^61.

// bits_of_bytes[byte][n] is the position of the byte's nth set bit.
const bits_of_bytes: [[u8; 8]; 256] = bits_of_bytes_table()

// C(n, k), by Pascal's rule.
pub spec fn choose(n: Int, k: Int) -> Int {
  decreases max(n, 0)
  claim result >= 0

  if k == 0 { 1 } else if n <= 0 or k < 0 { 0 } else { choose(n - 1, k) + choose(n - 1, k - 1) }
}

// Counts a mask's squares below `end`.
pub spec fn count_below(mask: u64, end: Int) -> Int {
  decreases max(end, 0)
  claim 0 <= result <= max(end, 0)

  if end <= 0 { 0 } else { count_below(mask, end - 1) + Int(has_bit(mask, end - 1)) }
}

// The sum at the top of this file, for the pieces below `end`.
pub spec fn rank_below(pieces: u64, free: u64, end: Int) -> Int {
  decreases max(end, 0)
  claim result >= 0

  if end <= 0 { return 0 }
  if not has_bit(pieces, end - 1) { return rank_below(pieces, free, end - 1) }
  rank_below(pieces, free, end - 1) + choose(count_below(free, end - 1), count_below(pieces, end))
}

pub spec fn is_within(pieces: u64, free: u64) -> Bool { (pieces & ~free) == 0 }

// The number of ways to put identical pieces on some of a word's squares.
pub inline fn binomial(squares: Int, pieces: Int) -> Int {
  claim result == choose(squares, pieces)

  binomials.rows[pieces][squares]
}

// Returns the rank of `pieces` among the subsets of `free` that have as many bits.
pub inline fn rank_of(pieces: u64, free: u64) -> Int {
  claim result == rank_below(pieces, free, 64)

  // Whether a step has one piece or none is hard to predict, so the first takes no branch.
  var rank = place_of_lowest(pieces, free) * Int(pieces != 0)
  var left = pieces & (pieces -% 1), seen = 1
  spec var done = min(pieces.trailing_zeros() + 1, 64)
  proof next_piece(pieces, free, pieces, 0)
  proof choose_one(place_of_lowest(pieces, free))
  while left != 0 {
    invariant rank == rank_below(pieces, free, done)
    invariant left == 0 or seen == count_below(pieces, done)
    decreases left

    proof next_piece(pieces, free, left, done)
    spec done = left.trailing_zeros() + 1
    seen += 1
    rank += binomial(place_of_lowest(left, free), seen)
    left &= left - 1
  }

  proof next_piece(pieces, free, left, done)
  rank
}

// Extracts the lowest piece's bit from the mask, by counting the free squares below it.
inline fn place_of_lowest(pieces: u64, free: u64) -> Int {
  (free & ~pieces & (pieces -% 1)).count_ones()
}

// Returns the subset of `free` that has `size` bits and this rank. The rank has to be below
// `binomial(free.count_ones(), size)`.
pub inline fn with_rank(rank: Int, size: Int, free: u64) -> u64 {
  spec is_valid = 0 <= rank < choose(free.count_ones(), size)
  claim if is_valid { is_within(result, free) and result.count_ones() == size }
  claim if is_valid { rank_below(result, free, 64) == rank }

  proof if is_valid { subset_is_right(rank, size, free) }
  if size == 0 { return 0 }

  totals = running_totals(free)
  var pieces: u64 = 0, left = rank
  for k in reverse 2..size + 1 {
    // What's left is a rank for the pieces that remain.
    invariant if is_valid { 0 <= left < choose(free.count_ones(), k - 1) }
    invariant if is_valid {
      (pieces | subset_below(left, k - 1, free, 64)) == subset_below(rank, size, free, 64)
    }

    place = highest_place(left, k)
    piece = nth_bit(free, totals, place)
    proof if is_valid {
      place_exists(left, k, place, free.count_ones())
      highest_piece(left, k, free, place, piece, pieces)
    }

    left -= binomial(place, k)
    pieces |= piece
  }

  last = nth_bit(free, totals, left)
  proof if is_valid {
    // One piece's rank is its place.
    choose_one(free.count_ones())
    choose_one(left)
    choose_one(left + 1)
    highest_piece(left, 1, free, left, last, pieces)
    prove (pieces | last) == subset_below(rank, size, free, 64)
  }

  pieces | last
}

// Returns how many free squares are below the highest of the k pieces that have this rank.
inline fn highest_place(rank: Int, k: Int) -> Int {
  claim if k >= 2 and 0 <= rank < choose(64, k) { is_highest_place(result, rank, k) }

  bucket = bucket_of(rank)
  guess = guesses.at(k, bucket)
  proof if k >= 2 and 0 <= rank < choose(64, k) { guess_is_close(guess, k, bucket, rank) }
  guess + Int(binomial(guess + 1, k) <= rank)
}

inline fn Guesses.at(self, k: Int, bucket: Int) -> Int {
  claim if k >= 2 { is_guess(result, k, bucket) }

  Int(@rows[k][bucket])
}

// Every subset has a rank below the number of such subsets, and that rank gives it back.
pub fn every_subset_comes_back(pieces: u64, free: u64) -> Bool {
  claim if is_within(pieces, free) { result }

  rank = rank_of(pieces, free)
  proof rank_is_unique(pieces, free)
  found = with_rank(rank, pieces.count_ones(), free)
  proof rank_is_unique(found, free)
  0 <= rank < binomial(free.count_ones(), pieces.count_ones()) and found == pieces
}

// The pieces that change fastest as the numbers go up, and the squares that they range over. Until
// they reach their last subset, the next number differs only in them. With no pieces, it's a run of
// one number.
pub data Run { slot: Size = 0, pieces: u64 = 0, free: u64 = 0 }

// Returns the subset of `free` that has the next rank after `pieces`, or none if that's the last.
pub inline fn next_subset(pieces: u64, free: u64) -> u64? {
  // The carry clears the lowest row of neighboring pieces, and lands on the free square above it.
  var next = ((pieces | ~free) +% lowest_bit(pieces)) & free
  if next <= pieces { return none }

  // The rest of that row starts again from the bottom.
  for _ in next.count_ones()..pieces.count_ones() { next |= lowest_bit(free & ~next) }
  next
}

// Visits the places of a mask's set bits, lowest first.
pub inline fn each_bit(mask: u64, visit: fn(Int)) {
  var left = mask
  while left != 0 {
    visit(left.trailing_zeros())
    left &= left - 1
  }
}

// Whether a set's squares lie side by side.
pub fn is_unbroken(squares: u64) -> Bool { ((squares +% lowest_bit(squares)) & squares) == 0 }

inline fn lowest_bit(mask: u64) -> u64 { mask & (0 -% mask) }

// Ranks share a bucket if their six leading bits agree, so they differ by less than 1 part in 32.
// For k >= 2, C(n + 1, k) exceeds C(n, k) by more than that, so a guess is at most one too low.
inline fn bucket_of(rank: Int) -> Int {
  claim if 0 <= result < bucket_count { is_in_bucket(rank, result) }

  dropped = (u64(rank) >> 6).bit_width()
  dropped * 32 + (rank >> dropped)
}

fn lowest_in_bucket(bucket: Int) -> Int {
  dropped = max(bucket / 32 - 1, 0)
  (bucket - dropped * 32) << dropped
}

// Each byte of the result counts the mask's set bits in that byte and all those below it.
inline fn running_totals(mask: u64) -> u64 {
  pairs = mask -% ((mask >> 1) & 0x5555_5555_5555_5555)
  nibbles = (pairs & 0x3333_3333_3333_3333) + ((pairs >> 2) & 0x3333_3333_3333_3333)
  ((nibbles + (nibbles >> 4)) & 0x0f0f_0f0f_0f0f_0f0f) *% one_per_byte
}

// Returns just the nth set bit of a mask, given its running totals. One subtraction compares n with
// all eight totals, which finds the bit's byte with no branch.
inline fn nth_bit(mask: u64, totals: u64, n: Int) -> u64 {
  spec exists = totals == running_totals(mask) and 0 <= n < mask.count_ones()
  claim if exists { is_nth_bit(result, mask, n) }

  shift = bytes_passed(totals, n) * 8
  below = u8.wrap((totals <<% 8) >> shift)
  bit = bit_of_byte(u8.wrap(mask >> shift), n - below)
  proof if exists {
    totals_rise(mask)
    finds_the_byte(totals, n)
    totals_count_bytes(mask, bytes_passed(totals, n))
    bit_in_a_byte(mask, bytes_passed(totals, n), bit, n)
  }

  u64(1) << (shift + bit)
}

// Counts the running totals that are at most n.
inline fn bytes_passed(totals: u64, n: Int) -> Int { passed_flags(totals, n).count_ones() }

inline fn passed_flags(totals: u64, n: Int) -> u64 {
  (((u64(n) *% one_per_byte) | top_of_each_byte) -% totals) & top_of_each_byte
}

inline fn bit_of_byte(byte: u8, n: Int) -> Int {
  claim if n < byte.count_ones() { is_nth_of_byte(result, byte, n) }

  bits_of_bytes[byte][n]
}

fn pascals_triangle() -> Binomials {
  var rows = [[0; 65]; 65]
  rows[0] = [1; 65]
  for k in 1..65 {
    // The rows so far are exact, and Pascal's rule makes the next from the last.
    invariant every j in 0..k {
      every n in 0..65 { rows[j][n] == choose(n, j) }
    }

    var row = [0; 65]
    for n in 1..65 { row[n] = row[n - 1] + rows[k - 1][n - 1] }

    rows[k] = row
  }

  Binomials { rows }
}

fn guess_table() -> Guesses {
  var rows = [[u8(0); bucket_count]; 65]
  for k in 2..65 {
    invariant every j in 2..k {
      every b in 0..bucket_count { is_guess(Int(rows[j][b]), j, b) }
    }

    rows[k] = guess_row(k)
  }

  Guesses { rows }
}

fn guess_row(k: Int) -> [u8; bucket_count] {
  require 2 <= k <= 64

  claim every b in 0..bucket_count { is_guess(Int(result[b]), k, b) }

  var row = [u8(0); bucket_count], place = 0
  for bucket in 0..bucket_count {
    while place < 63 and binomial(place + 1, k) <= lowest_in_bucket(bucket) {
      invariant 0 <= place <= 63 and choose(place, k) <= lowest_in_bucket(bucket)

      place += 1
    }

    proof buckets_rise(bucket)
    row[bucket] = u8(place)
  }

  row
}

fn bits_of_bytes_table() -> [[u8; 8]; 256] {
  var rows = [[u8(0); 8]; 256]
  for byte in 0..256 {
    var left = u64(byte)
    for n in 0..u64(byte).count_ones() {
      rows[byte][n] = u8(left.trailing_zeros())
      left &= left - 1
    }
  }

  rows
}
