// Numbers the ways to put identical pieces on the free squares of one 64-bit word.
//
// This is the combinatorial number system. If the pieces stand on the free squares p1 < p2 < …,
// counting only free squares and starting from 0, their rank is C(p1, 1) + C(p2, 2) + …. So the
// subsets of one size are ranked in the order of their masks.

const one_per_byte: u64 = 0x0101_0101_0101_0101
const top_of_each_byte: u64 = 0x8080_8080_8080_8080

// binomials[k][n] is C(n, k). The largest, C(64, 32), is below 2^61.
const binomials: [[Int; 65]; 65] = pascals_triangle()

// guesses[k][b] is the place of the highest of k pieces, for the lowest rank in bucket b.
const guesses: [[u8; bucket_count]; 65] = guess_table()
const bucket_count = 1824  // This covers every rank below 2^61.

// bits_of_bytes[byte][n] is the position of the byte's nth set bit.
const bits_of_bytes: [[u8; 8]; 256] = bits_of_bytes_table()

// The number of ways to put identical pieces on some of a word's squares.
pub inline fn binomial(squares: Int, pieces: Int) -> Int { binomials[pieces][squares] }

// Returns the rank of `pieces` among the subsets of `free` that have as many bits.
pub inline fn rank_of(pieces: u64, free: u64) -> Int {
  // Whether a step has one piece or none is hard to predict, so the first takes no branch.
  var rank = place_of_lowest(pieces, free) * Int(pieces != 0)
  var left = pieces & (pieces -% 1), seen = 1
  while left != 0 {
    seen += 1
    rank += binomial(place_of_lowest(left, free), seen)
    left &= left - 1
  }

  rank
}

// Extracts the lowest piece's bit from the mask, by counting the free squares below it.
inline fn place_of_lowest(pieces: u64, free: u64) -> Int {
  (free & ~pieces & (pieces -% 1)).count_ones()
}

// Returns the subset of `free` that has `size` bits and this rank. The rank has to be below
// `binomial(free.count_ones(), size)`.
pub inline fn with_rank(rank: Int, size: Int, free: u64) -> u64 {
  if size == 0 { return 0 }

  totals = running_totals(free)
  var pieces: u64 = 0, left = rank
  for k in reverse 2..size + 1 {
    guess = Int(guesses[k][bucket_of(left)])
    place = guess + Int(binomial(guess + 1, k) <= left)
    left -= binomial(place, k)
    pieces |= nth_bit(free, totals, place)
  }

  pieces | nth_bit(free, totals, left)
}

// The pieces that change fastest as the numbers go up, and the squares that they range over. Until
// they reach their last subset, the next number differs only in them. With no pieces, it's a run of
// one number.
pub data Run { slot: Size = 0, pieces: u64 = 0, free: u64 = 0 }

// Returns the subset of `free` that has the next rank after `pieces`, or none if that's the last.
pub inline fn next_subset(pieces: u64, free: u64) -> u64? {
  // The carry clears the lowest row of neighboring pieces, and lands on the free square above it.
  var next = ((pieces | ~free) +% lowest_bit(pieces)) & free
  if next <= pieces { return none }

  // The rest of that row starts again from the bottom.
  for _ in next.count_ones()..pieces.count_ones() { next |= lowest_bit(free & ~next) }
  next
}

// Whether a set's squares lie side by side.
pub fn is_unbroken(squares: u64) -> Bool { ((squares +% lowest_bit(squares)) & squares) == 0 }

inline fn lowest_bit(mask: u64) -> u64 { mask & (0 -% mask) }

// Ranks share a bucket if their six leading bits agree, so they differ by less than 1 part in 32.
// For k >= 2, C(n + 1, k) exceeds C(n, k) by more than that, so a guess is at most one too low.
inline fn bucket_of(rank: Int) -> Int {
  dropped = (u64(rank) >> 6).bit_width()
  dropped * 32 + (rank >> dropped)
}

fn lowest_in_bucket(bucket: Int) -> Int {
  dropped = max(bucket / 32 - 1, 0)
  (bucket - dropped * 32) << dropped
}

// Each byte of the result counts the mask's set bits in that byte and all those below it.
inline fn running_totals(mask: u64) -> u64 {
  pairs = mask -% ((mask >> 1) & 0x5555_5555_5555_5555)
  nibbles = (pairs & 0x3333_3333_3333_3333) + ((pairs >> 2) & 0x3333_3333_3333_3333)
  ((nibbles + (nibbles >> 4)) & 0x0f0f_0f0f_0f0f_0f0f) *% one_per_byte
}

// Returns just the nth set bit of a mask, given its running totals. One subtraction compares n with
// all eight totals, which finds the bit's byte with no branch.
inline fn nth_bit(mask: u64, totals: u64, n: Int) -> u64 {
  passed = (((u64(n) *% one_per_byte) | top_of_each_byte) -% totals) & top_of_each_byte
  shift = passed.count_ones() * 8
  below = u8.wrap((totals <<% 8) >> shift)
  u64(1) << (shift + bits_of_bytes[u8.wrap(mask >> shift)][n - below])
}

fn pascals_triangle() -> [[Int; 65]; 65] {
  var rows = [[0; 65]; 65]
  rows[0] = [1; 65]
  for k in 1..=64 {
    for n in 1..=64 { rows[k][n] = rows[k][n - 1] + rows[k - 1][n - 1] }
  }

  rows
}

fn guess_table() -> [[u8; bucket_count]; 65] {
  var rows = [[u8(0); bucket_count]; 65]
  for k in 2..=64 {
    var place = 0
    for bucket in 0..bucket_count {
      while place < 63 and binomial(place + 1, k) <= lowest_in_bucket(bucket) { place += 1 }
      rows[k][bucket] = u8(place)
    }
  }

  rows
}

fn bits_of_bytes_table() -> [[u8; 8]; 256] {
  var rows = [[u8(0); 8]; 256]
  for byte in 0..256 {
    var left = u64(byte)
    for n in 0..u64(byte).count_ones() {
      rows[byte][n] = u8(left.trailing_zeros())
      left &= left - 1
    }
  }

  rows
}
