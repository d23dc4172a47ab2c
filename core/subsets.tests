test binomial {
  0, 0   => 1
  5, 2   => 10
  2, 5   => 0
  52, 5  => 2_598_960
  64, 32 => 1_832_624_140_942_590_534
  64, 64 => 1
}

// The plain version of with_rank, which decides each square in turn from the top.
fn plain_subset(rank: Int, size: Int, free: u64) -> u64 {
  var pieces: u64 = 0, left = rank, unplaced = size, squares_below = free.count_ones()
  for square in reverse 0..64 {
    if ((free >> square) & 1) == 0 { continue }
    squares_below -= 1
    if unplaced > 0 and left >= binomial(squares_below, unplaced) {
      left -= binomial(squares_below, unplaced)
      unplaced -= 1
      pieces |= u64(1) << square
    }
  }

  pieces
}

test "subsets of each size are ranked in the order of their masks" {
  free: u64 = 0x8100_0460_0001_8093
  var seen = [0; 65], pieces: u64 = 0
  loop {
    size = pieces.count_ones()
    expect rank_of(pieces, free) == seen[size]
    expect with_rank(seen[size], size, free) == pieces
    seen[size] += 1
    if pieces == free { break }
    pieces = (pieces -% free) & free
  }

  for size in 0..=64 { expect seen[size] == binomial(free.count_ones(), size) }
}

test "any subset comes back from its rank" (free: u64, picks: u64, is_inverted: Bool) {
  squares = if is_inverted { ~free } else { free }
  pieces = squares & (picks *% 0x9e37_79b9_7f4a_7c15)
  rank = rank_of(pieces, squares)
  expect with_rank(rank, pieces.count_ones(), squares) == pieces
  expect plain_subset(rank, pieces.count_ones(), squares) == pieces
}

test "the guess is mended on both sides of every binomial" {
  all = u64.max_value()
  for size in 1..=64 {
    for place in size..=64 {
      edge = binomial(place, size)
      expect with_rank(edge - 1, size, all) == plain_subset(edge - 1, size, all)
      if place < 64 {
        expect with_rank(edge, size, all) == plain_subset(edge, size, all)
      }
    }
  }
}

test "next_subset goes through the ranks in order, and then stops" {
  free: u64 = each(0x8100_0460_0001_8093, 0xff, 0)
  for size in 0..=free.count_ones() {
    ranks = binomial(free.count_ones(), size)
    for rank in 1..ranks {
      expect next_subset(with_rank(rank - 1, size, free), free) == with_rank(rank, size, free)
    }

    expect next_subset(with_rank(ranks - 1, size, free), free) is none
  }
}

test is_unbroken {
  0                     => true
  0b0111_0000           => true
  0b0101_0000           => false
  0xffff_ffff_ffff_ffff => true
  0x8000_0000_0000_0001 => false
}
