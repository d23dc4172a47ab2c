import ./subsets { rank_of, with_rank }

fn expect_agreement(rank: Int, size: Int, free: u32) {
  pieces = with_rank(rank, size, free)
  expect short_rank_of(u32(pieces), free) == rank
  for byte_count in max(free.bit_width().ceil_div(8), 3)..=4 {
    expect spread(packed_with_rank(rank, size, byte_count), free, byte_count) == pieces
  }
}

test "the tables agree with the version that goes piece by piece" (squares: u32, picks: u32) {
  free = each(squares, ~squares, ~squares >> 8)
  pieces = free & (picks *% 0x9e37_79b9)
  expect_agreement(rank_of(pieces, free), pieces.count_ones(), free)
}

test "they agree on both sides of each change in a high byte" {
  for size in 0..=short_size {
    last = binomial(short_size, size) - 1
    for bound in smaller[2][size].list() + smaller[3][size].list() {
      expect_agreement(min(bound, last), size, u32.max_value())
      expect_agreement(max(Int(bound) - 1, 0), size, u32.max_value())
    }
  }
}

test "the list of small subsets has each in its place" {
  var at = 0
  for size in 0..=max_listed {
    expect few_starts[size] == at
    for rank in 0..binomial(short_size, size) {
      expect few_subsets[at] == with_rank(rank, size, u32.max_value())
      at += 1
    }
  }

  expect at == few_subsets.size
}
