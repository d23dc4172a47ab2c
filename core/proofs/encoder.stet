// Why the encoder's terms add up to the rank that subsets.stet defines.

part of encoder

proof fn terms_follow_pascals_rule(k: Int, n: Int) {
  require 0 <= k < 4, 0 <= n <= 64
  claim Int(terms[k][n])
    == if k == 0 or n == 0 { n } else { Int(terms[k][n - 1]) + Int(terms[k - 1][n]) }

  claim pair_terms[n] == Int(terms[1][n])
}

proof fn terms_are_binomials(k: Int, n: Int) {
  require 0 <= k < 4, 0 <= n <= 64
  decreases k + n
  claim Int(terms[k][n]) == choose(n + k, k + 1)

  terms_follow_pascals_rule(k, n)
  if k > 0 and n > 0 {
    terms_are_binomials(k, n - 1)
    terms_are_binomials(k - 1, n)
  }
}

// Whether `rank` has the terms of the k lowest pieces, and `left` has the other pieces.
spec fn has_ranked(pieces: u64, closed: u64, left: u64, k: Int, rank: Int) -> Bool {
  opaque

  if not is_within(pieces, closed) { return true }
  left == from_square(pieces, left.trailing_zeros())
    and left.count_ones() == max(pieces.count_ones() - k, 0)
    and rank == padded_rank(pieces, closed, left.trailing_zeros(), k)
}

proof fn all_are_ranked(pieces: u64, closed: u64, left: u64, k: Int, rank: Int) {
  require has_ranked(pieces, closed, left, k, rank)
  claim if is_within(pieces, closed) and pieces.count_ones() <= k {
    rank == padded_rank(pieces, closed, 64, k)
  }

  prove if left.count_ones() == 0 { left.trailing_zeros() == 64 } by bits
}

proof fn first_terms(pieces: u64, closed: u64) {
  spec rank = open_below(pieces, closed)
  claim has_ranked(pieces, closed, without_lowest(pieces), 1, rank)
  claim if is_within(pieces, closed) and pieces.count_ones() <= 1 {
    rank == padded_rank(pieces, closed, 64, 1)
  }

  skip_to_lowest(pieces, ~closed | pieces, pieces, 0)
  one_more_term(pieces, closed, pieces, 0, 0)
  choose_one(rank)
}

proof fn skip_to_lowest(pieces: u64, free: u64, left: u64, start: Int) {
  require 0 <= start <= 64, left == from_square(pieces, start)

  spec square = left.trailing_zeros()
  claim left == from_square(pieces, square)
  claim rank_below(pieces, free, square) == rank_below(pieces, free, start)

  prove start <= square and from_square(pieces, square) == left by bits
  gap_adds_nothing(pieces, free, start, square)
}

proof fn one_more_term(pieces: u64, closed: u64, left: u64, k: Int, rank: Int) {
  require 0 <= k < 4, has_ranked(pieces, closed, left, k, rank)

  spec open = open_below(left, closed)
  spec term = choose(open + k, k + 1)
  claim Int(terms[k][open]) == term and pair_terms[open] == Int(terms[1][open])
  claim has_ranked(pieces, closed, without_lowest(left), k + 1, rank + term)
  claim if is_within(pieces, closed) and pieces.count_ones() <= k + 1 {
    rank + term == padded_rank(pieces, closed, 64, k + 1)
  }

  terms_are_binomials(k, open)
  if left == 0 {
    missing_piece(pieces, closed, k, rank)
  } else {
    real_piece(pieces, closed, left, k, rank)
  }

  all_are_ranked(pieces, closed, without_lowest(left), k + 1, rank + term)
}

proof fn missing_piece(pieces: u64, closed: u64, k: Int, rank: Int) {
  require has_ranked(pieces, closed, 0, k, rank)
  claim has_ranked(pieces, closed, 0, k + 1, rank + choose(open_below(0, closed) + k, k + 1))

  prove open_below(0, closed) == (~closed).count_ones() by bits
}

proof fn places_agree(pieces: u64, closed: u64, left: u64) {
  require is_within(pieces, closed), left == from_square(pieces, left.trailing_zeros())

  spec lower = pieces ^ left
  spec free_below = (~closed | pieces) & ~left & (left -% 1)
  claim pieces.count_ones() == lower.count_ones() + left.count_ones()
  claim free_below.count_ones() == open_below(left, closed) + lower.count_ones()

  open = ~closed & (left -% 1)
  prove pieces == (lower | left) and (lower & left) == 0 by bits
  prove free_below == (open | lower) and (open & lower) == 0 by bits
}

proof fn real_piece(pieces: u64, closed: u64, left: u64, k: Int, rank: Int) {
  require left != 0, has_ranked(pieces, closed, left, k, rank)

  spec term = choose(open_below(left, closed) + k, k + 1)
  claim has_ranked(pieces, closed, without_lowest(left), k + 1, rank + term)

  square = left.trailing_zeros()
  prove square < 64 and without_lowest(left).count_ones() == left.count_ones() - 1 by bits
  if is_within(pieces, closed) {
    places_agree(pieces, closed, left)
    counts_agree(pieces, square)
    next_piece(pieces, ~closed | pieces, left, square)
    skip_to_lowest(pieces, ~closed | pieces, without_lowest(left), square + 1)
  }
}
