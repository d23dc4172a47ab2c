fn squares_of(places: u64) -> u64 {
  var squares: u64 = 0
  for piece, square in squares_at(places)[..max_pieces] { squares |= u64(square) << (piece * 8) }
  squares
}

// A plain version of squares_at, which takes each piece's square out of a list of the empty ones.
test "places become the squares that they count up to" (seeds: [u8; 8]) {
  var empty = List.filled_by(128, square => square), places: u64 = 0, squares: u64 = 0
  for piece, seed in seeds {
    place = Int(seed) % empty.size
    places |= u64(place) << (piece * 8)
    squares |= u64(empty.remove(place)) << (piece * 8)
  }

  expect squares_of(places) == squares
}

expect squares_of(0x7879_7a7b_7c7d_7e7f) == 0x7879_7a7b_7c7d_7e7f
expect squares_of(0x7878_7878_7878_7878) == 0x7f7e_7d7c_7b7a_7978
