import ../examples/games

// A slip in choosing a method gives the right answers slowly, which no other test would notice.
test "real games get the fast methods" {
  (game, is_sparse) = each(
    (games.rook_ending(), true),
    (games.checkers(8), false),
    (games.morris(), false),
    (games.dobutsu(), true),
    (games.xiangqi_ending(), true),
  )

  numbers = Numbering(game)
  expect numbers.encoder is not none
  expect if is_sparse { numbers.decoder is :sparse(_) } else { numbers.decoder is :layered(_) }
}

test "loading clears a reserve that was too large to be inline" {
  numbers = Numbering(each(games.morris(), games.dobutsu()))
  var position = numbers.empty_position()
  position.set_reserve(1, 1000)
  numbers.load(12_345, edit position)
  expect numbers.position_at(12_345) == position
}
