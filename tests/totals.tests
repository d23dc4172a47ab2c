// Totals that are known from a formula or from the literature, and the edges of overflow.
import numbering { Description, Group, Pool, count }
import ../examples/games { pawns, singles }
import ./builders { pool_of_all }

test "nested sets multiply" {
  game = Description { board_size: 64, groups: singles(2) + [pawns(2)] }
  expect count(game) == 48 * 47 / 2 * 62 * 61 * 2
}

test "overlapping sets leave out just the collisions" {
  low = Group { pieces: :exactly(1), squares: :between(0, 69) }
  high = Group { pieces: :exactly(1), squares: :between(60, 89) }
  expect count(Description { board_size: 90, groups: [low, high], players: 1 }) == 70 * 30 - 10
}

test "48 seeds lie in 12 pits in C(59, 11) ways" {
  pit = Group { pieces: :up_to(48), reserve: :up_to(48) }
  seeds = pool_of_all(12, :exactly(48))
  game = Description { board_size: 0, groups: List.filled(12, pit), pools: [seeds], players: 1 }
  expect count(game) == 279_871_768_995
}

test "an overflow is refused, even if only the turn causes it" {
  // The total is a power of two, since each square is either occupied or not.
  stones = Description { board_size: 62, groups: [Group { pieces: :up_to(64) }], players: 1 }
  expect count(stones) == 1 << 62
  expect count(Description { ..stones, players: 2 }) fails :overflow
  expect count(Description { ..stones, board_size: each(63, 64) }) fails :overflow
}

test "the largest Int is a total that fits" {
  stones = Group { pieces: :between(1, 63) }
  expect count(Description { board_size: 63, groups: [stones], players: 1 }) == Int.max_value()
}

test "a huge number of dead ends isn't an overflow" {
  expect count(Description { board_size: 64, groups: singles(65) }) == 0

  // With a roomier group beside them, only counting shows that they don't fit.
  crowd = List.filled(65, Group { pieces: :exactly(1), squares: :between(0, 63) })
  expect count(Description { board_size: 66, groups: crowd + singles(1) }) == 0
}

test "Go overflows, though it has too many states to count" {
  stones = Group { pieces: :up_to(361) }
  expect count(Description { board_size: 361, groups: [stones, stones] }) fails :overflow
}

test "a description that needs too much effort is refused" {
  game = Description { board_size: 64, groups: List.filled(2, Group { pieces: :up_to(4) }) }
  expect count(game, max_effort: 29) fails :too_intricate
  expect count(game, max_effort: 30) succeeds
  expect count(Description { ..game, board_size: 1 << 56 }) fails :too_intricate

  hoard = Group { pieces: :up_to(1 << 56), reserve: :up_to(1 << 56) }
  expect count(Description { ..game, groups: [hoard] }) fails :too_intricate
}
