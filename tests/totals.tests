// Totals that are known from a formula or from the literature.
import numbering { Description, Group, Numbering, Symmetry, count }
import random
import ../examples/games { pawns, singles }
import ./builders { all_eight, pool_of_all, ring_step, stones }
import ./plain_families { family_count }
import ./symmetry_generators { any_game_with_symmetries }

test "nested sets multiply" {
  game = Description { board_size: 64, groups: singles(2) + [pawns(2)] }
  expect count(game) == 48 * 47 / 2 * 62 * 61 * 2
}

test "overlapping sets leave out just the collisions" {
  low = Group { pieces: :exactly(1), squares: :between(0, 69) }
  high = Group { pieces: :exactly(1), squares: :between(60, 89) }
  expect count(Description { board_size: 90, groups: [low, high], players: 1 }) == 70 * 30 - 10
}

test "48 seeds lie in 12 pits in C(59, 11) ways" {
  pit = Group { pieces: :up_to(48), reserve: :up_to(48) }
  seeds = pool_of_all(12, :exactly(48))
  game = Description { board_size: 0, groups: List.filled(12, pit), pools: [seeds], players: 1 }
  expect count(game) == 279_871_768_995
}

// These are the counts that the Chinook project published.
test "checkers has the known number of positions" {
  (pieces, positions) = each(
    (1, 120),
    (2, 6972),
    (3, 261_224),
    (4, 7_092_774),
    (8, 406_309_208_481),
    (10, 34_778_882_769_216),
  )

  expect Numbering(games.checkers(pieces)).per_turn == positions
}

// This is Tanaka's count of the arrangements, from the paper that solved the game.
expect Numbering(games.dobutsu()).per_turn == 1_567_925_964

// With symmetries, a total counts families.
test count {
  games.rook_mate_ending()                  => 62_664
  games.two_pawns_ending()                  => 4_266_096
  games.mirrored(games.rook_ending(), 8)    => 649_872_293_760
  games.two_rooks_ending()                  => 391_366_305_120
  games.morris_with_symmetries()            => 121_266_171_922
  games.mirrored(games.dobutsu(), 3)        => 1_568_058_480
  games.mirrored(games.xiangqi_ending(), 9) => 88_477_704
  stones(2, [Symmetry.quarter_turn(3)])     => 4995
  stones(2, all_eight(3))                   => 2862
  stones(2, [Symmetry.identity(9)])         => 19_683
  stones(1, [ring_step(16)])                => 4116
}

test "a generated game has as many families as Burnside's lemma says" (seed: u64) {
  var rng = random.new(seed)
  game = any_game_with_symmetries(edit rng)
  expect count(game) == family_count(game)
}
