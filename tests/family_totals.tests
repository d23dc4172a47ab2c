// The totals of games with symmetries, and the reasons for refusing one.
import numbering { Description, Group, Symmetry, count }
import random
import ../examples/games { singles }
import ./builders { all_eight, ring_step, stones }
import ./plain_families { family_count }
import ./symmetry_generators { any_game_with_symmetries }

test count {
  games.rook_mate_ending()                  => 62_664
  games.two_pawns_ending()                  => 4_266_096
  games.mirrored(games.rook_ending(), 8)    => 649_872_293_760
  games.two_rooks_ending()                  => 391_366_305_120
  games.morris_with_symmetries()            => 121_266_171_922
  games.mirrored(games.dobutsu(), 3)        => 1_568_058_480
  games.mirrored(games.xiangqi_ending(), 9) => 88_477_704
  stones(2, [Symmetry.quarter_turn(3)])     => 4995
  stones(2, all_eight(3))                   => 2862
  stones(2, [Symmetry.identity(9)])         => 19_683
  stones(1, [ring_step(16)])                => 4116
}

test "a generated game has as many families as Burnside's lemma says" (seed: u64) {
  var rng = random.new(seed)
  game = any_game_with_symmetries(edit rng)
  expect count(game) == family_count(game)
}

test "overflow is judged by the number of families" {
  row = stones(1, [Symmetry.left_right(63, 1)])
  expect count(row) == 4_611_686_020_574_871_552
  expect count(Description { ..row, symmetries: [] }) fails :overflow
  expect count(Description { ..row, players: 2 }) fails :overflow
  expect count(stones(1, all_eight(8))) == 2_305_843_028_004_192_256
  expect count(stones(1, [Symmetry.left_right(8, 8)])) fails :overflow
}

test "a huge number of dead ends isn't an overflow" {
  crowd = singles(41)
  expect count(games.mirrored(Description { board_size: 40, groups: crowd }, 2)) == 0

  // With a roomier group beside them, only counting shows that they don't fit.
  fenced = crowd.map(group => Group { ..group, squares: :between(0, 39) })
  expect count(games.mirrored(Description { board_size: 42, groups: fenced + [crowd[0]] }, 2)) == 0
}

test "Go overflows, though it has too many stages to count" {
  set_time_limit(120s)
  expect count(stones(2, all_eight(19))) fails :overflow
}

test "a description that needs too much effort is refused" {
  expect count(games.morris_with_symmetries(), max_effort: 1000) fails :too_intricate

  hoard = Group { pieces: :up_to(1 << 56), reserve: :up_to(1 << 56) }
  expect count(games.pawnless([hoard])) fails :too_intricate
}
