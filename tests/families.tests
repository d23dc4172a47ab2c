// Converts the positions of games with symmetries.
import numbering { Description, Numbering, Range, Symmetry }
import random
import ../examples/games
import ./builders { all_eight, placed, ring_step, stones }
import ./judge { Judge, gets_no_answer }
import ./neighbors { neighbor }
import ./plain_families { family_count }
import ./same_numbers { expect_same_numbers }
import ./symmetry_generators { any_game_with_symmetries, game_with_symmetries, with_blocked_orbits }

fn expect_right(judge: Judge, range: Range, edit rng: random.Rng) {
  judge.numbers.each(range, (number, walked) => {
    expect judge.is_stored_at(number, walked)
    expect judge.is_judged_rightly(neighbor(walked, edit rng))
  })
}

// Tries short walks from each end of a turn's share, and from anywhere.
fn expect_samples_right(game: Description, edit rng: random.Rng) {
  judge = Judge(game)
  total = judge.numbers.total
  if total == 0 { return }

  ends: List<Int> = [0, judge.numbers.per_turn - 1, total - 1]
  for start in ends + List.filled_by(12, _ => rng.below(total)) {
    expect_right(judge, Range { start, end: start + min(total - start, 4) }, edit rng)
  }
}

test "small games number every family once" (seed: u64) {
  var rng = random.new(seed), game = game_with_symmetries(edit rng, 1 + rng.below(8), 3, 3)
  while family_count(game) > 300 {
    game = game_with_symmetries(edit rng, 1 + rng.below(8), 2, 2)
  }

  judge = Judge(game)
  expect judge.numbers.total == family_count(game)
  expect judge.is_judged_rightly(judge.numbers.empty_position())
  expect_right(judge, judge.numbers.all(), edit rng)
}

test "generated games round-trip" (seed: u64) {
  var rng = random.new(seed)
  expect_samples_right(any_game_with_symmetries(edit rng), edit rng)
}

test "generated games with blocked squares have the right total, and round-trip" (seed: u64) {
  var rng = random.new(seed)
  whole = any_game_with_symmetries(edit rng)
  game = with_blocked_orbits(whole, edit rng)
  expect Numbering(game).total == family_count(game)
  expect_samples_right(game, edit rng)
}

test "real games, and totals at the edge of overflow, round-trip" {
  var rng = random.new(1)
  game = each(
    games.rook_mate_ending(),
    games.two_pawns_ending(),
    games.mirrored(games.rook_ending(), 8),
    games.two_rooks_ending(),
    games.morris_with_symmetries(),
    games.mirrored(games.dobutsu(), 3),
    games.mirrored(games.xiangqi_ending(), 9),
    stones(1, [ring_step(16)]),
    games.xiangqi_ending(),
    stones(1, [Symmetry.left_right(63, 1)]),
    stones(1, all_eight(8)),
  )

  expect_samples_right(game, edit rng)
}

test "a game with no groups has one family for each turn" {
  judge = Judge(games.pawnless([]))
  expect judge.numbers.total == 2
  expect judge.is_stored_at(0, judge.numbers.empty_position())
}

test "the numbers don't depend on how the symmetries are listed" (seed: u64) {
  var rng = random.new(seed)
  game = any_game_with_symmetries(edit rng)

  var symmetries = game.symmetries + [Symmetry.identity(game.board_size)]
  symmetries[0] = symmetries[0].inverse()
  symmetries.push(Symmetry { squares: symmetries[0].squares.map(to => symmetries[1].squares[to]) })
  rng.shuffle(edit symmetries)

  expect_same_numbers(game, Description { ..game, symmetries }, samples: 20)
}

test "symmetries that move nothing leave the numbers as they are with none" {
  game = each(stones(2, [Symmetry.identity(9)]), games.xiangqi_ending())
  symmetries = List.filled(2, Symmetry.identity(game.board_size))
  plain = Description { ..game, symmetries: [] }
  expect_same_numbers(Description { ..game, symmetries }, plain, samples: 19_683)
}

// How many families there are of each size.
fn families_by_size(game: Description) -> List<(Int, Int)> {
  numbers = Numbering(game)
  var families = Map<Int, Int>()
  numbers.each(numbers.all(), (_, stored) => families.increment(numbers.family_size(stored) else 0))
  families.map((size, count) => (size, count)).sorted()
}

test families_by_size {
  games.rook_mate_ending()          => [(4, 336), (8, 62_328)]
  stones(2, all_eight(3))           => [(1, 27), (2, 54), (4, 675), (8, 2106)]
  stones(2, [Symmetry.identity(9)]) => [(1, 19_683)]
}

test "a stored rook's square can be taken back to the real board" {
  numbers = Numbering(games.rook_mate_ending())
  expect numbers.per_turn == 31_332
  expect numbers.family_size(placed(numbers, [0, 18, 63])) == 4

  number = numbers.number_of(placed(numbers, [1, 10, 59])) else panic("it's allowed")
  stored = numbers.position_at(number) else panic("it's in range")
  squares = each([1, 10, 59], [6, 13, 60], [8, 17, 31])
  position = placed(numbers, squares)
  symmetry = numbers.symmetry_to_stored(position) else panic("it's allowed")
  expect numbers.number_of(position) == number
  expect symmetry.inverse().apply_to_square(stored.squares(1)[0]) == squares[1]
}

test "a turn and another mirror store the same positions as two mirrors" {
  turn = Symmetry.quarter_turn(8)
  numbers = Numbering(games.rook_mate_ending())
  relisted = Numbering(Description {
    ..games.rook_mate_ending(),
    symmetries: [turn, Symmetry.top_bottom(8, 8), turn],
  })

  expect relisted.total == numbers.total
  numbers.each(numbers.all(), (number, stored) => { expect relisted.position_at(number) == stored })
}

test "a position that isn't allowed has no number, size or symmetry" {
  numbers = Numbering(games.two_pawns_ending())
  var position = placed(numbers, [4, 60, 12])
  position.place(2, 13)
  expect numbers.family_size(position) == 2

  match each(0..6) {
    0 => position.move(2, 13, 0)
    1 => position.move(0, 4, 13)
    2 => position.remove(2, 13)
    3 => position.set_reserve(2, 1 << 56)
    4 => position.turn = 2
    else => position = placed(Numbering(games.rook_ending()), [4, 60, 12])
  }

  expect gets_no_answer(numbers, position)
}
