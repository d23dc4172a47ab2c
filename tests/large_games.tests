// Games that are too large to try in full, which are checked on a sample of their positions.
import numbering { Count, Description, Group, Pool, Range, Squares, count }
import random
import ../examples/games { singles }
import ./generators { some_count, some_squares }
import ./judge { Judge }
import ./neighbors { neighbor }
import ./plain { PlainNumbering }
import ./rules { is_allowed }
import ./samples { samples }

// Each number gives an allowed position that has that number, here and in the plain version.
// Changing it gives a position that comes back from its own number if it's allowed, and has none if
// it isn't.
fn expect_round_trips(game: Description, edit rng: random.Rng) {
  judge = Judge(game)
  numbers = judge.numbers
  var plain = PlainNumbering(game)
  expect numbers.total == plain.per_turn() * game.players
  if numbers.total == 0 { return }

  var position = numbers.empty_position()
  ends: List<Int> = [0, numbers.per_turn - 1, numbers.total - 1]
  for number in ends + List.filled_by(100, _ => rng.below(numbers.total)) {
    numbers.load(number, edit position)
    expect is_allowed(game, position)
    expect numbers.number_of(position) == number
    expect plain.number_of(position) == number
    expect position.turn == number / numbers.per_turn

    // About one neighbor in seven only moves a piece. The next `load` reuses the last of them.
    loaded = copy position
    for _ in 0..8 {
      position = neighbor(loaded, edit rng)
      expect judge.is_judged_rightly(position)
      position = neighbor(position, edit rng)
      expect judge.is_judged_rightly(position)
    }
  }

  start = rng.below(numbers.total)
  numbers.each(Range { start, end: start + min(numbers.total - start, 100) }, (number, walked) => {
    expect numbers.position_at(number) == walked
  })
}

test "real games round-trip" {
  var rng = random.new(1)
  game = each(
    games.rook_ending(),
    games.checkers(10),
    games.morris(),
    games.dobutsu(),
    games.xiangqi_ending(),
  )
  expect_round_trips(game, edit rng)
}

// test/every_position.stet relies on this for their totals.
test "the games that are tried in full agree with the plain version" {
  var rng = random.new(5)
  for sample in samples() { expect_round_trips(sample.game, edit rng) }
}

test "totals at the edge of overflow round-trip" {
  var rng = random.new(2)
  game = each(
    Description { board_size: 63, groups: [Group { pieces: :between(1, 63) }], players: 1 },
    Description { board_size: 64, groups: [Group { pieces: :exactly(32) }], players: 5 },
    Description { board_size: 20, groups: singles(20), players: 3 },
    Description { board_size: 39, groups: List.filled(2, Group { pieces: :up_to(39) }) },
    Description { board_size: 361, groups: singles(7), players: 12 },
  )

  expect count(game) > 1 << 62
  expect_round_trips(game, edit rng)
}

test "games that use every inline slot round-trip" {
  var rng = random.new(3)
  single = Group { pieces: :exactly(1) }
  last = each(single, Group { pieces: :up_to(1) })
  game = each(
    Description { board_size: each(70, 128), groups: List.filled(7, single) + [last] },
    Description { board_size: 6, groups: List.filled(15, Group { pieces: :up_to(1) }) + [last] },
  )

  expect_round_trips(game, edit rng)
}

test "games at the limits of the fast methods round-trip" {
  var rng = random.new(4)
  single = Group { pieces: :exactly(1) }
  game = each(
    Description {
      board_size: 64,
      groups: List.filled(4, single)
        + [Group { pieces: :exactly(each(3, 4, 5)), squares: :between(8, 55) }],
    },
    Description { board_size: 13, groups: List.filled(each(12, 13), single) },
    Description { board_size: 32, groups: List.filled(2, Group { pieces: :up_to(16) }) },
    Description {
      board_size: 4,
      groups: List.filled(2, Group { pieces: :up_to(17), reserve: :up_to(each(15, 16)) }),
    },
  )

  expect_round_trips(game, edit rng)
}

test "generated games round-trip" (seed: u64) {
  var rng = random.new(seed)
  var game = Description { board_size: 1 + rng.below(140), groups: [] }
  for _ in 0..4 {
    squares = List<Size>.filled_by(rng.below(50), _ => rng.below(game.board_size))
    game.groups.push(Group {
      pieces: some_count(edit rng, 3),
      squares: :only(squares),
      reserve: :up_to(rng.below(3)),
    })
  }

  game.pools.push(Pool { groups: [rng.below(4), rng.below(4)], pieces: some_count(edit rng, 4) })
  expect_round_trips(game, edit rng)
}

// As in real games, it's most often the whole board.
fn some_usual_squares(edit rng: random.Rng, board_size: Size) -> Squares {
  first = rng.below(board_size)
  match rng.below(4) {
    0 => :between(first, first + rng.below(board_size - first))
    1 => :only(List<Size>.filled_by(1 + rng.below(12), _ => rng.below(board_size)))
    else => :all
  }
}

fn some_group(edit rng: random.Rng, board_size: Size, limit: Size, is_fixed: Bool) -> Group {
  squares = some_usual_squares(edit rng, board_size)
  if is_fixed {
    return Group { pieces: :exactly(1 + rng.below(limit)), squares }
  }

  reserve: Count = if rng.below(2) == 0 { :exactly(0) } else { some_count(edit rng, limit) }
  Group { pieces: some_count(edit rng, limit), squares, reserve }
}

// The package picks its methods by the board's size, the number of pieces and the shape of the
// sets.
test "generated games of every build round-trip" (seed: u64) {
  var rng = random.new(seed)
  expect_any_build_round_trips(edit rng, blocks_squares: false)
}

test "so do those that block squares" (seed: u64) {
  var rng = random.new(seed)
  expect_any_build_round_trips(edit rng, blocks_squares: true)
}

fn expect_any_build_round_trips(edit rng: random.Rng, blocks_squares: Bool) {
  board_size: Size = [9, 12, 24, 32, 33, 64, 65, 90, 120, 128, 200][rng.below(11)]
  (groups, limit) = [(8, 1), (4, 2), (2, 4), (3, 6), (2, 18), (18, 1)][rng.below(6)]
  is_fixed = rng.below(3) == 0
  var game = Description { board_size, groups: [], players: 1 + rng.below(3) }
  if blocks_squares { game.blocked = some_squares(edit rng, board_size) }
  for _ in 0..1 + rng.below(groups) {
    game.groups.push(some_group(edit rng, board_size, limit, is_fixed))

    // A game that overflows or is slow to count is tried without its last group.
    _ = count(game, max_effort: 1500) catch _ {
      game.groups.truncate(game.groups.size - 1)
      0
    }
  }

  if game.groups.is_empty() { return }
  if not is_fixed and rng.below(2) == 0 {
    members = List<Size>.filled_by(groups, _ => rng.below(game.groups.size))
    game.pools.push(Pool { groups: members, pieces: some_count(edit rng, 8) })
  }

  expect_round_trips(game, edit rng)
}
