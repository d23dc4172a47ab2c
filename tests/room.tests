// Descriptions whose pieces outnumber their squares, or only just fit.
import numbering { Count, Description, Group, Numbering, Pool, Position, Squares, Symmetry, count }
import random
import tasks
import ./builders { all_eight, pool_of_all, strip }
import ./by_hand { by_hand }
import ./judge { gets_no_answer }
import ./rules { bounds_of, is_allowed, squares_of }

fn on_board(pieces: Count) -> Group { Group { pieces } }

fn expect_no_positions(game: Description) {
  expect count(game) == 0

  numbers = Numbering(game)
  expect numbers.total == 0 and numbers.per_turn == 0 and numbers.position_at(0) is none
  expect gets_no_answer(numbers, numbers.empty_position())
}

test "eighty pieces have no position on the strip" {
  var game = strip(List.filled(2, on_board(each(:exactly(40), :between(40, 50)))))
  game.symmetries = each([], [Symmetry.top_bottom(19, 19)])
  expect_no_positions(game)
  expect_no_positions(by_hand(game))
}

test "one piece too many for a whole board leaves no position" {
  expect_no_positions(Description {
    board_size: 361,
    groups: [on_board(:exactly(181)), on_board(:exactly(180))],
    symmetries: each([], all_eight(19)),
    blocked: :only([180]),
  })

  expect_no_positions(Description {
    board_size: 225,
    groups: List.filled(2, on_board(:exactly(113))),
  })
}

test "reserves that are too small, or a pool that's too large, leave no position" {
  expect_no_positions(strip(List.filled(2, Group { pieces: :exactly(41), reserve: :up_to(2) })))

  pool = Pool { groups: [0, 1], pieces: :exactly(80) }
  expect_no_positions(strip(List.filled(2, on_board(:up_to(80))), [pool]))
}

test "pieces that just fit on the strip are counted" {
  full = strip([on_board(:exactly(70)), on_board(:exactly(6))])
  expect count(full) == 437_237_880
  expect count(Description { ..full, symmetries: [Symmetry.top_bottom(19, 19)] }) == 218_629_896

  one_held = Group { pieces: :exactly(7), reserve: :up_to(1) }
  expect count(strip([on_board(:exactly(70)), one_held])) == 437_237_880

  most_held = Group { pieces: :exactly(40), reserve: :between(39, 40) }
  expect count(strip([most_held, most_held])) == 11_706

  pool = Pool { groups: [0, 1], pieces: :exactly(76) }
  expect count(strip([on_board(:up_to(80)), on_board(:up_to(2))], [pool])) == 5854
  expect count(strip(List.filled(2, on_board(:exactly(38))))) fails :overflow
}

// A set that's made of whole orbits, which are runs of that many squares.
fn some_orbits(edit rng: random.Rng, board_size: Size, orbit: Size) -> Squares {
  orbits = board_size / orbit
  first = rng.below(orbits)
  is_used = List.filled_by(orbits, _ => rng.below(2) == 0)
  board = List<Size>.filled_by(board_size, square => square)
  match rng.below(4) {
    0 => :all
    1 => :only(board.filter(square => is_used[square / orbit]))
    else => :between(first * orbit, (first + 1 + rng.below(orbits - first)) * orbit - 1)
  }
}

// A count that admits n, and most often has it as its least.
fn some_count_from(edit rng: random.Rng, n: Size) -> Count {
  match rng.below(5) {
    0 => :up_to(n)
    1 => :between(n, n + rng.below(9))
    else => :exactly(n)
  }
}

fn some_members(edit rng: random.Rng, game: Description) -> List<Size> {
  List<Size>.filled_by(rng.below(5), _ => rng.below(game.groups.size))
}

// Each group takes half of the squares that are left to it, and the last takes them all. The counts
// are then written to suit, so the game allows a position, and often has no square to spare.
fn crowded_game(edit rng: random.Rng) -> Description {
  orbit: Size = [1, 1, 2, 3, 13][rng.below(5)]
  board_size: Size = [13, 64, 66, 361, 640][rng.below(5)] / orbit * orbit
  turn = List<Size>.filled_by(board_size, square => square - square % orbit + (square + 1) % orbit)
  var game = Description { board_size, groups: [], symmetries: [Symmetry { squares: turn }] }
  if rng.below(2) == 0 { game.blocked = some_orbits(edit rng, board_size, orbit) }
  for _ in 0..1 + rng.below(5) {
    squares = some_orbits(edit rng, board_size, orbit)
    game.groups.push(Group { pieces: :exactly(0), squares })
  }

  var position = Position(game), taken = Set<Int>(), totals = List<Int>()
  for index in 0..game.groups.size {
    for square in squares_of(game, index).filter(square => not taken.has(square)) {
      if index + 1 < game.groups.size and rng.below(2) == 0 { continue }
      position.place(index, square)
      taken.add(square)
    }

    held = rng.below(2) * rng.below(9)
    position.set_reserve(index, held)
    totals.push(position.squares(index).size + held)
    game.groups[index].pieces = some_count_from(edit rng, totals[index])
    game.groups[index].reserve = :between(rng.below(held + 1), held + rng.below(4) / 3 * 9)
  }

  for _ in 0..rng.below(3) {
    groups = some_members(edit rng, game)
    total = Set.of(groups).keys().sum(group => totals[group])
    game.pools.push(Pool { groups, pieces: some_count_from(edit rng, total) })
  }

  expect is_allowed(game, position)
  game
}

fn room_for(game: Description, groups: [Size]) -> Int {
  Set.of(groups.flat_map(group => squares_of(game, group))).size
}

fn largest_reserve(group: Group) -> Int { bounds_of(group.reserve).1 }

fn need_of(group: Group) -> Int { bounds_of(group.pieces).0 - largest_reserve(group) }

// The least effort for which README.md promises a total of 0.
fn least_effort(game: Description) -> Size { game.groups.size * game.board_size.ceil_div(64) }

test "a game that allows a position never has a total of 0" (seed: u64) {
  var rng = random.new(seed)
  game = crowded_game(edit rng)
  total = count(game, each(least_effort(game), 2000)) catch :too_intricate | :overflow { return }
  expect total > 0
}

test "groups that need one square more than they have give 0, with no counting" (seed: u64) {
  var rng = random.new(seed), game = crowded_game(edit rng)
  grown = rng.below(game.groups.size)
  others = List<Size>
    .filled_by(game.groups.size, group => group)
    .filter(group => group != grown and need_of(game.groups[group]) > 0)

  spare = room_for(game, others + [grown]) - others.sum(group => need_of(game.groups[group]))
  least = spare + 1 + largest_reserve(game.groups[grown])
  game.groups[grown].pieces = :between(least, least + rng.below(9))
  expect count(game, least_effort(game)) == 0
  expect Numbering(by_hand(game), least_effort(game)).total == 0
}

test "so does a pool that needs one more than its groups have" (seed: u64) {
  var rng = random.new(seed), game = crowded_game(edit rng)
  groups = some_members(edit rng, game)
  held = Set.of(groups).keys().sum(group => largest_reserve(game.groups[group]))
  least = room_for(game, groups) + 1 + held
  pool = Pool { groups, pieces: :between(least, least + rng.below(9)) }
  game.pools.insert(rng.below(game.pools.size + 1), pool)
  expect count(game, least_effort(game)) == 0
  expect Numbering(by_hand(game), least_effort(game)).total == 0
}

test "pieces that don't fit give 0 if the effort covers each group's words, and not with less" {
  crowd = List.filled(3, Group { pieces: :exactly(1 << 56) })
  (board_size, effort) = each((64, 3), (65, 6), (64_000, 3000))
  game = Description { board_size, groups: crowd }
  expect count(game, effort) == 0
  expect count(game, effort - 1) fails :too_intricate
}

test "needs and reserves may add up to more than an Int" {
  crowd = Description {
    board_size: 64,
    groups: List.filled(200, Group { pieces: :exactly(1 << 56) }),
  }

  expect count(crowd) == 0

  hoard = Group { pieces: :exactly(0), reserve: :up_to(1 << 56) }
  expect count(Description {
    ..crowd,
    groups: List.filled(200, hoard),
    pools: [pool_of_all(200, :up_to(200))],
  }) == 2
}

test "many pools don't each go through a wide board" {
  halves = [Squares.between(0, 3_199_999), Squares.between(3_200_000, 6_399_999)]
  full = Pool { groups: [0, 1], pieces: :exactly(6_400_000) }
  game = Description {
    board_size: 6_400_000,
    groups: halves.map(squares => Group { pieces: :up_to(6_400_000), squares }),
    pools: List.filled(50_000, full) + [Pool { ..full, pieces: :exactly(6_400_001) }],
  }

  expect tasks.isolated(tasks.Limits { cpu: :total(5s) }, () => count(game)) == 0
}
