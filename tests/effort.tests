// `max_effort` has to limit what any description can cost.
import numbering { Description, Group, Numbering, Squares, Symmetry, count }
import random
import tasks
import ../examples/games { singles }
import ./builders { pool_of_all }
import ./generators { some_squares }

test "a description that needs too much effort is refused" {
  game = Description { board_size: 64, groups: List.filled(2, Group { pieces: :up_to(4) }) }
  expect count(game, max_effort: 29) fails :too_intricate
  expect count(game, max_effort: 30) succeeds
  expect count(Description { ..game, board_size: 1 << 56 }) fails :too_intricate

  hoard = Group { pieces: :up_to(1 << 56), reserve: :up_to(1 << 56) }
  expect count(Description { ..game, groups: [hoard] }) fails :too_intricate
}

test "so is one with symmetries" {
  expect count(games.morris_with_symmetries(), max_effort: 1000) fails :too_intricate

  hoard = Group { pieces: :up_to(1 << 56), reserve: :up_to(1 << 56) }
  expect count(games.pawnless([hoard])) fails :too_intricate
}

test "a board that's too large is refused before its blocked squares fill the memory" {
  blocked: Squares = each(:all, :between(1, 1 << 55), :only([1 << 55]))
  game = Description { board_size: 1 << 56, groups: singles(each(0, 1)), blocked }
  expect count(game) fails :too_intricate
}

// A unit of effort covers one step, with a quota for each of some thirty pools.
fn limits_for(max_effort: Size) -> tasks.Limits {
  tasks.Limits { memory: (2 << 20) + 2048 * max_effort }
}

test "many pools on a wide board are refused before they fill the memory" {
  game = Description {
    board_size: 64_000,
    groups: singles(10),
    pools: List.filled(500, pool_of_all(10, :up_to(10))),
  }

  expect tasks.isolated(limits_for(10_000), () => count(game, 10_000)) fails :too_intricate
}

// The board, the groups, the sets that cut it up and the pools all multiply the work.
fn sprawling_game(edit rng: random.Rng) -> Description {
  board_size: Size = [64, 640, 6400][rng.below(3)]
  most: Size = [0, 1, 40, 1 << 56][rng.below(4)]
  group = Group {
    pieces: :up_to(most),
    squares: :between(0, board_size / 2 - 2),
    reserve: :up_to(most * rng.below(2)),
  }

  var groups = List.filled([1, 10, 100, 1000][rng.below(4)], group)
  board = List<Size>.filled_by(board_size, square => square)
  for bit in 0..rng.below(7) {
    groups.push(Group { ..group, squares: :only(board.filter(square => (square >> bit) % 2 == 0)) })
  }

  pools = List.filled([0, 3, 30, 300][rng.below(4)], pool_of_all(groups.size, :up_to(groups.size)))
  Description { board_size, groups, pools }
}

test "any game is numbered or refused within the memory that its effort allows" (seed: u64) {
  var rng = random.new(seed)
  expect_within_memory(sprawling_game(edit rng), edit rng)
}

test "so is a game that blocks squares" (seed: u64) {
  var rng = random.new(seed), game = sprawling_game(edit rng)
  game.blocked = some_squares(edit rng, game.board_size)
  expect_within_memory(game, edit rng)
}

test "so is a game with symmetries" (seed: u64) {
  var rng = random.new(seed), game = sprawling_game(edit rng)

  // Each flips one of a square's low bits, so the sets are made to depend on the others.
  bits = 1 + rng.below(4)
  board = List<Size>.filled_by(game.board_size, square => square)
  for bit in 0..bits {
    game.symmetries.push(Symmetry { squares: board.map(square => square ^ (1 << bit)) })
  }

  for edit group in game.groups {
    group.squares = match group.squares {
      :only(squares) => {
        members = Set.of(squares)
        :only(board.filter(square => members.has(square >> bits)))
      }
      else => :between(0, game.board_size / 2 - 1)
    }
  }

  expect_within_memory(game, edit rng)
}

fn expect_within_memory(game: Description, edit rng: random.Rng) {
  max_effort: Size = [100, 1000, 10_000][rng.below(3)]
  is_answered = tasks.isolated(limits_for(max_effort), () => {
    numbers = Numbering(game, max_effort) catch e { return e is :too_intricate | :overflow }
    numbers.total > 0
  })

  expect is_answered
}

// Refusing early must never turn away a game that could be counted, whose table may be saved.
test "a game with one choice at each step is counted with just that much effort" {
  (words, pools, effort_per_step) =
    each((1, 0, 1), (3, 30, 1), (3, 31, 2), (247, 0, 1), (248, 0, 2))
  game = Description {
    board_size: words * 64,
    groups: List.filled(5, Group { pieces: :exactly(0) }),
    pools: List.filled(pools, pool_of_all(5, :up_to(5))),
  }

  effort = 5 * words * effort_per_step
  expect count(game, effort) == 2
  expect count(game, effort - 1) fails :too_intricate
}

test "many groups don't each go through a wide board to check its symmetries" {
  mirror = Symmetry.left_right(1000, 1000)
  pairs = List.filled_by(100_000, at => Squares.only([at, mirror.squares[at]]))
  sets = pairs + List.filled(100_000, Squares.all)
  game = Description {
    board_size: 1_000_000,
    groups: sets.map(squares => Group { pieces: :exactly(1), squares }),
    symmetries: [mirror],
  }

  expect tasks.isolated(tasks.Limits { cpu: :total(5s) }, () => game.validate()) succeeds
}
