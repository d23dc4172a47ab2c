// The slips that a description is refused for, which of several is reported, and the refusals'
// texts. `:overflow` is tested in overflow.tests, and `:too_intricate` in effort.tests.
import numbering { Description, Group, Numbering, Pool, Refusal, Squares, Symmetry, count }
import random
import ../examples/games { pawns, singles }
import ./builders { all_eight, chess, ring_step, stones, strip }
import ./by_hand { by_hand }
import ./generators { some_squares }
import ./plain_families { family_count }
import ./rules { squares_of }
import ./same_numbers { expect_same_numbers }
import ./symmetry_generators { any_game_with_symmetries, with_blocked_orbits }

fn refusal_text(game: Description) -> Text {
  total = count(game) catch refusal { return "{refusal}" }
  "not refused, with a total of {total}"
}

fn with_second_group(take group: Group) -> Description {
  Description { board_size: 9, groups: [Group { pieces: :exactly(1) }, group] }
}

// Slips in the players, groups, pools and blocked squares.

expect Description { board_size: 9, groups: [], players: 0 }.validate() fails :no_players

test "squares may reach the board's last" {
  squares: Squares = each(:all, :between(8, 8), :only([8, 0, 8]), :only([]), :bits(0x1ff))
  expect with_second_group(Group { pieces: :exactly(1), squares }).validate() succeeds
}

test "squares that are off the board or backward are refused" {
  squares: Squares = each(:between(0, 9), :between(3, 2), :only([0, 9]), :bits(0x200))
  expect with_second_group(Group { pieces: :exactly(1), squares }).validate() fails :bad_squares(1)
}

test "a backward count is refused" {
  group =
    each(Group { pieces: :between(2, 1) }, Group { pieces: :exactly(2), reserve: :between(2, 1) })

  expect with_second_group(group).validate() fails :bad_count(1)
}

test "a pool needs real groups and a count that runs forward" {
  pool =
    each(Pool { groups: [0, 2], pieces: :up_to(2) }, Pool { groups: [0], pieces: :between(2, 1) })
  game = Description { ..with_second_group(Group { pieces: :up_to(1) }), pools: [pool] }
  expect game.validate() fails :bad_pool(0)
}

test "blocked squares have to fit the board as a group's do" {
  game = Description { board_size: 9, groups: [] }
  fitting: Squares = each(:all, :between(8, 8), :only([8, 0, 8]), :bits(0x1ff))
  expect Description { ..game, blocked: fitting }.validate() succeeds

  blocked: Squares = each(:between(0, 9), :between(3, 2), :only([0, 9]), :bits(0x200))
  expect Description { ..game, blocked }.validate() fails :bad_blocked_squares
}

// Slips in the symmetries.

test "a symmetry has to take the board one to one onto itself" {
  squares: List<Size> = each([0, 0, 2, 3], [1, 0, 2], [1, 2, 3, 4], [0, 1, 2], [0, 1, 2, 3, 4], [])
  symmetries: List<Symmetry> = [Symmetry.left_right(4, 1), Symmetry { squares }]
  expect Description { board_size: 4, groups: [], symmetries }.validate() fails :bad_symmetry(1)
}

test "a symmetry has to keep each group on its squares" {
  squares: Squares = each(:between(0, 8), :only([4, 8, 0, 8]), :bits(0x101))
  game = Description {
    board_size: 81,
    groups: [
      Group { pieces: :exactly(1) },
      Group { pieces: each(:exactly(0), :up_to(1)), squares },
    ],
    symmetries: [Symmetry.left_right(9, 9)],
  }

  expect game.validate() succeeds
  more = game.symmetries + [each(Symmetry.diagonal(9), Symmetry.top_bottom(9, 9))]
  expect Description { ..game, symmetries: more }.validate() fails :asymmetric_squares(1, 1)
}

test "a description's symmetries are checked, also if they move nothing" {
  symmetries = games.two_pawns_ending().symmetries + [Symmetry.diagonal(8)]
  expect count(Description { ..games.two_pawns_ending(), symmetries }) fails :asymmetric_squares(
    1,
    2,
  )
  expect count(stones(1, [ring_step(17)])) fails :too_many_symmetries

  squares: List<Size> = each([0, 0, 2, 3], [1, 0, 2], [1, 2, 3, 4], [0, 1, 2])
  expect count(Description {
    ..stones(1, [Symmetry { squares }]),
    board_size: 4,
  }) fails :bad_symmetry(0)
}

test "a symmetry that would take a piece onto a blocked square is refused" {
  squares: Squares = each(:all, :between(8, 55), :only([27, 28]), :bits(0xff << 24))
  first_rank = Group { pieces: :exactly(1), squares: :between(0, 7) }
  game =
    chess([first_rank, Group { pieces: each(:exactly(0), :exactly(1)), squares }], :only([28, 36]))
  expect count(games.mirrored(game, 8)) fails :asymmetric_squares(0, 1)
}

test "a symmetry needn't keep blocked squares that no group could use" {
  game = games.mirrored(chess([pawns(2)], :only([0, 63])), 8)
  expect_same_numbers(game, Description { ..game, blocked: :only([]) })
}

test "a symmetry needn't keep the part of a set that's blocked" {
  squares: Squares = each(:between(0, 8), :only([0, 1, 6, 7, 8]), :bits(0x1ff))
  game = games.mirrored(chess([Group { pieces: :exactly(2), squares }], :only([8])), 8)
  expect count(Description { ..game, blocked: :only([]) }) fails :asymmetric_squares(0, 0)
  expect count(game) == family_count(game)
  expect_same_numbers(game, by_hand(game))
}

// Of 18 squares, the piece may only use the last, and the first few are moved round a ring.
fn beside_a_ring(size: Size) -> Description {
  still = Symmetry.identity(18).squares[size..].list()
  Description {
    board_size: 18,
    groups: [Group { pieces: :exactly(1), squares: :only([17]) }],
    symmetries: [Symmetry { squares: ring_step(size).squares + still }],
  }
}

test "symmetries count toward the limit even if they only move squares that no piece may use" {
  expect refusal_text(beside_a_ring(17)) == "the symmetries combine into more than 16"

  numbers = Numbering(beside_a_ring(16))
  expect numbers.total == 2
  numbers.each(numbers.all(), (_, stored) => { expect numbers.family_size(stored) == 1 })
}

// The first symmetry and group for which a square that it may use goes to one that it may not.
fn first_asymmetry(game: Description) -> (Int, Int)? {
  for index, symmetry in game.symmetries {
    for group in 0..game.groups.size {
      squares = squares_of(game, group)
      if squares.any(square => not squares.has(symmetry.squares[square])) { return (index, group) }
    }
  }

  none
}

// Wherever a symmetry takes a square that the group may use, the refusal has to be true of it.
fn expect_cause_named(game: Description, symmetry: Int, group: Int) {
  usable = squares_of(game, group)
  written = squares_of(Description { ..game, blocked: :only([]) }, group)
  images = usable.map(square => game.symmetries[symmetry].squares[square])
  for image in images.filter(image => not usable.has(image)) {
    cause = if written.has(image) { "blocked square" } else { "outside its set" }
    expect count(game) fails refusal and "{refusal}".contains(cause)
  }
}

test "a generated game with symmetries is numbered or refused as it is by hand" (seed: u64) {
  var rng = random.new(seed), game = any_game_with_symmetries(edit rng)
  if rng.below(2) == 0 {
    game = with_blocked_orbits(game, edit rng)
  } else {
    game.blocked = some_squares(edit rng, game.board_size)
  }

  if rng.below(2) == 0 {
    game.groups[0].squares = some_squares(edit rng, game.board_size)
  }

  if first_asymmetry(game) is some((symmetry, group)) {
    for form in [game, by_hand(game)] {
      expect count(form) fails :asymmetric_squares(at, which) and (at, which) == (symmetry, group)
      expect_cause_named(form, symmetry, group)
    }
  } else {
    expect_same_numbers(game, by_hand(game), samples: 20)
  }
}

// Which of several faults is reported.

test "blocked squares that are off the board or backward are refused, after other slips" {
  game = chess(singles(1), each(:only([64]), :between(9, 8), :between(60, 64)))
  expect count(game) fails :bad_blocked_squares
  expect Numbering(game) fails :bad_blocked_squares

  stray = Group { pieces: :exactly(1), squares: :only([64]) }
  expect count(Description { ..game, groups: [stray] }) fails :bad_squares(0)
  expect count(Description { ..game, groups: [Group { pieces: :between(2, 1) }] }) fails :bad_count(
    0
  )
  expect count(Description { ..game, players: 0 }) fails :no_players

  pool = Pool { groups: [1], pieces: :up_to(1) }
  expect count(Description { ..game, pools: [pool] }) fails :bad_pool(0)
}

test "a slip in the blocked squares is reported before one in the symmetries" {
  symmetry = each(Symmetry { squares: [0, 0] }, Symmetry.diagonal(8))
  game = Description { ..chess([pawns(2)], :only([64])), symmetries: [symmetry] }
  expect count(game) fails :bad_blocked_squares
}

test "not being one to one comes before leaving a set, and that before too many symmetries" {
  groups: List<Group> = [Group { pieces: :exactly(1), squares: :only([0]) }]
  var game = Description { board_size: 17, groups, symmetries: [ring_step(17)] }
  expect count(game) fails :asymmetric_squares(0, 0)

  game.symmetries.push(Symmetry.left_right(4, 4))
  expect count(game) fails :bad_symmetry(1)
}

test "a slip is reported even if the pieces don't fit" {
  game = strip(List.filled(2, Group { pieces: :exactly(40) }))
  mirrored = Description { ..game, symmetries: [Symmetry.left_right(19, 19)] }
  expect count(mirrored) fails :asymmetric_squares(0, 0)
  expect Numbering(mirrored) fails :asymmetric_squares(0, 0)
  expect count(Description { ..game, players: 0 }) fails :no_players
  expect count(Description { ..game, symmetries: all_eight(8) }) fails :bad_symmetry(0)

  // Moving every square down a row takes 19 turns to come back.
  shift = Symmetry { squares: List<Size>.filled_by(361, square => (square + 19) % 361) }
  expect count(Description { ..game, symmetries: [shift] }) fails :too_many_symmetries
}

// What a refusal says.

test "a refusal says what's wrong, and where" {
  game = Description { board_size: 9, groups: [Group { pieces: :exactly(1) }] }
  expect refusal_text(Description { ..game, players: 0 }) == "a game needs at least one player"
  expect refusal_text(with_second_group(Group { pieces: :between(2, 1) }))
    == "group 1 has a count that runs backward"
  expect refusal_text(Description { ..game, pools: [Pool { groups: [1], pieces: :up_to(1) }] })
    == "pool 0 names an unknown group, or has a count that runs backward"
  expect refusal_text(Description { board_size: 64, groups: [Group { pieces: :up_to(64) }] })
    == "there are more than 2^63 - 1 positions"
  expect refusal_text(Description { ..game, symmetries: [Symmetry.left_right(8, 8)] })
    == "symmetry 0 doesn't take the board's squares one to one onto themselves"
}

expect "{Refusal.bad_squares(2)}" == "group 2's squares are off the board, or run backward"
expect "{Refusal.bad_blocked_squares}" == "the blocked squares are off the board, or run backward"
expect "{Refusal.too_intricate}".contains("max_effort")

expect "{Refusal.asymmetric_squares(1, 2)}"
  == "symmetry 1 takes one of group 2's squares outside its set, or to a blocked square"

test "the refusal of a mirror names both of its causes" {
  anywhere = chess(singles(1), :only([28, 36]))
  fenced = chess([Group { pieces: :exactly(1), squares: :between(0, 3) }], :only([]))
  expect count(games.mirrored(each(anywhere, fenced), 8)) fails refusal
    and "{refusal}"
      == "symmetry 0 takes one of group 0's squares outside its set, or to a blocked square"

  expect count(games.mirrored(chess(singles(1), :only([27, 28])), 8)) == 62
}
