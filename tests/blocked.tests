// Descriptions that block some squares.
import numbering { Description, Group, Numbering, Pool, Position, Squares, Symmetry, count }
import random
import ../examples/games { pawns, singles }
import ./builders { placed }
import ./by_hand { by_hand }
import ./generators { some_squares }
import ./judge { gets_no_answer }
import ./plain_families { family_count }
import ./rules { squares_of }
import ./same_numbers { expect_same_numbers }
import ./symmetry_generators { any_game_with_symmetries, with_blocked_orbits }

fn chess(take groups: List<Group>, take blocked: Squares) -> Description {
  Description { board_size: 64, groups, blocked }
}

fn comes_back(numbers: Numbering, position: Position) -> Bool {
  numbers.number_of(position) is some(number) and numbers.position_at(number) == position
}

test "a slice with pawns on e4 and e5 numbers the other pieces" {
  game = chess(singles(4), each(:only([28, 36]), :bits((1 << 28) | (1 << 36))))
  numbers = Numbering(game)
  expect numbers.total == 26_776_560 and numbers.per_turn == 13_388_280
  expect comes_back(numbers, placed(numbers, [4, 60, 0, 63]))
  expect_same_numbers(game, by_hand(game))

  on_a_pawn = placed(numbers, [4, 60, 28, 63])
  expect gets_no_answer(numbers, on_a_pawn)
}

test "a square that's blocked twice counts once, and is blocked for every group" {
  numbers = Numbering(chess(singles(2) + [pawns(2)], :only([0, 28, 36, 28])))
  expect numbers.total == 7_083_540
  expect comes_back(numbers, placed(numbers, [4, 60, 12, 35]))
  expect numbers.number_of(placed(numbers, [0, 60, 12, 35])) is none
  expect numbers.number_of(placed(numbers, [4, 60, 12, 36])) is none
}

test "squares can be blocked on both sides of a word's edge" {
  game = Description { board_size: 100, groups: singles(2) + [Group { pieces: :exactly(2) }] }
  lakes = Squares.only([42, 43, 46, 47, 52, 53, 56, 57])
  expect count(Description { ..game, blocked: lakes }) == 67_059_720

  numbers = Numbering(Description { ..game, blocked: :between(60, 69) })
  expect numbers.total == 61_324_560

  var squares: List<Int> = [59, 70, 0, 99]
  expect comes_back(numbers, placed(numbers, squares))
  squares[each(0..4)] = each(63, 64)
  expect numbers.number_of(placed(numbers, squares)) is none
}

test "overflow is judged by the squares that are left" {
  game = Description { board_size: 49, groups: List.filled(2, Group { pieces: :up_to(49) }) }
  expect Numbering(Description { ..game, blocked: :between(0, 8) }) fails :overflow

  numbers = Numbering(Description { ..game, blocked: :between(0, 9) })
  expect numbers.total == 8_105_110_306_037_952_534
  for number in [0, numbers.total - 1] {
    position = numbers.position_at(number) else panic("it's in range")
    expect numbers.number_of(position) == number
  }
}

fn three_on_three(take blocked: Squares, most_held: Size) -> Int {
  group = Group { pieces: :exactly(3), reserve: :up_to(most_held) }
  Numbering(Description { board_size: 3, groups: [group], players: 1, blocked }).total
}

test three_on_three {
  :only([]), 3  => 8
  :only([1]), 3 => 4
  :all, 3       => 1
  :only([1]), 0 => 0
}

test "blocking squares that no group could use changes nothing" {
  game = chess([pawns(2)], :only([0, 63]))
  expect count(game) == 2256
  expect_same_numbers(game, Description { board_size: 64, groups: [pawns(2)] })
}

test "blocked squares that are off the board or backward are refused, after other slips" {
  game = chess(singles(1), each(:only([64]), :between(9, 8), :between(60, 64)))
  expect count(game) fails :bad_blocked_squares
  expect Numbering(game) fails :bad_blocked_squares

  stray = Group { pieces: :exactly(1), squares: :only([64]) }
  expect count(Description { ..game, groups: [stray] }) fails :bad_squares(0)
  expect count(Description { ..game, groups: [Group { pieces: :between(2, 1) }] }) fails :bad_count(
    0
  )
  expect count(Description { ..game, players: 0 }) fails :no_players

  pool = Pool { groups: [1], pieces: :up_to(1) }
  expect count(Description { ..game, pools: [pool] }) fails :bad_pool(0)
}

test "a board that's too large is refused before its blocked squares fill the memory" {
  blocked: Squares = each(:all, :between(1, 1 << 55), :only([1 << 55]))
  game = Description { board_size: 1 << 56, groups: singles(each(0, 1)), blocked }
  expect count(game) fails :too_intricate
}

test "a slice keeps the mirror if its pawns are each other's images" {
  game = games.mirrored(chess(singles(3), :only([27, 28])), 8)
  expect count(game) == 62 * 61 * 60 and count(game) == family_count(game)
  expect_same_numbers(game, by_hand(game))

  numbers = Numbering(game)
  expect numbers.family_size(placed(numbers, [4, 60, 0])) == 2

  on_a_pawn = placed(numbers, [4, 60, each(27, 28)])
  expect gets_no_answer(numbers, on_a_pawn)
}

test "a symmetry that would take a piece onto a blocked square is refused" {
  squares: Squares = each(:all, :between(8, 55), :only([27, 28]), :bits(0xff << 24))
  first_rank = Group { pieces: :exactly(1), squares: :between(0, 7) }
  game =
    chess([first_rank, Group { pieces: each(:exactly(0), :exactly(1)), squares }], :only([28, 36]))
  expect count(games.mirrored(game, 8)) fails :asymmetric_squares(0, 1)
}

test "the refusal of a mirror names both of its causes" {
  anywhere = chess(singles(1), :only([28, 36]))
  fenced = chess([Group { pieces: :exactly(1), squares: :between(0, 3) }], :only([]))
  expect count(games.mirrored(each(anywhere, fenced), 8)) fails refusal
    and "{refusal}"
      == "symmetry 0 takes one of group 0's squares outside its set, or to a blocked square"

  expect count(games.mirrored(chess(singles(1), :only([27, 28])), 8)) == 62
}

test "a symmetry needn't keep blocked squares that no group could use" {
  game = games.mirrored(chess([pawns(2)], :only([0, 63])), 8)
  expect_same_numbers(game, Description { ..game, blocked: :only([]) })
}

test "a symmetry needn't keep the part of a set that's blocked" {
  squares: Squares = each(:between(0, 8), :only([0, 1, 6, 7, 8]), :bits(0x1ff))
  game = games.mirrored(chess([Group { pieces: :exactly(2), squares }], :only([8])), 8)
  expect count(Description { ..game, blocked: :only([]) }) fails :asymmetric_squares(0, 0)
  expect count(game) == family_count(game)
  expect_same_numbers(game, by_hand(game))
}

test "a slip in the blocked squares is reported before one in the symmetries" {
  symmetry = each(Symmetry { squares: [0, 0] }, Symmetry.diagonal(8))
  game = Description { ..chess([pawns(2)], :only([64])), symmetries: [symmetry] }
  expect count(game) fails :bad_blocked_squares
}

// The first symmetry and group for which a square that it may use goes to one that it may not.
fn first_asymmetry(game: Description) -> (Int, Int)? {
  for index, symmetry in game.symmetries {
    for group in 0..game.groups.size {
      squares = squares_of(game, group)
      if squares.any(square => not squares.has(symmetry.squares[square])) { return (index, group) }
    }
  }

  none
}

// Wherever a symmetry takes a square that the group may use, the refusal has to be true of it.
fn expect_cause_named(game: Description, symmetry: Int, group: Int) {
  usable = squares_of(game, group)
  written = squares_of(Description { ..game, blocked: :only([]) }, group)
  images = usable.map(square => game.symmetries[symmetry].squares[square])
  for image in images.filter(image => not usable.has(image)) {
    cause = if written.has(image) { "blocked square" } else { "outside its set" }
    expect count(game) fails refusal and "{refusal}".contains(cause)
  }
}

test "a generated game with symmetries is numbered or refused as it is by hand" (seed: u64) {
  var rng = random.new(seed), game = any_game_with_symmetries(edit rng)
  if rng.below(2) == 0 {
    game = with_blocked_orbits(game, edit rng)
  } else {
    game.blocked = some_squares(edit rng, game.board_size)
  }

  if rng.below(2) == 0 {
    game.groups[0].squares = some_squares(edit rng, game.board_size)
  }

  if first_asymmetry(game) is some((symmetry, group)) {
    for form in [game, by_hand(game)] {
      expect count(form) fails :asymmetric_squares(at, which) and (at, which) == (symmetry, group)
      expect_cause_named(form, symmetry, group)
    }
  } else {
    expect_same_numbers(game, by_hand(game), samples: 20)
  }
}
