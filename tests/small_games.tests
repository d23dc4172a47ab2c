// Compares the package with the plain version, on every arrangement of generated games.
import numbering { Description, Group, Numbering, Pool, count }
import random
import ./generators { SmallGame, small_game, some_squares }
import ./plain { PlainNumbering }
import ./rules { is_allowed }

test "the total is how many arrangements are allowed" (seed: u64) {
  small = small_game(seed)
  expect count(small.game) == small.arrangements().count(each => is_allowed(small.game, each))
}

// The allowed arrangements take every number once, each comes back, and the others get none.
fn expect_perfect(small: SmallGame) {
  numbers = Numbering(small.game)
  var given = List<Int>(), plain = PlainNumbering(small.game)
  for position in small.arrangements() {
    found = numbers.number_of(position)
    expect (found is not none) == is_allowed(small.game, position)
    if found is some(number) {
      expect numbers.position_at(number) == position
      expect plain.number_of(position) == number
      given.push(number)
    }
  }

  expect given.sorted() == List.filled_by(numbers.total, number => number)
  expect numbers.position_at(-1) is none and numbers.position_at(numbers.total) is none
}

test "exactly the allowed arrangements are numbered, with no gaps" (seed: u64) {
  expect_perfect(small_game(seed))
}

test "no arrangement with a piece on a blocked square is numbered, and the rest are" (seed: u64) {
  var small = small_game(seed), rng = random.new(~seed)
  small.game.blocked = some_squares(edit rng, small.game.board_size)
  expect_perfect(small)
}

test "pools may rule out a count between two that they allow" {
  // Groups 1 and 2 have to be equal, so group 0 has either no pieces or two.
  held = Group { pieces: :up_to(1), squares: :only([]), reserve: :up_to(1) }
  game = Description {
    board_size: 3,
    groups: [
      Group { pieces: :up_to(2), squares: :only([]), reserve: :up_to(2) },
      held,
      held,
      Group { pieces: :up_to(1) },
    ],
    pools: [
      Pool { groups: [0, 1, 2], pieces: :exactly(2) },
      Pool { groups: [1, 3], pieces: :exactly(1) },
      Pool { groups: [2, 3], pieces: :exactly(1) },
    ],
  }

  expect count(game) == 8
  expect_perfect(SmallGame { game, squares: [0, 1, 2] })
}

test "a game with no pieces has a position for each turn, unless a pool wants some" {
  game = Description { board_size: 0, groups: [], players: 3 }
  hopeless = Description { ..game, pools: [Pool { groups: [], pieces: :exactly(1) }] }
  expect count(game) == 3 and count(hopeless) == 0
  expect_perfect(SmallGame { game: each(game, hopeless), squares: [] })
}
