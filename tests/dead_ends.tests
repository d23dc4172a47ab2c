// Pools can rule out a count between two that they allow. A position with that count passes its own
// step, and is only found out by a later one.
import numbering { Description, Group, Numbering, Pool }
import ./rules { is_allowed }

test "a count that pools rule out has no number, even at the largest total" {
  // Group 1 fills the second word, so the last three groups are all in reserve. Groups 2 and 3 have
  // to be equal, so group 0 has an even number of pieces.
  held = Group { pieces: :up_to(32), squares: :between(64, 127), reserve: :up_to(32) }
  game = Description {
    board_size: 128,
    groups: [
      Group { pieces: :between(1, 64), squares: :between(0, 63) },
      Group { pieces: :exactly(64), squares: :between(64, 127) },
      held,
      held,
      held,
    ],
    pools: [
      Pool { groups: [0, 2, 3], pieces: :exactly(64) },
      Pool { groups: [2, 4], pieces: :exactly(32) },
      Pool { groups: [3, 4], pieces: :exactly(32) },
    ],
    players: 1,
  }

  numbers = Numbering(game)
  expect numbers.total == Int.max_value()

  var position = numbers.position_at(numbers.total - 1) else panic("the game has positions")
  position.remove(0, 0)
  expect not is_allowed(game, position)
  expect numbers.number_of(position) is none
}
