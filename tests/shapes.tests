// One ending's position must never get a number in another's table.
import numbering { Description, Group, Numbering, Position }
import ../examples/games

// Any two of these games would allow each other's empty position, but for its shape.
fn ending(board_size: Size, groups: Size) -> Description {
  Description { board_size, groups: List.filled(groups, Group { pieces: :up_to(1) }) }
}

test "a position that differs only in its board size or its groups has no number" {
  board_size: Size = each(9, 64, 90, 200)
  numbers = Numbering(ending(board_size, 3))
  other = each(
    ending(board_size - 1, 3),
    ending(board_size + 1, 3),
    ending(board_size, 2),
    ending(board_size, 4),
  )

  var own = numbers.empty_position(), stranger = Position(other)
  own.place(0, 5)
  stranger.place(0, 5)
  expect numbers.number_of(stranger) is none

  number = numbers.number_of(own) else panic("the game's own position is allowed")
  numbers.load(number, edit stranger)
  expect stranger == own
}

test "a position of another game, or with too high a turn or reserve, has no number" {
  numbers = Numbering(games.morris())
  var position = Position(games.dobutsu())
  expect numbers.number_of(position) is none

  numbers.load(7, edit position)
  expect numbers.number_of(position) == 7
  if each(true, false) { position.turn = 2 } else { position.set_reserve(0, 1 << 56) }
  expect numbers.number_of(position) is none
}
