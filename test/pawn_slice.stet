// A table that was saved before squares could be blocked has to stay good, at every number.
import numbering { Description, Numbering }
import ../examples/games { singles }
import ../tests/by_hand { by_hand }
import ../tests/rules { is_allowed }

fn main() {
  groups = singles(4)
  game = Description { board_size: 64, groups, blocked: :only([28, 36]) }
  (numbers, saved) = (Numbering(game), Numbering(by_hand(game)))
  if numbers.total != saved.total { panic("the totals differ") }

  var agrees = List.filled(numbers.total, false)
  numbers.fill(edit agrees, (number, position) => {
    is_allowed(game, position)
      and numbers.number_of(position) == number
      and saved.position_at(number) == position
  })

  if agrees.has(false) { panic("a number has another position than it does by hand") }
  Console.print("{numbers.total} positions")
}
