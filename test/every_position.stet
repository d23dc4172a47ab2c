// Tries every position of games that reach the methods' larger cases.
//
// If each number gives an allowed position that has that number, they're all different. Their total
// is compared with the plain version's in tests/large_games.tests, so none is left out.
import numbering { Description, Numbering, Position }
import random
import ../tests/neighbors { neighbor }
import ../tests/rules { is_allowed }
import ../tests/samples { samples }

fn is_judged_rightly(game: Description, numbers: Numbering, position: Position) -> Bool {
  number = numbers.number_of(position) else return not is_allowed(game, position)
  numbers.position_at(number) == position
}

fn is_right(game: Description, numbers: Numbering, number: Int, walked: Position) -> Bool {
  var rng = random.new(u64(number))
  is_allowed(game, walked)
    and numbers.position_at(number) == walked
    and numbers.number_of(walked) == number
    and is_judged_rightly(game, numbers, neighbor(walked, edit rng))
}

fn main() {
  for sample in samples() {
    numbers = Numbering(sample.game)
    var verdicts = List.filled(numbers.total, false)
    numbers.fill(edit verdicts, (number, walked) => is_right(sample.game, numbers, number, walked))
    if verdicts.find(false) is some(number) {
      Console.print("{sample.name}: number {number} is wrong")
      panic("a position or its neighbor was converted wrongly")
    }

    Console.print("{sample.name}: {numbers.total} positions")
  }
}
