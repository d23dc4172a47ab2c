// Tries every position of games that reach the methods' larger cases.
//
// If each number gives an allowed position that has that number, they're all different. Their total
// is compared with the plain version's in tests/large_games.tests, so none is left out.
import numbering { Description, Numbering, Position }
import random
import ../tests/rules { is_allowed }
import ../tests/samples { samples }

// Adds, removes or moves a piece, or changes a reserve. The result often isn't allowed.
fn neighbor(position: Position, edit rng: random.Rng) -> Position {
  var changed = copy position
  group = rng.below(position.group_count)
  if rng.below(2) == 0 and rng.choice(position.squares(group)) is some(from) {
    changed.remove(group, from)
  }

  to = rng.below(position.board_size)
  if rng.below(2) == 0 and not changed.has(group, to) { changed.place(group, to) }
  if rng.below(4) == 0 {
    changed.set_reserve(group, rng.below(position.reserve(group) + 3))
  }

  changed
}

fn is_judged_rightly(game: Description, numbers: Numbering, position: Position) -> Bool {
  number = numbers.number_of(position) else return not is_allowed(game, position)
  numbers.position_at(number) == position
}

fn is_right(game: Description, numbers: Numbering, number: Int, walked: Position) -> Bool {
  var rng = random.new(u64(number))
  is_allowed(game, walked)
    and numbers.position_at(number) == walked
    and numbers.number_of(walked) == number
    and is_judged_rightly(game, numbers, neighbor(walked, edit rng))
}

fn main() {
  for sample in samples() {
    numbers = Numbering(sample.game)
    var verdicts = List.filled(numbers.total, false)
    numbers.fill(edit verdicts, (number, walked) => is_right(sample.game, numbers, number, walked))
    if verdicts.find(false) is some(number) {
      Console.print("{sample.name}: number {number} is wrong")
      panic("a position or its neighbor was converted wrongly")
    }

    Console.print("{sample.name}: {numbers.total} positions")
  }
}
