// Shares one Numbering among real threads, which the ordinary tests run one after another.
import numbering { Description, Numbering }
import parallel
import ../examples/games

// Walks a piece of each eighth of a large game.
fn sample(game: Description) {
  numbers = Numbering(game)
  var agrees = List.filled(125_000, false)
  for part in numbers.all().split(8) {
    numbers.fill(
      edit agrees,
      (number, position) => numbers.number_of(position) == number
        and numbers.position_at(number) == position,
      part.start,
    )

    if agrees.has(false) { panic("a large game's position didn't come back") }
  }
}

fn main() {
  sample(games.rook_ending())
  sample(games.checkers(8))
  sample(games.morris())
  sample(games.dobutsu())
  sample(games.xiangqi_ending())
  sample(games.mirrored(games.rook_ending(), 8))
  sample(games.two_rooks_ending())
  sample(games.morris_with_symmetries())
  sample(games.mirrored(games.dobutsu(), 3))
  sample(games.mirrored(games.xiangqi_ending(), 9))

  numbers = Numbering(games.checkers(4))

  var found = List.filled(numbers.total, false)
  numbers.fill(edit found, (number, position) => numbers.number_of(position) == number)
  if found.has(false) { panic("fill missed a position, or gave a wrong one") }

  round_trips = parallel.map(numbers.all().split(37), part => {
    var position = numbers.empty_position(), count = 0
    for number in part.start..part.end {
      numbers.load(number, edit position)
      count += Int(numbers.number_of(position) == number)
    }

    count
  })

  if round_trips.sum() != numbers.total { panic("a number didn't come back exactly once") }
}
