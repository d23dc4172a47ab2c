// Shares one Numbering among real threads, which the ordinary tests run one after another.
import numbering { Numbering }
import parallel
import ../examples/games

fn main() {
  numbers = Numbering(games.checkers(4))

  var found = List.filled(numbers.total, false)
  numbers.fill(edit found, (number, position) => numbers.number_of(position) == number)
  if found.has(false) { panic("fill missed a position, or gave a wrong one") }

  round_trips = parallel.map(numbers.all().split(37), part => {
    var position = numbers.empty_position(), count = 0
    for number in part.start..part.end {
      numbers.load(number, edit position)
      count += Int(numbers.number_of(position) == number)
    }

    count
  })

  if round_trips.sum() != numbers.total { panic("a number didn't come back exactly once") }
}
