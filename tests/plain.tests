// A plain version of the order that positions are numbered in. It follows the package's plan, and
// counts the positions that come first, with none of the package's tables or shortcuts.
import numbering { Description, Position }
import ../core/plan { Plan, State, Step }

pub type PlainNumbering { plan: Plan, known_endings: Map<(Int, State), Int> }

pub fn PlainNumbering.new(game: Description) -> PlainNumbering {
  PlainNumbering { plan: Plan(game), known_endings: Map() }
}

// The position has to be allowed.
pub fn PlainNumbering.number_of(edit self, position: Position) -> Int {
  var state = @plan.start else panic("no position is allowed")
  var number = position.turn * @endings(0, state), occupied = Set<Int>()
  for at, step in copy @plan.steps {
    squares = squares_of(step).filter(square => not occupied.has(square))
    pieces = squares.filter(square => position.has(step.group, square))
    count = if step.region is none { position.reserve(step.group) } else { pieces.size }
    for fewer in step.choices(state).0..count {
      number += step.ways(state, fewer) * @endings(at + 1, step.after(state, fewer))
    }

    state = step.after(state, count)
    number += rank_among(pieces, squares) * @endings(at + 1, state)
    occupied.extend(pieces)
  }

  number
}

// In how many ways the steps from `at` on can be taken.
fn PlainNumbering.endings(edit self, at: Int, state: State) -> Int {
  if at == @plan.steps.size { return 1 }
  if @known_endings.get((at, state)) is some(known) { return known }

  step = copy @plan.steps[at]
  (least, most) = step.choices(state)
  var endings = 0
  for count in least..=most {
    endings += step.ways(state, count) * @endings(at + 1, step.after(state, count))
  }

  @known_endings[(at, state)] = endings
  endings
}

fn squares_of(step: Step) -> List<Int> {
  region = step.region else return []
  List
    .filled_by(64, bit => bit)
    .filter(bit => ((region.squares >> bit) & 1) == 1)
    .map(bit => region.word * 64 + bit)
}

fn rank_among(pieces: [Int], squares: [Int]) -> Int {
  var rank = 0
  for below, piece in pieces {
    rank += choose(squares.count(square => square < piece), below + 1)
  }

  rank
}

fn choose(n: Int, k: Int) -> Int {
  var ways: i128 = 1
  for i in 0..k { ways = ways * i128(n - i) / i128(i + 1) }
  Int(ways)
}
