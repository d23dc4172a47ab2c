// A plain version of the order that positions are numbered in, which saved tables depend on. It
// works from the description alone, and counts the positions that come first. It mustn't call any
// of the package's logic, or one edit could change the numbers on both sides.
import numbering { Count, Description, Position }
import ./rules { admits, bounds_of, squares_of }

// Positions are ordered by their turn, and then step by step: first by how many pieces the step
// has, and then by which of its free squares they're on. A step with no squares is a reserve.
data Step { group: Size, squares: List<Int> }

// A count that the pieces of some steps have to add up to.
data Limit { steps: List<Int>, count: Count }

// How many squares each step still has free, and how many pieces each limit has had.
data Progress { rooms: List<Int>, tallies: List<Int> }

pub type PlainNumbering {
  game: Description,
  steps: List<Step>,
  limits: List<Limit>,
  known_options: Map<(Int, Progress), List<Option>> = Map(),
}

// A count of pieces that a step may have, and in how many ways a position can then be finished.
data Option { count: Int, ways: Int, next: Progress, endings: Int }

pub fn PlainNumbering.new(game: Description) -> PlainNumbering {
  steps = steps_of(game)
  var limits = game.pools.map(pool => limit_on(steps, pool.groups, pool.pieces))
  for index, group in game.groups { limits.push(limit_on(steps, [index], group.pieces)) }
  PlainNumbering { game, steps, limits }
}

fn limit_on(steps: [Step], groups: [Size], count: Count) -> Limit {
  indexes = List.filled_by(steps.size, at => at)
  Limit { steps: indexes.filter(at => groups.has(steps[at].group)), count }
}

// Groups with fewer squares go first, and a tie keeps the description's order. Each has a step for
// its reserve, and then one for each part that the later groups cut its squares into.
fn steps_of(game: Description) -> List<Step> {
  groups = List<Size>.filled_by(game.groups.size, group => group)
  sets = groups.map(group => squares_of(game, group))
  var steps = List<Step>(), parts = List<List<Int>>()
  for group in reverse groups.sorted_by(group => (sets[group].size, group)) {
    own = cut_out(edit parts, sets[group]).map(squares => Step { group, squares })
    steps = [Step { group, squares: [] }].list() + own + steps
  }

  steps
}

// Returns the squares that are in each part, and then the others, 64 of the board at a time. Those
// that weren't a whole part already become new parts, at the end.
fn cut_out(edit parts: List<List<Int>>, squares: [Int]) -> List<List<Int>> {
  wanted = Set.of(squares)
  known = Set.of(parts.flat_map(part => copy part))
  shared = parts.map(part => part.filter(square => wanted.has(square)))
  var cuts = shared.filter(cut => not cut.is_empty())
  for _, cut in squares.filter(square => not known.has(square)).group_by(square => square / 64) {
    cuts.push(cut)
  }

  for cut in cuts {
    if parts.has(cut) { continue }
    for edit part in parts {
      if part.has(cut[0]) { part.retain(square => not wanted.has(square)) }
    }

    parts.push(cut)
  }

  cuts
}

fn PlainNumbering.start(self) -> Progress {
  Progress {
    rooms: @steps.map(step => Int(step.squares.size)),
    tallies: List.filled(@limits.size, 0),
  }
}

pub fn PlainNumbering.per_turn(edit self) -> Int {
  if @limits.any(limit => limit.steps.is_empty() and not admits(limit.count, 0)) { return 0 }
  @endings(0, @start())
}

// The position has to be allowed.
pub fn PlainNumbering.number_of(edit self, position: Position) -> Int {
  var number = position.turn * @per_turn(), progress = @start()
  var is_taken = List.filled(@game.board_size, false)
  for at, step in @steps {
    free = step.squares.filter(square => not is_taken[square])
    pieces = free.filter(square => position.has(step.group, square))
    count = if step.squares.is_empty() { position.reserve(step.group) } else { pieces.size }
    for option in @known_options[(at, copy progress)] {
      if option.count < count { number += option.ways * option.endings }
      if option.count == count {
        number += rank_among(pieces, free) * option.endings
        progress = option.next
      }
    }

    for square in pieces { is_taken[square] = true }
  }

  number
}

// In how many ways the steps from `at` on can be taken.
fn PlainNumbering.endings(edit self, at: Int, progress: Progress) -> Int {
  if at == @steps.size { return 1 }
  key = (at, copy progress)
  if not @known_options.has(key) {
    options = @options(at, progress)
    @known_options[key] = options
  }

  @known_options[key].sum(option => option.ways * option.endings)
}

fn PlainNumbering.options(edit self, at: Int, progress: Progress) -> List<Option> {
  is_reserve = @steps[at].squares.is_empty()
  room = progress.rooms[at]
  (least, most) = if is_reserve {
    bounds_of(@game.groups[@steps[at].group].reserve)
  } else {
    (0, room)
  }

  var options = List<Option>()
  for count in least..=most {
    tallies = @tallies_after(at, progress.tallies, count) else continue
    next = Progress { rooms: @rooms_after(at, progress.rooms, count), tallies }
    ways = if is_reserve { 1 } else { choose(room, count) }
    options.push(Option { count, ways, endings: @endings(at + 1, next), next })
  }

  options
}

// Returns none if that count breaks a limit. A limit that's been met is forgotten.
fn PlainNumbering.tallies_after(self, at: Int, before: [Int], count: Int) -> List<Int>? {
  var tallies = copy before
  for index, limit in @limits {
    if not limit.steps.has(at) { continue }
    tallies[index] += count
    if tallies[index] > bounds_of(limit.count).1 { return none }
    if limit.steps.last() == at {
      if not admits(limit.count, tallies[index]) { return none }
      tallies[index] = 0
    }
  }

  tallies
}

// A later step has either all of this one's squares or none of them.
fn PlainNumbering.rooms_after(self, at: Int, before: [Int], count: Int) -> List<Int> {
  var rooms = copy before
  rooms[at] = 0
  square = @steps[at].squares.first() else return rooms
  for later in at + 1..@steps.size {
    if @steps[later].squares.has(square) { rooms[later] -= count }
  }

  rooms
}

fn rank_among(pieces: [Int], squares: [Int]) -> Int {
  var rank = 0
  for below, piece in pieces {
    rank += choose(squares.count(square => square < piece), below + 1)
  }

  rank
}

fn choose(n: Int, k: Int) -> Int {
  var ways: i128 = 1
  for i in 0..k { ways = ways * i128(n - i) / i128(i + 1) }
  Int(ways)
}
