// Times the work of building and probing endgame tables, on five games. It prints checksums, which
// no change to the package may alter, and logs the times. Name some games to run only those.
import numbering { Description, Numbering, Position }
import random
import ../examples/games

const probes = 10_000_000
const table_size = 10_000_000

// Turns numbers from the whole range into positions, and those back into numbers.
fn probe(numbers: Numbering) -> u64 {
  var rng = random.new(1), position = numbers.empty_position(), checksum: u64 = 0
  for _ in 0..probes {
    number = rng.below(numbers.total)
    numbers.load(number, edit position)
    if numbers.number_of(position) != number { panic("a number didn't come back") }
    checksum = checksum *% 31 +% position.bits(position.group_count - 1)
  }

  checksum
}

// Stands in for a solver's step. It moves a piece in six ways, takes one, and brings one in from
// reserve. Like a move generator that leaves legality to the table, it tries some that aren't
// allowed.
fn value_of(numbers: Numbering, position: Position) -> u8 {
  var next = copy position, value: u8 = 0, group = 0
  next.turn = 1 - position.turn
  for distance in [1, -1, 3, -3, 8, -8] {
    (mover, from) = piece_after(position, group) else return value
    group = mover
    to = wrapped(from + distance, position.board_size)
    if next.has(group, to) { continue }
    next.move(group, from, to)
    value +%= look_up(numbers, next)
    next.move(group, to, from)
  }

  (victim, square) = piece_after(position, group) else return value
  next.remove(victim, square)
  value +%= look_up(numbers, next)
  next.place(victim, square)

  for holder in 0..position.group_count {
    if position.reserve(holder) == 0 or position.has(holder, 5) { continue }
    next.set_reserve(holder, position.reserve(holder) - 1)
    next.place(holder, 5)
    return value +% look_up(numbers, next)
  }

  // With nothing in reserve, the player passes.
  value +% look_up(numbers, next)
}

fn look_up(numbers: Numbering, position: Position) -> u8 {
  u8.wrap(numbers.number_of(position) else 0)
}

// Returns the next group that has a piece on the board, and the lowest square that it's on.
fn piece_after(position: Position, last_group: Int) -> (Int, Int)? {
  var group = last_group
  for _ in 0..position.group_count {
    group = wrapped(group + 1, position.group_count)
    for word in 0..position.word_count {
      bits = position.bits(group, word)
      if bits != 0 { return (group, word * 64 + bits.trailing_zeros()) }
    }
  }

  none
}

fn wrapped(n: Int, size: Int) -> Int { n + size * (Int(n < 0) - Int(n >= size)) }

fn run(name: Str, game: Description, edit values: [u8]) {
  if not Env.args().is_empty() and not Env.args().any(arg => arg == name) { return }

  start = Clock.monotonic()
  numbers = Numbering(game)
  described = Clock.monotonic()
  checksum = probe(numbers)
  probed = Clock.monotonic()
  numbers.fill(edit values, (_, position) => value_of(numbers, position), numbers.total / 3)
  filled = Clock.monotonic()

  Console.print("{name} {checksum} {values.sum(value => Int(value))}")
  Log.line("{name}: setup {described - start}, probes {probed - described}, pass {filled - probed}")
}

fn main() {
  var values = List.filled(table_size, u8(0))
  run("chess", games.rook_ending(), edit values)
  run("checkers", games.checkers(8), edit values)
  run("morris", games.morris(), edit values)
  run("dobutsu", games.dobutsu(), edit values)
  run("xiangqi", games.xiangqi_ending(), edit values)
}
