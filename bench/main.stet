// Times the conversions on real games, and checks their answers as it goes.
import numbering { Description, Numbering, Position, Range }
import random
import unicode
import ../examples/games

// This is too many for the processor to learn which way each branch goes.
const sample_size = 20_000
const rounds = 100
const calls = sample_size * rounds

// Returns millions of calls a second.
fn rate(work: fn()) -> Text {
  start = Clock.monotonic()
  work()
  (F64(calls) / (Clock.monotonic() - start).float_seconds() / 1e6).to_fixed(1)
}

// Returns a random member of a position's family.
fn any_member(game: Description, position: Position, edit rng: random.Rng) -> Position {
  var member = copy position
  for _ in 0..8 {
    for symmetry in game.symmetries {
      if rng.below(2) == 0 { member = symmetry.apply_to_position(member) }
    }
  }

  member
}

fn measure(name: Str, game: Description) -> List<Text> {
  start = Clock.monotonic()
  numbers = Numbering(game)
  setup_time = Clock.monotonic() - start

  var rng = random.new(1)
  sample = List.filled_by(sample_size, _ => rng.below(numbers.total))
  stored = sample.filter_map(number => numbers.position_at(number))
  positions = stored.map(position => any_member(game, position, edit rng))

  // A small game is walked many times.
  walks = if numbers.total > 2 * calls { 1 } else { rounds }
  middle = Range { start: numbers.total / 3, end: numbers.total / 3 + calls / walks }

  number_rate = rate(() => {
    for _ in 0..rounds {
      for at, position in positions {
        if numbers.number_of(position) != sample[at] { panic("a number didn't come back") }
      }
    }
  })

  last_group = game.groups.size - 1
  expected = stored.map(position => position.bits(last_group))
  load_rate = rate(() => {
    var position = numbers.empty_position()
    for _ in 0..rounds {
      for at, number in sample {
        numbers.load(number, edit position)
        if position.bits(last_group) != expected[at] { panic("a position didn't come back") }
      }
    }
  })

  each_rate = rate(() => {
    var seen: u64 = 0
    for _ in 0..walks {
      numbers.each(middle, (_, position) => {
        seen |= position.bits(0) | position.bits(last_group)
      })
    }

    if seen == 0 { panic("a walk saw no pieces") }
  })

  var came_back = List.filled(middle.size(), false)
  fill_rate = rate(() => {
    for _ in 0..walks {
      numbers.fill(
        edit came_back,
        (number, position) => numbers.number_of(position) == number,
        middle.start,
      )
    }
  })

  if came_back.has(false) { panic("a thread got a wrong number") }
  [name, numbers.total.with_commas(), "{setup_time}", number_rate, load_rate, each_rate, fill_rate]
}

fn main() {
  rows: List<List<Text>> = [
    ["game", "total", "setup", "number_of", "load", "each", "fill + number_of"],
    measure("chess", games.rook_ending()),
    measure("checkers", games.checkers(8)),
    measure("morris", games.morris()),
    measure("dobutsu", games.dobutsu()),
    measure("xiangqi", games.xiangqi_ending()),
    measure("rook mate / 8", games.rook_mate_ending()),
    measure("two pawns / 2", games.two_pawns_ending()),
    measure("chess / 2", games.mirrored(games.rook_ending(), 8)),
    measure("pawnless / 8", games.two_rooks_ending()),
    measure("morris / 16", games.morris_with_symmetries()),
    measure("dobutsu / 2", games.mirrored(games.dobutsu(), 3)),
    measure("xiangqi / 2", games.mirrored(games.xiangqi_ending(), 9)),
  ]

  Console.print("Rates are in millions a second. Only fill uses more than one core.")
  Console.print("A number after a game's name is how many symmetries it has.")
  Console.print(unicode.format_table(rows, [:left, :right, :right, :right, :right, :right, :right]))
}
