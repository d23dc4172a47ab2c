// Walking through ranges, and filling tables.
import numbering { Description, Group, Numbering, Range }
import ../examples/games
import ./generators { small_game }

test "walking the parts of a split visits every position once" (seed: u64, more_parts: u8) {
  numbers = Numbering(small_game(seed).game)
  var visited = 0
  for part in numbers.all().split(1 + Int(more_parts) % 8) {
    numbers.each(part, (number, position) => {
      expect number == visited and numbers.position_at(number) == position
      visited += 1
    })
  }

  expect visited == numbers.total
}

test "a walk through a real game carries on into the next turn" {
  numbers = Numbering(
    each(
      games.rook_ending(),
      games.checkers(8),
      games.morris(),
      games.dobutsu(),
      games.xiangqi_ending(),
    )
  )
  numbers.each(
    Range { start: numbers.per_turn - 5000, end: numbers.per_turn + 5000 },
    (number, position) => { expect numbers.number_of(position) == number },
  )
}

data Stopped { number: Int }

test "a walk stops at the first failure" {
  numbers = Numbering(games.morris())
  expect numbers.each(numbers.all(), (number, _) => if number >= 3 {
    fail Stopped { number }
  }) fails Stopped { number: 3 }
}

test "fill gives each item its own position's value" {
  numbers = Numbering(games.checkers(2))
  first = each(0, 777, numbers.total)
  var values = List.filled(numbers.total - first, (-1, -1))
  numbers.fill(
    edit values,
    (number, position) => (number, numbers.number_of(position) else -1),
    first,
  )
  expect values == List.filled_by(values.size, at => (first + at, first + at))
}

test "a game with no positions has nothing to split, walk or fill" {
  game = Description { board_size: 9, groups: [Group { pieces: :exactly(10) }] }
  numbers = Numbering(each(game, games.mirrored(game, 3)))
  expect numbers.total == 0

  parts = numbers.all().split(4)
  expect parts == List.filled(4, Range { start: 0, end: 0 })
  for part in parts {
    numbers.each(part, (_, _) => panic("there's nothing to visit"))
  }

  var values = List<Int>()
  numbers.fill(edit values, (_, _) => panic("there's nothing to fill"))
}
