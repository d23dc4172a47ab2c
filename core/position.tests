import ./description { Group }

fn empty_position() -> Position {
  Position(Description { board_size: 130, groups: List.filled(2, Group { pieces: :up_to(9) }) })
}

type Square = Int where 0 <= it < 130

test "each group's squares behave as a set" (changes: List<(Bool, Square)>) {
  var position = empty_position(), model = [Set<Int>(), Set<Int>()]
  for (is_second, square) in changes {
    group = Int(is_second)
    expect position.has(group, square) == model[group].has(square)
    if model[group].has(square) {
      position.remove(group, square)
      _ = model[group].swap_remove(square)
    } else {
      position.place(group, square)
      model[group].add(square)
    }
  }

  for group in 0..2 {
    expect position.squares(group) == model[group].keys().sorted()
  }
}

test "bitboards and squares are two views of one position" {
  var position = empty_position()
  position.set_bits(1, 0b101)
  position.set_bits(1, 0b10, word: 2)
  position.move(1, 2, 64)
  expect position.squares(0).is_empty() and position.squares(1) == [0, 64, 129]
  expect position.bits(1) == 1 and position.bits(1, word: 1) == 1
}

test "a piece that's moved to its own square stays there" {
  var position = empty_position()
  position.place(0, 70)
  position.move(0, 70, 70)
  expect position.squares(0) == [70]
}

test "each group has its own reserve" {
  var position = empty_position()
  position.set_reserve(1, 3)
  expect position.reserve(0) == 0 and position.reserve(1) == 3
  expect position != empty_position()
}

type AnyGroup = Int where 0 <= it < 20

test "what doesn't fit inline is kept, and leaves no trace" (
  changes: List<(AnyGroup, Square, u8)>,
) {
  game = Description { board_size: 130, groups: List.filled(20, Group { pieces: :up_to(9) }) }
  var position = Position(game), model = [(0, -1); 20]
  for (group, square, reserve) in changes {
    if position.squares(group) is [last] { position.remove(group, last) }
    position.place(group, square)
    position.set_reserve(group, reserve)
    model[group] = (reserve, square)
  }

  for group, (reserve, square) in model {
    expect position.reserve(group) == reserve
    expect (position.squares(group).first() else -1) == square
    position.set_reserve(group, 0)
    if square >= 0 { position.remove(group, square) }
  }

  expect position == Position(game)
}

test "a small game's large reserve leaves no trace" {
  var position = empty_position()
  count = each(15, 16, 17, 1 << 56)
  position.set_reserve(1, count)
  expect position.reserve(0) == 0 and position.reserve(1) == count
  position.set_reserve(1, 0)
  expect position == empty_position()
}
