// A misuse has to stop the caller's program, and not go on with a spoiled position.
import numbering { Description, Group, Numbering, Position, Range }
import sim
import tasks

fn numbering() -> Numbering {
  Numbering(Description { board_size: 130, groups: List.filled(2, Group { pieces: :up_to(2) }) })
}

fn panics(call: concurrent fn()) -> Bool {
  sim.allow_panics(1)
  tasks.isolated(() => call()) catch tasks.StopReport(_) { return true }
  false
}

// Tries a call on a position in which group 0 has squares 5 and 70.
fn is_stopped(call: concurrent fn(edit Position)) -> Bool {
  panics(() => {
    var position = numbering().empty_position()
    position.place(0, 5)
    position.place(0, 70)
    call(edit position)
  })
}

test "a move has to take a piece that's there to a square that has no other of its group" {
  (group, from, to) = (each(-1, 0, 1, 2), each(-1, 5, 6, 70, 130), each(-1, 5, 6, 70, 129, 130))
  is_fair = group == 0 and (from is 5 | 70) and (to == from or to is 6 | 129)
  expect is_stopped((edit position) => position.move(group, from, to)) != is_fair
}

test "only a group that exists has a reserve" {
  group = each(-1, 0, 1, 2)
  expect is_stopped((edit position) => { _ = position.reserve(group) }) != (0 <= group < 2)
}

test "only a number that's in range can be loaded" {
  numbers = numbering()
  number = each(-1, 0, numbers.total - 1, numbers.total)
  is_fair = 0 <= number < numbers.total
  expect is_stopped((edit position) => numbers.load(number, edit position)) != is_fair
}

fn two_on_nine() -> Numbering {
  Numbering(Description { board_size: 9, groups: [Group { pieces: :exactly(2) }] })
}

test "a piece can't go on another of its group, or off the board" {
  square = each(4, 8, 9)
  var start = two_on_nine().empty_position()
  start.place(0, 4)
  expect (square != 8) == panics(() => {
    var position = copy start
    position.place(0, square)
  })

  expect (square == 9) == panics(() => {
    var position = copy start
    position.set_bits(0, u64(1) << square)
  })
}

test "a walk or a table can't reach past the total" {
  numbers = two_on_nine()
  expect numbers.total == 72

  excess = each(0, 1)
  expect (excess > 0)
    == panics(() => numbers.each(Range { start: 0, end: 72 + excess }, (_, _) => {}))
  expect (excess > 0) == panics(() => {
    var values = List.filled(72, 0)
    numbers.fill(edit values, (number, _) => number, first: excess)
  })
}

test "the numbers can't be split into no parts" {
  parts: Size = each(0, 1)
  expect panics(() => { _ = two_on_nine().all().split(parts) }) == (parts == 0)
}
