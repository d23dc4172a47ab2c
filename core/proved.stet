// Laws about several calls. This file is only here for its proofs.

import ./converting { Numbering }
import ./counting { survey }
import ./description { Description, Refusal }
import ./families { FamilyConverter }
import ./family_counting { survey_families }
import ./layers { layers_of }
import ./position { Position, three_moves_cancel, two_flips_cancel }
import ./ranges { Range }
import ./tables { Tables }

// No table is built before a description has been counted, or for one that's refused.
pub fn counting_comes_before_tables(game: Description, max_effort: Size) -> Numbering
    fails Refusal {
  claim before Tables.new { survey returned _ }
  claim if fails { Tables.new never called }

  // The fast methods' tables are all made from these layers.
  claim before layers_of { survey returned _ }
  claim if fails { layers_of never called }

  // A game with symmetries has tables of its own.
  claim before FamilyConverter.new { survey_families returned _ }
  claim if fails { FamilyConverter.new never called }

  Numbering(game, max_effort)
}

// Whichever of two identical pieces goes on which square, the position is the very same value, so
// nothing that's computed from it can differ.
pub fn swapping_changes_nothing(start: Position, group: Int, a: Int, b: Int) -> Bool {
  claim result

  (straight, swapped) = placed_both_ways(start, group, a, b)
  straight == swapped
}

fn placed_both_ways(start: Position, group: Int, a: Int, b: Int) -> (Position, Position) {
  claim result.0 == result.1

  var straight = copy start, swapped = copy start
  straight.place(group, a)
  straight.place(group, b)
  swapped.place(group, b)
  swapped.place(group, a)
  proof bits_commute(start.bits(group, a / 64), u64(1) << (a % 64), u64(1) << (b % 64))
  (straight, swapped)
}

proof fn bits_commute(word: u64, a: u64, b: u64) { claim ((word | a) | b) == ((word | b) | a) }

// The same holds of the number itself.
pub fn placing_order_keeps_the_number(
  numbers: Numbering,
  start: Position,
  group: Int,
  a: Int,
  b: Int,
) -> Bool {
  claim result

  (straight, swapped) = placed_both_ways(start, group, a, b)
  have_one_number(numbers, straight, swapped)
}

// Two identical pieces trade squares, by way of a spare one.
pub fn trading_by_moves_keeps_the_number(
  numbers: Numbering,
  start: Position,
  group: Int,
  a: Int,
  b: Int,
  spare: Int,
) -> Bool {
  claim result

  var traded = copy start
  traded.move(group, a, spare)
  spec first = traded
  traded.move(group, b, a)
  spec second = traded
  traded.move(group, spare, b)
  proof three_moves_cancel(
    start,
    first,
    second,
    traded,
    start.stored_bit(group, a),
    start.stored_bit(group, b),
    start.stored_bit(group, spare),
  )
  have_one_number(numbers, traded, start)
}

// Two identical pieces are lifted, and each is put down where the other was.
pub fn trading_by_removal_keeps_the_number(
  numbers: Numbering,
  start: Position,
  group: Int,
  a: Int,
  b: Int,
) -> Bool {
  claim result

  var traded = copy start
  traded.remove(group, a)
  spec first = traded
  traded.remove(group, b)
  spec second = traded
  traded.place(group, b)
  spec third = traded
  traded.place(group, a)
  proof two_flips_cancel(first, second, third, start.stored_bit(group, b))
  proof two_flips_cancel(start, first, traded, start.stored_bit(group, a))
  have_one_number(numbers, traded, start)
}

fn have_one_number(numbers: Numbering, a: Position, b: Position) -> Bool {
  claim if a == b { result }

  numbers.number_of(a) == numbers.number_of(b)
}

// A position gets a number, a family size and a symmetry, or none of the three.
pub fn answers_come_together(numbers: Numbering, position: Position) -> Bool {
  claim result

  has_number = numbers.number_of(position) is not none
  has_size = numbers.family_size(position) is not none
  has_symmetry = numbers.symmetry_to_stored(position) is not none
  has_size == has_number and has_symmetry == has_number
}

// `each` visits every number of its range once, in order.
pub fn numbers_visited(numbers: Numbering, range: Range) -> List<Int> {
  claim result == range_list(range.start, range.end)

  var visited = List<Int>()
  numbers.each(range, (number, _) => visited.push(number))
  visited
}

// `fill` works out every item from that item's own number, however it divides them among threads.
pub fn fill_with_numbers(numbers: Numbering, edit values: [Int], first: Int) {
  claim every at, value in values { value == first + at }

  numbers.fill(edit values, (number, _) => number, first)
}
