// Descriptions that block some squares.
import numbering { Description, Group, Numbering, Position, Squares, count }
import ../examples/games { pawns, singles }
import ./builders { chess, placed }
import ./by_hand { by_hand }
import ./judge { gets_no_answer }
import ./plain_families { family_count }
import ./same_numbers { expect_same_numbers }

fn comes_back(numbers: Numbering, position: Position) -> Bool {
  numbers.number_of(position) is some(number) and numbers.position_at(number) == position
}

test "a slice with pawns on e4 and e5 numbers the other pieces" {
  game = chess(singles(4), each(:only([28, 36]), :bits((1 << 28) | (1 << 36))))
  numbers = Numbering(game)
  expect numbers.total == 26_776_560 and numbers.per_turn == 13_388_280
  expect comes_back(numbers, placed(numbers, [4, 60, 0, 63]))
  expect_same_numbers(game, by_hand(game))

  on_a_pawn = placed(numbers, [4, 60, 28, 63])
  expect gets_no_answer(numbers, on_a_pawn)
}

test "a square that's blocked twice counts once, and is blocked for every group" {
  numbers = Numbering(chess(singles(2) + [pawns(2)], :only([0, 28, 36, 28])))
  expect numbers.total == 7_083_540
  expect comes_back(numbers, placed(numbers, [4, 60, 12, 35]))
  expect numbers.number_of(placed(numbers, [0, 60, 12, 35])) is none
  expect numbers.number_of(placed(numbers, [4, 60, 12, 36])) is none
}

test "squares can be blocked on both sides of a word's edge" {
  game = Description { board_size: 100, groups: singles(2) + [Group { pieces: :exactly(2) }] }
  lakes = Squares.only([42, 43, 46, 47, 52, 53, 56, 57])
  expect count(Description { ..game, blocked: lakes }) == 67_059_720

  numbers = Numbering(Description { ..game, blocked: :between(60, 69) })
  expect numbers.total == 61_324_560

  var squares: List<Int> = [59, 70, 0, 99]
  expect comes_back(numbers, placed(numbers, squares))
  squares[each(0..4)] = each(63, 64)
  expect numbers.number_of(placed(numbers, squares)) is none
}

fn three_on_three(take blocked: Squares, most_held: Size) -> Int {
  group = Group { pieces: :exactly(3), reserve: :up_to(most_held) }
  Numbering(Description { board_size: 3, groups: [group], players: 1, blocked }).total
}

test three_on_three {
  :only([]), 3  => 8
  :only([1]), 3 => 4
  :all, 3       => 1
  :only([1]), 0 => 0
}

test "blocking squares that no group could use changes nothing" {
  game = chess([pawns(2)], :only([0, 63]))
  expect count(game) == 2256
  expect_same_numbers(game, Description { board_size: 64, groups: [pawns(2)] })
}

test "a slice keeps the mirror if its pawns are each other's images" {
  game = games.mirrored(chess(singles(3), :only([27, 28])), 8)
  expect count(game) == 62 * 61 * 60 and count(game) == family_count(game)
  expect_same_numbers(game, by_hand(game))

  numbers = Numbering(game)
  expect numbers.family_size(placed(numbers, [4, 60, 0])) == 2

  on_a_pawn = placed(numbers, [4, 60, each(27, 28)])
  expect gets_no_answer(numbers, on_a_pawn)
}
