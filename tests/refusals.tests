// The slips that a description is refused for, their texts, and which of several is reported.
import numbering { Description, Group, Numbering, Pool, Symmetry, count }
import ./builders { ring_step }

fn refusal_text(game: Description) -> Text {
  total = count(game) catch refusal { return "{refusal}" }
  "not refused, with a total of {total}"
}

fn with_second_group(take group: Group) -> Description {
  Description { board_size: 9, groups: [Group { pieces: :exactly(1) }, group] }
}

test "a refusal says what's wrong, and where" {
  game = Description { board_size: 9, groups: [Group { pieces: :exactly(1) }] }
  expect refusal_text(Description { ..game, players: 0 }) == "a game needs at least one player"
  expect refusal_text(with_second_group(Group { pieces: :between(2, 1) }))
    == "group 1 has a count that runs backward"
  expect refusal_text(Description { ..game, pools: [Pool { groups: [1], pieces: :up_to(1) }] })
    == "pool 0 names an unknown group, or has a count that runs backward"
  expect refusal_text(Description { board_size: 64, groups: [Group { pieces: :up_to(64) }] })
    == "there are more than 2^63 - 1 positions"
  expect refusal_text(Description { ..game, symmetries: [Symmetry.left_right(8, 8)] })
    == "symmetry 0 doesn't take the board's squares one to one onto themselves"
}

test "not being one to one comes before leaving a set, and that before too many symmetries" {
  groups: List<Group> = [Group { pieces: :exactly(1), squares: :only([0]) }]
  var game = Description { board_size: 17, groups, symmetries: [ring_step(17)] }
  expect count(game) fails :asymmetric_squares(0, 0)

  game.symmetries.push(Symmetry.left_right(4, 4))
  expect count(game) fails :bad_symmetry(1)
}

// Of 18 squares, the piece may only use the last, and the first few are moved round a ring.
fn beside_a_ring(size: Size) -> Description {
  still = Symmetry.identity(18).squares[size..].list()
  Description {
    board_size: 18,
    groups: [Group { pieces: :exactly(1), squares: :only([17]) }],
    symmetries: [Symmetry { squares: ring_step(size).squares + still }],
  }
}

test "symmetries count toward the limit even if they only move squares that no piece may use" {
  expect refusal_text(beside_a_ring(17)) == "the symmetries combine into more than 16"

  numbers = Numbering(beside_a_ring(16))
  expect numbers.total == 2
  numbers.each(numbers.all(), (_, stored) => { expect numbers.family_size(stored) == 1 })
}
