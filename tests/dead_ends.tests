// Pools can rule out a count between two that they allow. A position with that count passes its own
// step, and is only found out by a later one.
import numbering { Description, Group, Numbering, Pool, Squares, Symmetry, count }
import random
import ./plain_families { all_symmetries, family_of }
import ./rules { is_allowed }

// Mirrors the squares from `first` up to `end`, and leaves the others of the board alone.
fn mirror_of(first: Size, end: Size, board_size: Size) -> Symmetry {
  Symmetry {
    squares: List<Size>.filled_by(board_size, square => if first <= square < end {
      first + end - 1 - square
    } else {
      square
    }),
  }
}

test "a count that pools rule out has no number, even at the largest total" {
  // Group 1 fills the second word, so the last three groups are all in reserve. Groups 2 and 3 have
  // to be equal, so group 0 has an even number of pieces.
  held = Group { pieces: :up_to(32), squares: :between(64, 127), reserve: :up_to(32) }
  game = Description {
    board_size: 128,
    groups: [
      Group { pieces: :between(1, 64), squares: :between(0, 63) },
      Group { pieces: :exactly(64), squares: :between(64, 127) },
      held,
      held,
      held,
    ],
    pools: [
      Pool { groups: [0, 2, 3], pieces: :exactly(64) },
      Pool { groups: [2, 4], pieces: :exactly(32) },
      Pool { groups: [3, 4], pieces: :exactly(32) },
    ],
    players: 1,

    // The second word is always full, so mirroring it changes the method and not the total.
    symmetries: each([], [mirror_of(64, 128, 128)]),
  }

  numbers = Numbering(game)
  expect numbers.total == Int.max_value()

  var position = numbers.position_at(numbers.total - 1) else panic("the game has positions")
  position.remove(0, 0)
  expect not is_allowed(game, position)
  expect numbers.number_of(position) is none
}

// Group 0 has the first `size` squares, and the pools only allow every `stride`th count of it.
fn with_gaps(size: Size, stride: Size, most: Size) -> Description {
  // Group 1 fills the other squares, so the groups after it are all in reserve.
  others = Squares.between(size, 2 * size - 1)
  supply = most / stride
  held = Group { pieces: :up_to(supply), squares: others, reserve: :up_to(supply) }
  least = if size == 64 { 2 } else { 1 }  // A word has 2^63 odd subsets, which would overflow.
  on_board: List<Group> = [
    Group { pieces: :between(least, size), squares: :between(0, size - 1) },
    Group { pieces: :exactly(size), squares: others },
  ]

  equals = List<Size>.filled_by(stride, at => 3 + at)
  var pools = equals.map(group => Pool { groups: [2, group], pieces: :exactly(supply) })
  pools.push(Pool { groups: equals + [0], pieces: :exactly(most) })
  groups = on_board + List.filled(stride + 1, held)
  Description { board_size: 2 * size, groups, pools, players: 1 }
}

// Adds reserves that multiply the total, until it's as near the largest Int as they can bring it.
fn raise_total(edit game: Description) {
  loop {
    room = Int.max_value() / count(game)
    if room < 2 { return }
    most = (if room < 1000 { room } else { 30 }) - 1
    game.groups.push(Group { pieces: :up_to(most), squares: :only([]), reserve: :up_to(most) })
  }
}

test "only the counts that pools allow have numbers, at small totals and the largest" (seed: u64) {
  var rng = random.new(seed)
  size: Size = [3, 4, 8, 12, 16, 32, 64][rng.below(7)]
  stride = 2 + rng.below(3)
  var game = with_gaps(size, stride, size - rng.below(2))
  if rng.below(2) == 0 { raise_total(edit game) }
  expect_only_allowed_counts(game, size, edit rng)
}

test "the same holds with a mirror" (seed: u64) {
  var rng = random.new(seed)
  size: Size = [3, 4, 8, 12, 16, 32][rng.below(6)]
  var game = with_gaps(size, 2 + rng.below(2), size - rng.below(2))
  game.symmetries.push(mirror_of(0, size, 2 * size))
  if rng.below(2) == 0 { raise_total(edit game) }
  expect_only_allowed_counts(game, size, edit rng)
}

fn expect_only_allowed_counts(game: Description, size: Size, edit rng: random.Rng) {
  numbers = Numbering(game)
  symmetries = all_symmetries(game)
  for number in [0, rng.below(numbers.total), numbers.total - 1] {
    var position = numbers.position_at(number) else panic("the number is in range")
    expect is_allowed(game, position) and numbers.number_of(position) == number

    // Filling the squares from the top gives each count its highest rank.
    for square in position.squares(0) { position.remove(0, square) }
    for square in reverse 0..size {
      position.place(0, square)
      found = numbers.number_of(position)
      expect (found is not none) == is_allowed(game, position)
      if found is some(other) {
        stored = numbers.position_at(other) else panic("the number is in range")
        expect family_of(stored, symmetries).has(position)
      }
    }
  }
}
