// Users save tables that are indexed by these numbers, so a change that fails here is a bug. Never
// update an expected value. They also catch an edit that's made to the plain version too.
import numbering { Description, Group, Numbering, Pool, Position, Range, Symmetry }
import ../examples/games { one_on, singles }
import ./builders { all_eight, placed, pool_of_all, ring_step, stones }

test "the numbers are the same in every version" {
  expect sample_text(games.rook_ending(), 1_000_000_000_000)
    == "1: [24] [7] [62] [22] [20, 43] [42]"
  expect sample_text(games.checkers(8), 123_456_789_012) == "0: [21] [] [5, 12, 18, 26] [9, 15, 28]"
  expect sample_text(games.dobutsu(), 2_000_000_000) == "1: [3] [4] [2] []+ [8] [10] [] [] [6] [11]"
  expect sample_text(games.xiangqi_ending(), 100_000_000)
    == "1: [14] [73] [2] [84] [66, 76] [47, 67]"
}

fn sample_text(game: Description, number: Int) -> Text {
  position = Numbering(game).position_at(number) else return "none"
  groups = List.filled_by(
    position.group_count,
    group => "{position.squares(group)}" + "+".repeat(position.reserve(group)),
  )
  "{position.turn}: {groups.join(" ")}"
}

test "the smaller set goes first, however large both are" {
  game = Description { board_size: 361, groups: [one_on(:all), one_on(:between(19, 341))] }
  expect sample_text(game, 1000) == "0: [112] [322]"
}

test "a half turn keeps its numbers and its stored member" {
  numbers = Numbering(Description {
    board_size: 9,
    groups: singles(2),
    symmetries: [Symmetry.half_turn(3, 3)],
  })

  (stored, turned) = (placed(numbers, [0, 5]), placed(numbers, [8, 3]))
  expect numbers.total == 72
  expect numbers.number_of(stored) == 32 and numbers.number_of(turned) == 32
  expect numbers.family_size(stored) == 2 and numbers.position_at(32) == stored
  expect numbers.number_of(placed(numbers, [2, 3])) == 14
}

// Returns the total, and the numbers of a position and of its left-right mirror image.
fn mirror_numbers(game: Description, position: Position, columns: Size) -> (Int, Int?, Int?) {
  numbers = Numbering(game)
  image = Symmetry.left_right(columns, game.board_size / columns).apply_to_position(position)
  (numbers.total, numbers.number_of(position), numbers.number_of(image))
}

test "blocked squares, a pool and a reserve on two words keep their numbers" {
  game = Description {
    board_size: 100,
    groups: [
      one_on(:between(0, 39)),
      Group { pieces: :up_to(2), reserve: :up_to(1) },
      Group { pieces: :up_to(2) },
    ],
    pools: [Pool { groups: [1, 2], pieces: :between(2, 3) }],
    blocked: :only([42, 43, 46, 47, 52, 53, 56, 57]),
  }

  mirrored = games.mirrored(game, 10)
  var position = placed(Numbering(game), [3, 64, 99])
  position.set_reserve(1, 1)
  position.turn = 1
  expect mirror_numbers(game, position, 10) == (60_620_560, 33_333_062, 35_606_415)
  expect mirror_numbers(mirrored, position, 10) == (30_310_280, 28_028_945, 28_028_945)
  expect Numbering(mirrored).position_at(28_028_945) == position

  position.move(1, 64, 52)
  expect Numbering(each(game, mirrored)).number_of(position) is none
}

test "seventeen groups and a large reserve keep their numbers" {
  hoard = Group { pieces: :exactly(20), reserve: :between(19, 20) }
  game = Description {
    board_size: 20,
    groups: List.filled(16, Group { pieces: :up_to(1) }) + [hoard],
    pools: [pool_of_all(16, :up_to(2))],
    players: 1,
  }

  var position = Position(game)
  for (group, square) in [(0, 0), (15, 7), (16, 19)] { position.place(group, square) }
  position.set_reserve(16, 19)
  expect mirror_numbers(game, position, 5) == (872_821, 764_272, 786_008)
  expect mirror_numbers(games.mirrored(game, 5), position, 5) == (438_701, 433_417, 433_417)
}

// Hashes the total, and the positions of 101 numbers from the first to the last.
fn fingerprint(game: Description) -> u64 {
  numbers = Numbering(game)
  var hash = u64(numbers.total)
  for number in numbers.all().split(100).map(part => part.start) + [numbers.total - 1] {
    position = numbers.position_at(number) else panic("the game has over 100 positions")
    expect numbers.number_of(position) == number
    var values: List<Int> = [position.turn]
    for group in 0..position.group_count {
      values.extend(position.squares(group) + [-1, position.reserve(group)])
    }

    for value in values { hash = (hash ^ u64.wrap(value)) *% 0x100_0000_01b3 }
  }

  hash
}

// The first two sets are the same size, and every set crosses the others and a word's edge.
fn crossing_sets(board_size: Size) -> Description {
  thirds = List<Size>.filled_by(board_size / 3, at => at * 3)
  Description {
    board_size,
    groups: [
      Group { pieces: :up_to(2), squares: :between(3, board_size - 1) },
      one_on(:between(0, board_size - 4)),
      Group { pieces: :between(1, 2), squares: :only(thirds), reserve: :up_to(1) },
    ],
    pools: [Pool { groups: [0, 2], pieces: :between(2, 3) }],
    players: 3,
  }
}

// Each group's squares overlap the next one's, and many sets are the same size.
fn many_groups() -> Description {
  groups = List.filled_by(24, at => one_on(:between(at * 2, at * 2 + 2 + at % 3)))
  Description { board_size: 52, groups }
}

fn large_reserves() -> Description {
  hoard = Group { pieces: :between(10, 40), reserve: :between(8, 38) }
  Description { board_size: 5, groups: [hoard, Group { ..hoard, squares: :bits(0b10110) }] }
}

fn largest_total() -> Description {
  Description { board_size: 63, groups: [Group { pieces: :between(1, 63) }], players: 1 }
}

test fingerprint {
  games.rook_ending()    => 0xa113_35df_78f6_c0f6
  games.checkers(8)      => 0xf6c9_6df5_d04c_689c
  games.morris()         => 0xf951_b7ee_2e02_91d3
  games.dobutsu()        => 0xf8b6_b20e_545e_a563
  games.xiangqi_ending() => 0xdaec_cfe2_efeb_c6c3
  crossing_sets(70)      => 0xb5f4_66e1_9346_613d
  crossing_sets(129)     => 0x0d7b_7ea0_5bf9_c3b7
  crossing_sets(361)     => 0x4523_2197_85d3_f3a0
  crossing_sets(1100)    => 0x036a_d584_1dc5_45fd
  many_groups()          => 0xcf4c_36a9_b2d3_d1d9
  large_reserves()       => 0x1b17_ed09_4f5a_091c
  largest_total()        => 0xb3c6_cb70_99b6_8145
}

// The middle rows, the middle columns and the two diagonals all cross, on several words.
fn crossing_bands(side: Size) -> Description {
  board = List<Size>.filled_by(side * side, square => square)
  diagonals = board.filter(at => at / side == at % side or at / side + at % side == side - 1)
  columns = board.filter(at => 2 <= at % side < side - 2)
  Description {
    board_size: side * side,
    groups: [
      Group { pieces: :up_to(2), squares: :between(2 * side, (side - 2) * side - 1) },
      one_on(:only(columns)),
      Group { pieces: :between(1, 3), squares: :only(diagonals), reserve: :up_to(1) },
    ],
    pools: [Pool { groups: [0, 2], pieces: :between(2, 4) }],
    players: 3,
    symmetries: [Symmetry.left_right(side, side), Symmetry.top_bottom(side, side)],
  }
}

// Random numbers nearly always give a family of the full size, so this adds the first and the last
// thousand, where pieces crowd together and many are their own images.
fn family_fingerprint(game: Description) -> u64 {
  numbers = Numbering(game)
  var hash = fingerprint(game)
  for start in [0, numbers.total - 1000] {
    numbers.each(Range { start, end: start + 1000 }, (_, stored) => {
      for group in 0..stored.group_count {
        for word in 0..stored.word_count {
          hash = (hash.rotate_left(29) ^ stored.bits(group, word)) *% 0x100_0000_01b3
        }
      }
    })
  }

  hash
}

test family_fingerprint {
  games.rook_mate_ending()                  => 0xe7a4_4a44_8275_e559
  games.two_pawns_ending()                  => 0x5f98_c1c2_6830_7e55
  games.mirrored(games.rook_ending(), 8)    => 0x55dd_3edf_d512_0b85
  games.two_rooks_ending()                  => 0xea9a_8157_faa1_900e
  games.morris_with_symmetries()            => 0xcdfa_3994_880d_4723
  games.mirrored(games.dobutsu(), 3)        => 0x93a6_2b34_bdf0_d135
  games.mirrored(games.xiangqi_ending(), 9) => 0x8e2f_d4e6_ddac_4b9c
  stones(2, all_eight(3))                   => 0x9ec1_9af6_5b03_24cc
  stones(1, all_eight(8))                   => 0xf3e9_695b_40db_4649
  stones(3, [ring_step(15)])                => 0xa32a_7751_b54e_4638
  stones(2, [ring_step(16)])                => 0x455b_aa0f_45f3_48ce
  crossing_bands(7)                         => 0x75d1_92f3_c73d_2e6b
  crossing_bands(19)                        => 0xa459_8760_6b1f_c5ca
}
