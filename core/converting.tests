import random
import ../examples/games
import ../tests/by_hand { by_hand }
import ../tests/model { some_blocked }
import ../tests/samples { Method, samples }

// A slip in choosing a method gives the right answers slowly, which no other test would notice.
test "real games get the fast methods" {
  (game, is_sparse) = each(
    (games.rook_ending(), true),
    (games.checkers(8), false),
    (games.morris(), false),
    (games.dobutsu(), true),
    (games.xiangqi_ending(), true),
  )

  numbers = Numbering(game)
  expect numbers.encoder is not none
  expect if is_sparse { numbers.decoder is :sparse(_) } else { numbers.decoder is :layered(_) }
}

// The methods and their tables are chosen by the plan, so the same plan means the same speed.
test "blocking squares gives the plan that leaving them out by hand does" (seed: u64) {
  var rng = random.new(seed)
  for sample in samples() {
    game = Description { ..sample.game, blocked: some_blocked(edit rng, sample.game.board_size) }
    expect Plan(game, default_max_effort) == Plan(by_hand(game), default_max_effort)
  }
}

// The sparse decoder is no use to so many pieces whose sets have gaps.
test "a pawn slice gets the fast methods" {
  groups = games.rook_ending().groups[..4].list()
  numbers = Numbering(Description { board_size: 64, groups, blocked: :only([28, 36]) })
  expect numbers.encoder is not none and numbers.decoder is :layered(_)
}

test "loading clears a reserve that was too large to be inline" {
  numbers = Numbering(each(games.morris(), games.dobutsu()))
  var position = numbers.empty_position()
  position.set_reserve(1, 1000)
  numbers.load(12_345, edit position)
  expect numbers.position_at(12_345) == position
}

// test/every_position.stet only covers the methods that its games get.
test "the games that are tried in full get the methods that they were chosen for" {
  for sample in samples() {
    numbers = Numbering(sample.game)
    decoder: Method = match numbers.decoder {
      :sparse(_) => :sparse
      :layered(_) => :layered
      :general => :general
    }

    expect (sample.name, decoder, numbers.encoder is not none)
      == (sample.name, sample.decoder, sample.has_encoder)
  }
}
