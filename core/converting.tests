import random
import ../examples/games
import ../tests/by_hand { by_hand }
import ../tests/generators { some_squares }
import ../tests/samples { Method, samples }

fn converter_for(game: Description) -> PositionConverter {
  :positions(converter) = Numbering(game).converter else panic("the game has no symmetries")
  converter
}

fn load_method(converter: PositionConverter) -> Method {
  match converter.decoder {
    :sparse(_) => :sparse
    :layered(_) => :layered
    :general => :general
  }
}

// A slip in choosing a method gives the right answers slowly, which no other test would notice.
test "real games get the fast methods" {
  (game, method) = each(
    (games.rook_ending(), Method.sparse),
    (games.checkers(8), Method.layered),
    (games.morris(), Method.layered),
    (games.dobutsu(), Method.sparse),
    (games.xiangqi_ending(), Method.sparse),
  )

  converter = converter_for(game)
  expect converter.encoder is not none and load_method(converter) == method
}

// The methods and their tables are chosen by the plan, so the same plan means the same speed.
test "blocking squares gives the plan that leaving them out by hand does" (seed: u64) {
  var rng = random.new(seed)
  for sample in samples() {
    game = Description { ..sample.game, blocked: some_squares(edit rng, sample.game.board_size) }
    expect Plan(game, default_max_effort) == Plan(by_hand(game), default_max_effort)
  }
}

// The sparse decoder is no use to so many pieces whose sets have gaps.
test "a pawn slice gets the fast methods" {
  groups = games.rook_ending().groups[..4].list()
  converter = converter_for(Description { board_size: 64, groups, blocked: :only([28, 36]) })
  expect converter.encoder is not none and load_method(converter) == :layered
}

test "loading clears a reserve that was too large to be inline" {
  numbers = Numbering(each(games.morris(), games.dobutsu()))
  var position = numbers.empty_position()
  position.set_reserve(1, 1000)
  numbers.load(12_345, edit position)
  expect numbers.position_at(12_345) == position
}

// test/every_position.stet only covers the methods that its games get.
test "the games that are tried in full get the methods that they were chosen for" {
  for sample in samples() {
    converter = converter_for(sample.game)
    expect (sample.name, load_method(converter), converter.encoder is not none)
      == (sample.name, sample.decoder, sample.has_encoder)
  }
}
