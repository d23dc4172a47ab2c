// The calls on a Numbering. They see to a position's shape and its turn, and leave its pieces to a
// converter.

import ./counting { default_max_effort, exact_total, survey }
import ./description { Description, Refusal }
import ./divisor { Divisor }
import ./families { FamilyConverter, Found }
import ./family_counting { survey_families }
import ./plan { Plan }
import ./position { Position }
import ./position_converter { PositionConverter }
import ./ranges { Range }
import ./subsets { Run, next_subset }
import ./symmetry { Symmetry }

// This is enough work to hide the cost of handing it to a thread.
const fill_chunk_size = 4096

// The numbers of one description's positions. It never changes, so threads can share it.
pub type Numbering {
  pub readonly total: Int,
  pub readonly per_turn: Int,  // Player n's positions start at `n * per_turn`.
  players: Size,
  turn_weight: Divisor,
  empty: Position,
  converter: Converter,
} where 0 <= per_turn <= total and players * per_turn <= total

// A game with symmetries numbers its families, and one without numbers each position.
type Converter = positions(PositionConverter) | families(FamilyConverter)

// Counts a description's positions, and builds the tables that convert them.
pub fn Numbering.new(game: Description, max_effort: Size = default_max_effort) -> Numbering
    fails Refusal {
  // The turns' shares leave no numbers over.
  claim if succeeds { result.per_turn * game.players == result.total }

  // These are what `number_of` holds a position to.
  claim if succeeds {
    result.players == game.players and result.empty.board_size == game.board_size
  }

  claim if succeeds { result.empty.group_count == game.groups.size }

  // Without symmetries, the total and the converter are those of the game's plan.
  claim if succeeds and not game.has_symmetry() {
    result.total == exact_total(Plan(game, max_effort), game.players)
  }

  claim if succeeds and not game.has_symmetry() {
    result.converter is :positions(converter)
      and converter.general.is_for(Plan(game, max_effort), game.groups.size)
  }

  claim if not game.has_symmetry() and fails :overflow {
    exact_total(Plan(game, max_effort), game.players) > Int.max_value()
  }

  (converter, total) = if game.has_symmetry() {
    convert_families(game, max_effort)
  } else {
    convert_positions(game, max_effort)
  }

  per_turn = total / game.players
  Numbering {
    total,
    per_turn,
    players: game.players,
    turn_weight: Divisor(max(per_turn, 1)),  // With no positions, nothing is ever divided.
    empty: Position(game),
    converter,
  }
}

// Each of these two returns a converter and the total.
fn convert_positions(game: Description, max_effort: Size) -> (Converter, Int) fails Refusal {
  (plan, total) = survey(game, max_effort)
  (:positions(PositionConverter(plan, Position(game), has_positions: total > 0)), total)
}

fn convert_families(game: Description, max_effort: Size) -> (Converter, Int) fails Refusal {
  (plan, total) = survey_families(game, max_effort)
  (:families(FamilyConverter(plan, game.groups.size)), total)
}

// Returns a position of this game with no pieces, in which it's player 0's turn.
pub fn Numbering.empty_position(self) -> Position { @empty }

// Returns a position's number, or none if the description doesn't allow it. All the members of a
// family have the same one.
pub inline fn Numbering.number_of(self, position: Position) -> Int? {
  // Another ending's position never gets a number, and nor does a turn that no player has.
  claim if position.board_size != @empty.board_size { result is none }
  claim if position.group_count != @empty.group_count { result is none }
  claim if position.turn >= @players { result is none }

  // A position can't reach past the table, or into another turn's entries.
  claim if result is some(number) { 0 <= number < @total }
  claim if result is some(number) { 0 <= number - position.turn * @per_turn < @per_turn }

  claim if @converter is :families(converter) {
    (result is none) == (@find(converter, position) is none)
  }

  within_turn = try match @converter {
    :positions(converter) => {
      if @has_shape_and_turn(position) { converter.number_of(position) } else { none }
    }
    :families(converter) => @find(converter, position)?.number
  }

  @with_turn(position.turn, within_turn)
}

inline fn Numbering.has_shape_and_turn(self, position: Position) -> Bool {
  position.has_shape_of(@empty) and position.turn < @players
}

// Whether a position gets a number. With symmetries, `number_of` claims to go by `find`.
spec fn Numbering.accepts(self, position: Position) -> Bool {
  if @converter is :families(converter) {
    @find(converter, position) is not none
  } else {
    @number_of(position) is not none
  }
}

// Returns how many positions share this one's number, or none if it isn't allowed.
pub fn Numbering.family_size(self, position: Position) -> Int? {
  claim (result is not none) == @accepts(position)

  :families(converter) = @converter else return @number_of(position).map(_ => 1)
  converter.family_size(try @find(converter, position))
}

// Returns a symmetry that takes a position to the stored member of its family, or none if it isn't
// allowed. Its inverse takes a stored move to one on the position's own board.
pub fn Numbering.symmetry_to_stored(self, position: Position) -> Symmetry? {
  claim (result is not none) == @accepts(position)

  :families(converter) =
    @converter else return @number_of(position).map(_ => Symmetry.identity(position.board_size))

  converter.symmetry_to_stored(try @find(converter, position))
}

// This is the only way to a family's number, its size and its symmetry.
inline fn Numbering.find(self, converter: FamilyConverter, position: Position) -> Found? {
  if @has_shape_and_turn(position) and @total > 0 { converter.find(position) } else { none }
}

// Puts a number among those of its turn. One that's too large would reach another turn's entries.
// It isn't marked inline and has no `require`, or the check of each caller of `number_of` would
// have to prove the sum or the condition.
fn Numbering.with_turn(self, turn: Size, within_turn: Int) -> Int {
  claim 0 <= result < @total and 0 <= result - turn * @per_turn < @per_turn

  if turn >= @players { panic("the turn was tested before the pieces were") }
  if not (0 <= within_turn < @per_turn) { panic("a converter's number is within its turn") }
  turn * @per_turn + within_turn
}

// Returns the position that has this number, or none if it isn't from 0 to `total - 1`. Of a
// family, it's always the same member, the stored one.
pub fn Numbering.position_at(self, number: Int) -> Position? {
  claim (result is not none) == (0 <= number < @total)

  if not (0 <= number < @total) { return none }
  var position = @empty_position()
  @load(number, edit position)
  position
}

// Overwrites a position with the one that has this number. Use it in place of `position_at` in a
// hot loop, since it doesn't make a new Position.
pub fn Numbering.load(self, number: Int, edit position: Position) {
  require 0 <= number < @total

  within_turn = @load_turn(number, edit position)
  match @converter {
    :positions(converter) => converter.load(within_turn, edit position)
    :families(converter) => _ = converter.load_run(within_turn, edit position)
  }
}

// The same, and also returns the run that the position is in.
fn Numbering.load_run(self, number: Int, edit position: Position) -> Run {
  within_turn = @load_turn(number, edit position)
  match @converter {
    :positions(converter) => converter.load_run(within_turn, edit position)
    :families(converter) => converter.load_run(within_turn, edit position)
  }
}

// Gives a position this game's shape and the number's turn, and returns the rest of the number.
inline fn Numbering.load_turn(self, number: Int, edit position: Position) -> Int {
  if not position.has_shape_of(@empty) or position.spill.size != @empty.spill.size {
    @reset(edit position)
  }

  (turn, within_turn) = @turn_weight.divide(number)
  position.turn = turn
  within_turn
}

fn Numbering.reset(self, edit position: Position) {
  if position.has_shape_of(@empty) { position.clear() } else { position = @empty }
}

// The range of all the numbers.
pub fn Numbering.all(self) -> Range { Range { start: 0, end: @total } }

// Calls `visit` with each number of a range and its position, in order, and stops if it fails. This
// is faster than loading each one, since most positions are a small change from the last.
pub fn Numbering.each<E>(self, range: Range, visit: fn(Int, Position) fails E) fails E {
  require range.end <= @total

  var position = @empty_position(), run = Run {}
  for number in range.start..range.end {
    @advance(number, edit position, edit run)
    visit(number, position)
  }
}

// Moves a walk on to this number from the one before. A walk starts with an empty run.
inline fn Numbering.advance(self, number: Int, edit position: Position, edit run: Run) {
  if next_subset(run.pieces, run.free) is some(pieces) {
    position.board(run.slot) ^= run.pieces ^ pieces
    run.pieces = pieces
  } else {
    run = @load_run(number, edit position)
  }
}

// Sets each item of a table to the value of its position, on all cores. To fill just a piece of a
// table, pass the number that the piece starts at as `first`.
pub fn Numbering.fill<T: Owned>(
  self,
  edit values: [T],
  value_of: pure fn(Int, Position) -> T,
  first: Int = 0,
) {
  require 0 <= first <= @total, values.size <= @total - first

  values.parallel_chunks(fill_chunk_size, (at, edit chunk) => {
    var position = @empty_position(), run = Run {}
    for offset in 0..chunk.size {
      number = first + at + offset
      @advance(number, edit position, edit run)
      chunk[offset] = value_of(number, position)
    }
  })
}
