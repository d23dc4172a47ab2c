// Converts positions to numbers and back. The formula is in tables.stet.

import hint
import ./counting { default_max_effort, survey }
import ./description { Description, Refusal }
import ./divisor { Divisor }
import ./encoder { Encoder, encoder_for }
import ./graph { layers_of }
import ./plan { Step }
import ./position { Position, board_slot }
import ./ranges { Range }
import ./sparse { SparseDecoder, sparse_decoder_for }
import ./subsets { Run, next_subset, rank_of, with_rank }
import ./tables { Tables }

// This is enough work to hide the cost of handing it to a thread.
const fill_chunk_size = 4096

// The numbers of one description's positions. It never changes, so threads can share it.
pub type Numbering {
  pub readonly total: Int,
  pub readonly per_turn: Int,  // Player n's positions start at `n * per_turn`.
  players: Size,
  turn_weight: Divisor,
  steps: List<Step>,
  tables: Tables,
  empty: Position,
  encoder: Encoder?,
  sparse: SparseDecoder?,
  forbidden: List<u64>,     // For each slot of a position, the bits that no step looks at.
  reserveless: List<Size>,  // The groups that have no step for their reserve.
}

// Counts a description's positions, and builds the tables that convert them.
pub fn Numbering.new(game: Description, max_effort: Size = default_max_effort) -> Numbering
    fails Refusal {
  // No table is built for a description that's refused.
  claim before Tables.new { survey returned _ }
  claim if fails { Tables.new never called }

  (plan, total) = survey(game, max_effort)
  per_turn = total / game.players
  empty = Position(game)
  var forbidden = List.filled(empty.group_count * empty.word_count, u64.max_value())
  var has_reserve = List.filled(empty.group_count, false)
  for step in plan.steps {
    if step.region is some(region) {
      forbidden[board_slot(step.group, region.word, empty.group_count)] &= ~region.squares
    } else {
      has_reserve[step.group] = true
    }
  }

  tables = Tables(plan)
  layers = if total > 0 { layers_of(plan.steps, tables, empty) } else { none }
  Numbering {
    encoder: if layers is some(found) { encoder_for(found, empty) } else { none },
    sparse: if layers is some(found) { sparse_decoder_for(found) } else { none },
    total,
    per_turn,
    players: game.players,
    turn_weight: Divisor(max(per_turn, 1)),  // With no positions, nothing is ever divided.
    tables,
    steps: plan.steps,
    empty,
    forbidden,
    reserveless: List<Size>
      .filled_by(has_reserve.size, group => group)
      .filter(group => not has_reserve[group]),
  }
}

// Returns a position of this game with no pieces, in which it's player 0's turn.
pub fn Numbering.empty_position(self) -> Position { @empty }

// Returns a position's number, or none if the description doesn't allow it.
pub inline fn Numbering.number_of(self, position: Position) -> Int? {
  if not position.has_shape_of(@empty) or position.turn >= @players { return none }
  if @encoder is some(encoder) {
    return position.turn * @per_turn + try encoder.number_of(position)
  }

  @general_number_of(position)
}

fn Numbering.general_number_of(self, position: Position) -> Int? {
  hint.no_inline()
  if @total == 0 { return none }

  var strays: u64 = 0
  for slot, bits in @forbidden { strays |= position.board(slot) & bits }
  if strays != 0 { return none }
  if position.reserves != 0 or not position.spill.is_empty() {
    if @reserveless.any(group => position.reserve(group) != 0) { return none }
  }

  with_empty_board(position.word_count, (edit occupied) => {
    var number = position.turn * @per_turn, node = @tables.root
    for step in @steps {
      var count = 0, rank = 0
      if step.region is some(region) {
        pieces = position.bits(step.group, region.word) & region.squares
        if (pieces & occupied[region.word]) != 0 { return none }
        count = pieces.count_ones()
        rank = rank_of(pieces, region.squares & ~occupied[region.word])
        occupied[region.word] |= pieces
      } else {
        count = position.reserve(step.group)
      }

      choice = count - node.least
      if not (0 <= choice < node.edge_count) { return none }
      edge = @tables.edges[node.first_edge + choice]
      number += edge.offset + rank * edge.weight.value
      node = edge.next
    }

    some(number)
  })
}

// Returns the position that has this number, or none if it isn't from 0 to `total - 1`.
pub fn Numbering.position_at(self, number: Int) -> Position? {
  if not (0 <= number < @total) { return none }
  var position = @empty_position()
  @load(number, edit position)
  position
}

// Overwrites a position with the one that has this number. Use it in place of `position_at` in a
// hot loop, since it doesn't make a new Position.
pub inline fn Numbering.load(self, number: Int, edit position: Position) {
  require 0 <= number < @total

  within_turn = @load_turn(number, edit position)
  if @sparse is some(decoder) { return decoder.load(within_turn, edit position) }
  _ = @decode(within_turn, edit position)
}

// The same, and also returns the run that the position is in.
fn Numbering.load_run(self, number: Int, edit position: Position) -> Run {
  within_turn = @load_turn(number, edit position)
  if @sparse is some(decoder) { return decoder.load_run(within_turn, edit position) }
  @decode(within_turn, edit position)
}

// Gives a position this game's shape and the number's turn, and returns the rest of the number.
inline fn Numbering.load_turn(self, number: Int, edit position: Position) -> Int {
  if not position.has_shape_of(@empty) or position.spill.size != @empty.spill.size {
    @reset(edit position)
  }

  (turn, within_turn) = @turn_weight.divide(number)
  position.turn = turn
  within_turn
}

fn Numbering.reset(self, edit position: Position) {
  hint.no_inline()
  if position.has_shape_of(@empty) { position.clear() } else { position = @empty }
}

fn Numbering.decode(self, within_turn: Int, edit position: Position) -> Run {
  hint.no_inline()
  position.clear()
  with_empty_board(position.word_count, (edit occupied) => {
    var left = within_turn, node = @tables.root, run = Run {}
    for step in @steps {
      choice = @tables.edge_holding(node, left)
      edge = @tables.edges[node.first_edge + choice]
      left -= edge.offset
      if step.region is some(region) {
        (rank, rest) = edge.weight.divide(left)
        free = region.squares & ~occupied[region.word]
        pieces = with_rank(rank, node.least + choice, free)
        occupied[region.word] |= pieces
        slot = board_slot(step.group, region.word, position.group_count)
        position.board(slot) |= pieces
        left = rest
        if pieces != 0 {
          run = Run { slot, pieces: if edge.weight.value == 1 { pieces } else { 0 }, free }
        }
      } else {
        position.set_reserve(step.group, node.least + choice)
      }

      node = edge.next
    }

    run
  })
}

// The range of all the numbers.
pub fn Numbering.all(self) -> Range { Range { start: 0, end: @total } }

// Calls `visit` with each number of a range and its position, in order, and stops if it fails. This
// is faster than loading each one, since most positions are a small change from the last.
pub fn Numbering.each<E>(self, range: Range, visit: fn(Int, Position) fails E) fails E {
  require range.end <= @total

  var position = @empty_position(), run = Run {}
  for number in range.start..range.end {
    if next_subset(run.pieces, run.free) is some(pieces) {
      position.board(run.slot) ^= run.pieces ^ pieces
      run.pieces = pieces
    } else {
      run = @load_run(number, edit position)
    }

    visit(number, position)
  }
}

// Sets each item of a table to the value of its position, on all cores. To fill just a piece of a
// table, pass the number that the piece starts at as `first`.
pub fn Numbering.fill<T: Owned>(
  self,
  edit values: [T],
  value_of: pure fn(Int, Position) -> T,
  first: Int = 0,
) {
  require 0 <= first <= @total, values.size <= @total - first

  values.parallel_chunks(fill_chunk_size, (at, edit chunk) => {
    start = first + at
    @each(Range { start, end: start + chunk.size }, (number, position) => {
      chunk[number - start] = value_of(number, position)
    })
  })
}

// Lends a set of squares to work in. For a board of up to 512 squares, it's on the stack.
inline fn with_empty_board<T: Owned>(word_count: Size, work: fn(edit [u64]) -> T) -> T {
  var small = [u64(0); 8]
  if word_count <= small.size { return work(edit small[..]) }

  var large = List.filled(word_count, u64(0))
  work(edit large[..])
}
