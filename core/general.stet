// Converts any game's positions to numbers and back, straight from its Tables, which have the
// formula. Games that aren't compact have no faster way.

part proofs/general

import ./counting { endings, endings_placing, is_size, known_choices, known_outcome }
import ./plan { Plan, State, Step }
import ./position { Position }
import ./spots { Reserveless, Spot, with_zeros }
import ./subsets { Run, choose, rank_below, rank_of, with_rank }
import ./tables { Edge, Node, Tables, describes, describes_count }

// This is enough for a board of 512 squares.
const stack_words = 8

pub type GeneralConverter {
  spots: List<Spot>,
  tables: Tables,
  forbidden: List<(Size, u64)>,  // Each slot that has squares which no step looks at, and those.
  reserveless: Reserveless,
  group_count: ProofOnly<Size>,
  plan: ProofOnly<Plan>,
}
  claim @spots.size == @plan.steps.size
    and every at, spot in @spots { is_spot_for(spot, @plan.steps[at], @group_count) }
  claim if @plan.start is some(start) { describes(@tables.edges, @tables.root, @plan.steps, start) }

pub spec fn GeneralConverter.is_for(self, plan: Plan, group_count: Int) -> Bool {
  @plan == plan and @group_count == group_count
}

// What the steps from `at` on add to a position's number, or none if one of them doesn't allow it.
// Each adds the positions that have fewer pieces there, or as many with a lower rank.
spec fn number_from(steps: [Step], at: Int, state: State, position: Position) -> Int? {
  opaque

  decreases max(steps.size - at, 0)

  if not (0 <= at < steps.size) { return 0 }
  (least, most) = try known_choices(steps[at], state)
  count = count_in(steps[at], position)
  pieces = pieces_in(steps[at], position)
  free = free_in(steps, at, position)
  if not (least <= count <= most) or (pieces & ~free) != 0 { return none }
  if not is_size(count) { return none }

  (_, next) = try known_outcome(steps[at], state, count)
  rest = try number_from(steps, at + 1, next, position)
  endings_placing(steps[at..], state, least, count)
    + rank_below(pieces, free, 64) * endings(steps[at + 1..], next)
    + rest
}

spec fn pieces_in(step: Step, position: Position) -> u64 {
  region = step.region else return 0
  position.stored(region.word * position.group_count + step.group) & region.squares
}

spec fn count_in(step: Step, position: Position) -> Int {
  if step.region is none {
    position.held(step.group)
  } else {
    pieces_in(step, position).count_ones()
  }
}

spec fn free_in(steps: [Step], at: Int, position: Position) -> u64 {
  require 0 <= at < steps.size

  region = steps[at].region else return 0
  region.squares & ~taken_before(steps, at, position, region.word)
}

// The squares of one word that the steps before `at` have pieces on.
spec fn taken_before(steps: [Step], at: Int, position: Position, word: Int) -> u64 {
  decreases max(at, 0)

  if not (0 < at <= steps.size) { return 0 }
  earlier = taken_before(steps, at - 1, position, word)
  is_here = steps[at - 1].region is some(region) and region.word == word
  if is_here { earlier | pieces_in(steps[at - 1], position) } else { earlier }
}

pub fn GeneralConverter.new(plan: Plan, take tables: Tables, empty: Position) -> GeneralConverter {
  proved require if plan.start is some(start) {
    describes(tables.edges, tables.root, plan.steps, start)
  }

  claim result.is_for(plan, empty.group_count)

  spots = plan.steps.map(step => Spot(step.group, step.region, empty.group_count))
  GeneralConverter {
    forbidden: forbidden_squares(spots, empty),
    reserveless: Reserveless(spots, empty.group_count),
    spots,
    tables,
    group_count: proof_only(empty.group_count),
    plan: proof_only(plan),
  }
}

fn forbidden_squares(spots: [Spot], empty: Position) -> List<(Size, u64)> {
  var seen = List.filled(empty.group_count * empty.word_count, u64(0))
  for spot in spots { seen[spot.slot] |= spot.squares }

  // A position never has a piece off the board, so a slot that's seen in full needs no test.
  var forbidden = List<(Size, u64)>()
  for slot, squares in seen {
    if squares.count_ones() < empty.squares_in(slot / empty.group_count) {
      forbidden.push((slot, ~squares))
    }
  }

  forbidden
}

// Returns a position's number among those of its turn. It has to have the game's shape, and the
// game has to have a position.
pub simd fn GeneralConverter.number_of(self, position: Position) -> Int? {
  claim if @plan.start is some(start) and position.group_count == @group_count {
    if @has_stray(position) {
      result is none
    } else {
      result == number_from(@plan.steps, 0, start, position)
    }
  }

  if @has_stray(position) { return none }
  with_zeros<stack_words, Int?>(
    position.word_count,
    (edit occupied) => @add_steps(position, edit occupied),
  )
}

// Whether a position has a piece where no step looks.
inline fn GeneralConverter.has_stray(self, position: Position) -> Bool {
  @forbidden.any(((slot, squares)) => (position.board(slot) & squares) != 0)
    or @reserveless.hold_any(position)
}

inline fn GeneralConverter.add_steps(self, position: Position, edit occupied: [u64]) -> Int? {
  proved require every word in occupied { word == 0 }
  claim if @plan.start is some(start) and position.group_count == @group_count {
    result == number_from(@plan.steps, 0, start, position)
  }

  spec steps = @plan.steps
  spec applies = @plan.start is not none and position.group_count == @group_count
  spec var state = @plan.start else State { tallies: [], occupied: [] }
  spec whole = number_from(steps, 0, state, position)

  var number = 0, node = @tables.root
  for at, spot in @spots {
    // The walk through the tables keeps pace with the plan.
    invariant if applies { describes(@tables.edges, node, steps[at..], state) }
    invariant if applies {
      whole == plus(number, number_from(steps, at, state, position))
    }

    proof if applies {
      edge_takes_the_step(@tables.edges, node, steps, at, state, position)
    }

    (count, rank) =
      try read_spot(spot, position, edit occupied, proof_only(Place { steps, at, applies }))
    choice = count - node.least
    if not (0 <= choice < node.edge_count) { return none }
    edge = @tables.edges[node.first_edge + choice]
    node = edge.next
    spec state = state_after(steps[at], state, position)

    // A dead end has no numbers of its own, so adding its rank could overflow.
    if node.edge_count == 0 and at + 1 < @spots.size {
      proof if applies {
        edge_takes_the_step(@tables.edges, node, steps, at + 1, state, position)
      }

      return none
    }

    number += edge.offset + rank * edge.weight.value
  }

  number
}

// Returns how many pieces a step has and their rank, or none if one is on an occupied square.
inline fn read_spot(
  spot: Spot,
  position: Position,
  edit occupied: [u64],
  place: ProofOnly<Place>,
) -> (Int, Int)? {
  spec steps = place.steps
  spec at = place.at
  proved require 0 <= at < steps.size
  proved require if place.applies { is_spot_for(spot, steps[at], position.group_count) }
  proved require if place.applies {
    every word, squares in occupied { squares == taken_before(steps, at, position, word) }
  }

  claim if place.applies {
    (result is none) == ((pieces_in(steps[at], position) & ~free_in(steps, at, position)) != 0)
  }

  claim if place.applies and result is some((count, rank)) {
    count == count_in(steps[at], position)
      and rank == rank_below(pieces_in(steps[at], position), free_in(steps, at, position), 64)
      and every word, squares in occupied { squares == taken_before(steps, at + 1, position, word) }
  }

  proof no_pieces_rank_first(free_in(steps, at, position), 64)
  if spot.squares == 0 { return (position.reserve(spot.group), 0) }

  pieces = position.board(spot.slot) & spot.squares
  free = spot.squares & ~occupied[spot.word]
  proof collisions_agree(position.stored(spot.slot), spot.squares, occupied[spot.word])
  if (pieces & occupied[spot.word]) != 0 { return none }
  occupied[spot.word] |= pieces
  (pieces.count_ones(), rank_of(pieces, free))
}

// Overwrites the pieces of a position that has the game's shape, and returns the run that it's in.
pub simd fn GeneralConverter.load_run(self, number: Int, edit position: Position) -> Run {
  position.clear()
  with_zeros<stack_words, Run>(position.word_count, (edit occupied) => {
    var left = number, node = @tables.root, run = Run {}
    for spot in @spots {
      choice = @tables.edge_holding(node, left)
      edge = @tables.edges[node.first_edge + choice]
      count = node.least + choice
      left -= edge.offset
      node = edge.next
      if spot.squares == 0 {
        position.set_reserve(spot.group, count)
      } else if count > 0 {
        (rank, rest) = edge.weight.divide(left)
        free = spot.squares & ~occupied[spot.word]
        pieces = with_rank(rank, count, free)
        occupied[spot.word] |= pieces
        position.board(spot.slot) |= pieces
        left = rest
        run = Run { slot: spot.slot, pieces: if edge.weight.value == 1 { pieces } else { 0 }, free }
      }
    }

    run
  })
}
