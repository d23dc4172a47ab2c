// Why following the tables' edges gives the number that the plan defines.

part of general

// Which step a spot is being read for. It applies if the position has the game's shape.
spec data Place { steps: List<Step>, at: Int, applies: Bool }

spec fn is_spot_for(spot: Spot, step: Step, group_count: Int) -> Bool {
  region = step.region else return spot.group == step.group and spot.squares == 0
  spot.squares == region.squares
    and spot.word == region.word
    and spot.slot == region.word * group_count + step.group
}

spec fn plus(number: Int, rest: Int?) -> Int? { number + try rest }

spec fn state_after(step: Step, state: State, position: Position) -> State {
  count = count_in(step, position)
  if not is_size(count) { return state }
  (_, next) = known_outcome(step, state, count) else return state
  next
}

proof fn no_pieces_rank_first(free: u64, end: Int) { claim rank_below(0, free, end) == 0 }

proof fn collisions_agree(board: u64, squares: u64, occupied: u64) {
  claim (board & squares & ~(squares & ~occupied)) == (board & squares & occupied) by bits
}

proof fn what_fits_has_a_way(n: Int, k: Int) {
  decreases max(n, 0)
  claim if 0 <= k <= n { choose(n, k) > 0 }

  if n > 0 { what_fits_has_a_way(n - 1, k - 1) }
}

proof fn more_counts_add_endings(steps: [Step], state: State, least: Int, low: Int, high: Int) {
  require low <= high
  decreases high - low
  claim endings_placing(steps, state, least, low) <= endings_placing(steps, state, least, high)

  if low < high { more_counts_add_endings(steps, state, least, low, high - 1) }
}

proof fn every_choice_has_a_way(step: Step, state: State, count: Size) {
  require known_choices(step, state) is some((_, most)) and count <= most
  claim if known_outcome(step, state, count) is some((ways, _)) { ways > 0 }

  if step.region is some(region) and state.occupied.get(region.id) is some(taken) {
    what_fits_has_a_way(region.squares.count_ones() - Int(taken), count)
  }
}

// So the edges that the tables leave out lose no position.
proof fn dead_end_has_no_number(steps: [Step], at: Int, state: State, position: Position) {
  require 0 <= at <= steps.size
  decreases steps.size - at
  claim if number_from(steps, at, state, position) is not none { endings(steps[at..], state) > 0 }

  if at == steps.size or number_from(steps, at, state, position) is none { return }
  count = count_in(steps[at], position)
  if known_choices(steps[at], state) is some((least, most))
      and known_outcome(steps[at], state, count) is some((_, next)) {
    dead_end_has_no_number(steps, at + 1, next, position)
    every_choice_has_a_way(steps[at], state, count)
    more_counts_add_endings(steps[at..], state, least, count + 1, most + 1)
  }
}

proof fn edge_takes_the_step(
  edges: [Edge],
  node: Node,
  steps: [Step],
  at: Int,
  state: State,
  position: Position,
) {
  require 0 <= at < steps.size, describes(edges, node, steps[at..], state)

  spec count = count_in(steps[at], position)
  spec pieces = pieces_in(steps[at], position)
  spec free = free_in(steps, at, position)
  spec number = number_from(steps, at, state, position)
  claim if 0 <= count - node.least < node.edge_count and (pieces & ~free) == 0 {
    is_size(count)
      and known_outcome(steps[at], state, count) is some((_, next))
      and edges.get(node.first_edge + count - node.least) is some(edge)
      and describes(edges, edge.next, steps[at + 1..], next)
      and number == plus(
        edge.offset + rank_below(pieces, free, 64) * edge.weight.value,
        number_from(steps, at + 1, next, position),
      )
  } else {
    number is none
  }

  if known_choices(steps[at], state) is some((least, most)) and least <= count <= most {
    prove describes_count(edges, node, steps[at..], state, least, count)
    if known_outcome(steps[at], state, count) is some((_, next)) {
      dead_end_has_no_number(steps, at + 1, next, position)
    }
  }
}
