// The tables that turn a plan's choices into numbers.
//
// They form a graph, with a node for each state before each step, and an edge for each count of
// pieces that the step can place there. A position is a path through it, with a subset of the free
// squares at each step. Its number among those of its turn is the sum, along that path, of
//
//     edge.offset + (the subset's rank) * edge.weight

part proofs/tables

import ./counting { endings, endings_placing, is_size, known_choices, known_outcome }
import ./divisor { Divisor }
import ./plan { Plan, State, Step }

pub data Tables { root: Node, edges: List<Edge> }

// A node's edges are side by side, and place `least` pieces, then one more, and so on.
pub data Node { first_edge: Size, edge_count: Size, least: Size }

pub data Edge {
  offset: Int,      // How many positions take one of the node's earlier edges.
  weight: Divisor,  // In how many ways a position can be finished from `next`, or 1 if in none.
  next: Node,
}

// This is where a path ends, either after the last step or because it can't be finished.
pub const end = Node { first_edge: 0, edge_count: 0, least: 0 }

// A node, and in how many ways a position can be finished from it.
pub data Future { node: Node, endings: Int } where endings >= 0

// Whether a node, and all that it leads to, has the right edges for taking these steps from a
// state.
pub spec fn describes(edges: [Edge], node: Node, steps: [Step], state: State) -> Bool {
  opaque

  decreases (steps.size, 1)

  if steps.is_empty() { return true }
  (least, most) = known_choices(steps[0], state) else return false
  (node.edge_count == 0 or (least <= node.least and node.least + node.edge_count <= most + 1))
    and every count in least..most + 1 { describes_count(edges, node, steps, state, least, count) }
}

// A count has an edge unless it's a dead end. Its offset is how many positions have a lower count.
pub spec fn describes_count(
  edges: [Edge],
  node: Node,
  steps: [Step],
  state: State,
  least: Int,
  count: Int,
) -> Bool {
  opaque

  decreases (steps.size, 0)

  if steps.is_empty() or not is_size(count) { return false }
  (_, next) = known_outcome(steps[0], state, count) else return false
  if not (0 <= count - node.least < node.edge_count) { return endings(steps[1..], next) == 0 }
  edge = edges.get(node.first_edge + count - node.least) else return false
  edge.offset == endings_placing(steps, state, least, count)
    and edge.weight.value == max(endings(steps[1..], next), 1)
    and describes(edges, edge.next, steps[1..], next)
}

// The plan's total has to fit in an Int. No count here exceeds it, since each state can be reached.
pub fn Tables.new(plan: Plan) -> Tables {
  claim if plan.start is some(state) { describes(result.edges, result.root, plan.steps, state) }

  start = plan.start else return Tables { root: end, edges: [] }

  var states: List<State> = [start], layers = List<List<Fork>>()
  spec var history: List<List<State>> = [states]
  for at, step in plan.steps {
    invariant layers.size == at and history.size == at + 1
    invariant history[0] == [start] and history[at] == states
    invariant every i in 0..at {
      is_layer(plan.steps[i], history[i], layers[i], history[i + 1])
    }

    layers.push(take_step(step, edit states))
    spec history = history + [states]
  }

  // After the last step, every state has just one ending.
  var edges = List<Edge>(), futures = states.map(_ => Future { node: end, endings: 1 })
  proof last_futures(edges, futures, plan.steps[layers.size..], states)
  for at, forks in reverse layers {
    // The nodes so far are right for every state that the later steps can start in.
    invariant are_futures(edges, futures, plan.steps[at..], history[at])

    spec later_edges = edges
    spec later = futures
    futures = add_nodes(edit edges, forks, futures)
    proof layer_is_described(
      later_edges,
      edges,
      later,
      futures,
      forks,
      plan.steps[at..],
      history[at],
      history[at + 1],
    )
  }

  Tables { root: futures[0].node, edges }
}

// The choices that a step has in one state. `next` is an index into the states after that step.
pub type Fork = List<Choice>
pub data Choice { pieces: Size, ways: Int, next: Size }

// Returns each state's fork, and replaces the states with those that they lead to.
fn take_step(step: Step, edit states: List<State>) -> List<Fork> {
  claim is_layer(step, old states, result, states)

  var indexes = Map<State, Size>(), forks = List<Fork>()
  for state in states { forks.push(fork_from(step, state, edit indexes)) }

  states = indexes.keys()
  forks
}

fn fork_from(step: Step, state: State, edit indexes: Map<State, Size>) -> Fork {
  proved require are_indexes(indexes)
  claim are_indexes(indexes) and extends(indexes.keys(), (old indexes).keys())
  claim is_fork(step, state, result, indexes.keys())

  (least, most) = step.choices(state)
  var fork = List<Choice>()
  for pieces in least..most + 1 {
    invariant fork.size == pieces - least

    next = index_of(edit indexes, step.after(state, pieces))
    fork.push(Choice { pieces, ways: step.ways(state, pieces), next })
  }

  fork
}

// A state that's new gets the next index.
fn index_of(edit indexes: Map<State, Size>, take state: State) -> Size {
  proved require are_indexes(indexes)
  claim are_indexes(indexes) and extends(indexes.keys(), (old indexes).keys())
  claim result < indexes.keys().size and indexes.keys()[result] == old state

  unused_index = indexes.size
  indexes.get_or_insert(state, unused_index)
}

fn add_nodes(edit edges: List<Edge>, forks: [Fork], later: [Future]) -> List<Future> {
  claim extends(edges, old edges) and result.size == forks.size
  claim every i in 0..forks.size { is_node_for(edges, result[i], forks[i], later) }

  var futures = List<Future>()
  for fork in forks { futures.push(add_node(edit edges, fork, later)) }

  futures
}

// A node's first and last edges always lead somewhere. One between them may not, as when pools only
// allow an even count. That one has the same offset as the edge after it, so no number selects it.
pub fn add_node(edit edges: List<Edge>, fork: Fork, futures: [Future]) -> Future {
  claim extends(edges, old edges) and is_node_for(edges, result, fork, futures)

  first = fork.find_where(choice => futures[choice.next].endings > 0)
    else return Future { node: end, endings: 0 }

  last = fork.find_last_where(choice => futures[choice.next].endings > 0)
    else panic("the first search found one")

  node = Node { first_edge: edges.size, edge_count: last - first + 1, least: fork[first].pieces }
  var offset = 0
  for at in first..last + 1 {
    invariant extends(edges, old edges) and edges.size == node.first_edge + at - first
    invariant offset == offset_of(fork, futures, at)
    invariant every i in first..at {
      is_edge_for(edges[node.first_edge + i - first], fork, futures, i)
    }

    future = futures[fork[at].next]
    edges.push(Edge { offset, weight: Divisor(max(future.endings, 1)), next: future.node })
    offset += fork[at].ways * future.endings
  }

  proof dead_ends_add_nothing(fork, futures, last + 1, fork.size)
  Future { node, endings: offset }
}

// A few edges are quicker to scan than to bisect, since no comparison waits for another.
const max_scanned_edges = 8

// Returns which of a node's edges holds this number, counting both from the node's first.
pub inline fn Tables.edge_holding(self, node: Node, number: Int) -> Int {
  spec is_valid = @offsets_rise(node) and node.edge_count > 0 and @offset_at(node, 0) <= number
  claim if is_valid {
    0 <= result < node.edge_count and @offset_at(node, result) <= number
  }

  claim if is_valid {
    result + 1 == node.edge_count or number < @offset_at(node, result + 1)
  }

  var base = 0, candidates = node.edge_count
  while candidates > max_scanned_edges {
    invariant if is_valid {
      0 <= base < base + candidates <= node.edge_count and @offset_at(node, base) <= number
    }

    invariant if is_valid {
      base + candidates == node.edge_count or number < @offset_at(node, base + candidates)
    }

    half = candidates / 2
    base += half * Int(@edges[node.first_edge + base + half].offset <= number)
    candidates -= half
  }

  var found = base
  for at in base + 1..base + candidates {
    invariant if is_valid { found + 1 == at or number < @offset_at(node, found + 1) }

    found += Int(@edges[node.first_edge + at].offset <= number)
  }

  found
}

spec fn Tables.offset_at(self, node: Node, choice: Int) -> Int {
  @edges.get(node.first_edge + choice)?.offset else 0
}

spec fn Tables.offsets_rise(self, node: Node) -> Bool {
  every high in 0..node.edge_count {
    every low in 0..high { @offset_at(node, low) <= @offset_at(node, high) }
  }
}
