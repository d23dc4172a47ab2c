// The tables that turn a plan's choices into numbers.
//
// They form a graph, with a node for each state before each step, and an edge for each count of
// pieces that the step can place there. A position is a path through it, with a subset of the free
// squares at each step. Its number among those of its turn is the sum, along that path, of
//
//     edge.offset + (the subset's rank) * edge.weight

import ./divisor { Divisor }
import ./plan { Plan, State, Step }

pub data Tables { root: Node, edges: List<Edge> }

// A node's edges are side by side, and place `least` pieces, then one more, and so on.
pub data Node { first_edge: Size, edge_count: Size, least: Size }

pub data Edge {
  offset: Int,      // How many positions take one of the node's earlier edges.
  weight: Divisor,  // In how many ways a position can be finished from `next`.
  next: Node,
}

// This is where a path ends, either after the last step or because it can't be finished.
const end = Node { first_edge: 0, edge_count: 0, least: 0 }

// A node, and in how many ways a position can be finished from it.
data Future { node: Node, endings: Int }

// The plan's total has to fit in an Int. No count here exceeds it, since each state can be reached.
pub fn Tables.new(plan: Plan) -> Tables {
  start = plan.start else return Tables { root: end, edges: [] }

  var states: List<State> = [start], layers = List<List<Fork>>()
  for step in plan.steps { layers.push(take_step(step, edit states)) }

  var edges = List<Edge>(), futures = states.map(_ => Future { node: end, endings: 1 })
  for forks in reverse layers {
    futures = forks.map(fork => add_node(edit edges, fork, futures))
  }

  Tables { root: futures[0].node, edges }
}

// The choices that a step has in one state. `next` is an index into the states after that step.
type Fork = List<Choice>
data Choice { pieces: Size, ways: Int, next: Size }

// Returns each state's fork, and replaces the states with those that they lead to.
fn take_step(step: Step, edit states: List<State>) -> List<Fork> {
  var indexes = Map<State, Size>(), forks = List<Fork>()
  for state in states {
    (least, most) = step.choices(state)
    var fork = List<Choice>()
    for pieces in least..=most {
      unused_index = indexes.size
      next = indexes.get_or_insert(step.after(state, pieces), unused_index)
      fork.push(Choice { pieces, ways: step.ways(state, pieces), next })
    }

    forks.push(fork)
  }

  states = indexes.keys()
  forks
}

// A node's first and last edges always lead somewhere. One between them may not, as when pools only
// allow an even count. That one has the same offset as the edge after it, so no number selects it.
fn add_node(edit edges: List<Edge>, fork: Fork, futures: [Future]) -> Future {
  first = fork.find_where(choice => futures[choice.next].endings > 0)
    else return Future { node: end, endings: 0 }

  last = fork.find_last_where(choice => futures[choice.next].endings > 0)
    else panic("the first search found one")

  node = Node { first_edge: edges.size, edge_count: last - first + 1, least: fork[first].pieces }
  var endings = 0
  for choice in fork[first..last + 1] {
    future = futures[choice.next]
    edges.push(Edge { offset: endings, weight: Divisor(max(future.endings, 1)), next: future.node })
    endings += choice.ways * future.endings
  }

  Future { node, endings }
}

// A few edges are quicker to scan than to bisect, since no comparison waits for another.
const max_scanned_edges = 8

// Returns which of a node's edges holds this number, counting both from the node's first.
pub inline fn Tables.edge_holding(self, node: Node, number: Int) -> Int {
  var base = 0, candidates = node.edge_count
  while candidates > max_scanned_edges {
    half = candidates / 2
    base += half * Int(@edges[node.first_edge + base + half].offset <= number)
    candidates -= half
  }

  var found = base
  for at in base + 1..base + candidates {
    found += Int(@edges[node.first_edge + at].offset <= number)
  }

  found
}
