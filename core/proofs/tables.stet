// Why the tables describe their plan. The forks follow the steps, and the nodes follow the forks.

part of tables

spec fn extends<T: Exact>(longer: [T], shorter: [T]) -> Bool {
  shorter.size <= longer.size and every i in 0..shorter.size { identical(longer[i], shorter[i]) }
}

spec fn are_indexes(indexes: Map<State, Size>) -> Bool {
  every i, entry in indexes.entry_list() { entry.value == i }
}

spec fn is_choice(step: Step, state: State, choice: Choice, nexts: [State]) -> Bool {
  (ways, next) = known_outcome(step, state, choice.pieces) else return false
  choice.ways == ways and ways >= 0 and choice.next < nexts.size and nexts[choice.next] == next
}

spec fn is_fork(step: Step, state: State, fork: [Choice], nexts: [State]) -> Bool {
  opaque

  (least, most) = known_choices(step, state) else return false
  fork.size == max(most + 1 - least, 0) and every i in 0..fork.size {
    fork[i].pieces == least + i and is_choice(step, state, fork[i], nexts)
  }
}

spec fn is_layer(step: Step, states: [State], forks: [Fork], nexts: [State]) -> Bool {
  opaque

  forks.size == states.size
    and every i in 0..forks.size { is_fork(step, states[i], forks[i], nexts) }
}

spec fn future_of(fork: [Choice], futures: [Future], at: Int) -> Future {
  if 0 <= at < fork.size and fork[at].next < futures.size { return futures[fork[at].next] }
  Future { node: end, endings: 0 }
}

spec fn offset_of(fork: [Choice], futures: [Future], at: Int) -> Int {
  decreases max(at, 0)

  if not (0 < at <= fork.size) { return 0 }
  offset_of(fork, futures, at - 1) + fork[at - 1].ways * future_of(fork, futures, at - 1).endings
}

proof fn dead_ends_add_nothing(fork: [Choice], futures: [Future], from: Int, to: Int) {
  require 0 <= from <= to <= fork.size,
    every i in from..to { future_of(fork, futures, i).endings == 0 }
  decreases to
  claim offset_of(fork, futures, to) == offset_of(fork, futures, from)

  if from < to { dead_ends_add_nothing(fork, futures, from, to - 1) }
}

spec fn is_edge_for(edge: Edge, fork: [Choice], futures: [Future], at: Int) -> Bool {
  future = future_of(fork, futures, at)
  edge.offset == offset_of(fork, futures, at)
    and edge.weight.value == max(future.endings, 1)
    and edge.next == future.node
}

spec fn counts_up(fork: [Choice]) -> Bool {
  every i in 0..fork.size { fork[i].pieces == fork[0].pieces + i }
}

spec fn covers(edges: [Edge], node: Node, fork: [Choice], futures: [Future], at: Int) -> Bool {
  require 0 <= at < fork.size

  choice = fork[at].pieces - node.least
  if not (0 <= choice < node.edge_count) { return future_of(fork, futures, at).endings == 0 }
  node.first_edge + choice < edges.size
    and is_edge_for(edges[node.first_edge + choice], fork, futures, at)
}

spec fn is_node_for(edges: [Edge], future: Future, fork: [Choice], futures: [Future]) -> Bool {
  opaque

  if not counts_up(fork) { return true }
  node = future.node
  is_inside = fork.size > 0 and 0 <= node.least - fork[0].pieces <= fork.size - node.edge_count
  future.endings == offset_of(fork, futures, fork.size)
    and (node.edge_count == 0 or is_inside)
    and every i in 0..fork.size { covers(edges, node, fork, futures, i) }
}

proof fn still_describes(edges: [Edge], more: [Edge], node: Node, steps: [Step], state: State) {
  require describes(edges, node, steps, state), extends(more, edges)
  decreases (steps.size, 1)
  claim describes(more, node, steps, state)

  if not steps.is_empty() and known_choices(steps[0], state) is some((least, most)) {
    prove every count in least..most + 1 {
      describes_count(more, node, steps, state, least, count)
    } by {
      still_describes_count(edges, more, node, steps, state, least, count)
    }
  }
}

proof fn still_describes_count(
  edges: [Edge],
  more: [Edge],
  node: Node,
  steps: [Step],
  state: State,
  least: Int,
  count: Int,
) {
  require describes_count(edges, node, steps, state, least, count), extends(more, edges)
  decreases (steps.size, 0)
  claim describes_count(more, node, steps, state, least, count)

  if known_outcome(steps[0], state, count) is some((_, next))
      and 0 <= count - node.least < node.edge_count {
    still_describes(edges, more, edges[node.first_edge + count - node.least].next, steps[1..], next)
  }
}

spec fn is_future(edges: [Edge], future: Future, steps: [Step], state: State) -> Bool {
  future.endings == endings(steps, state) and describes(edges, future.node, steps, state)
}

spec fn are_futures(edges: [Edge], futures: [Future], steps: [Step], states: [State]) -> Bool {
  opaque

  futures.size == states.size
    and every i in 0..states.size { is_future(edges, futures[i], steps, states[i]) }
}

proof fn last_futures(edges: [Edge], futures: [Future], steps: [Step], states: [State]) {
  require steps.is_empty(),
    futures.size == states.size,
    every future in futures { future.endings == 1 }
  claim are_futures(edges, futures, steps, states)
}

proof fn offsets_agree(
  edges: [Edge],
  later: [Future],
  fork: [Choice],
  steps: [Step],
  state: State,
  nexts: [State],
  least: Int,
  at: Int,
) {
  require steps.size > 0,
    is_fork(steps[0], state, fork, nexts),
    are_futures(edges, later, steps[1..], nexts)
  require known_choices(steps[0], state) is some((lowest, _)) and lowest == least,
    0 <= at <= fork.size
  decreases at
  claim offset_of(fork, later, at) == endings_placing(steps, state, least, least + at)

  if at > 0 {
    offsets_agree(edges, later, fork, steps, state, nexts, least, at - 1)
  }
}

proof fn node_is_described(
  edges: [Edge],
  later: [Future],
  future: Future,
  fork: [Choice],
  steps: [Step],
  state: State,
  nexts: [State],
) {
  require steps.size > 0,
    is_fork(steps[0], state, fork, nexts),
    are_futures(edges, later, steps[1..], nexts)
  require is_node_for(edges, future, fork, later)
  claim is_future(edges, future, steps, state)

  if known_choices(steps[0], state) is some((least, most)) {
    offsets_agree(edges, later, fork, steps, state, nexts, least, fork.size)
    prove every count in least..most + 1 {
      describes_count(edges, future.node, steps, state, least, count)
    } by {
      choice = fork[count - least]
      prove choice.pieces == count and is_choice(steps[0], state, choice, nexts)
      offsets_agree(edges, later, fork, steps, state, nexts, least, count - least)
    }
  }
}

proof fn layer_is_described(
  later_edges: [Edge],
  edges: [Edge],
  later: [Future],
  futures: [Future],
  forks: [Fork],
  steps: [Step],
  states: [State],
  nexts: [State],
) {
  require steps.size > 0, is_layer(steps[0], states, forks, nexts)
  require are_futures(later_edges, later, steps[1..], nexts), extends(edges, later_edges)
  require futures.size == forks.size,
    every i in 0..forks.size { is_node_for(edges, futures[i], forks[i], later) }
  claim are_futures(edges, futures, steps, states)

  prove every i in 0..nexts.size { is_future(edges, later[i], steps[1..], nexts[i]) } by {
    still_describes(later_edges, edges, later[i].node, steps[1..], nexts[i])
  }

  prove every i in 0..states.size { is_future(edges, futures[i], steps, states[i]) } by {
    node_is_described(edges, later, futures[i], forks[i], steps, states[i], nexts)
  }
}
