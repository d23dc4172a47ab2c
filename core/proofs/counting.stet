// Why capping each state's count never changes a total that fits, or hides one that doesn't.

part of counting

type Entry = MapEntry<State, i128>

spec fn capped(count: Int) -> Int { min(count, 1 << 63) }

spec fn are_counts(ways_to: Map<State, i128>) -> Bool {
  every _, ways in ways_to { ways >= 0 }
}

// How many positions pass through these states, and then take the later steps.
spec fn paths(ways_to: Map<State, i128>, later: [Step]) -> Int {
  paths_from(ways_to.entry_list(), later)
}

spec fn paths_from(entries: [Entry], later: [Step]) -> Int {
  entries.sum(entry => entry.value * endings(later, entry.key))
}

proof fn one_more_choice(
  steps: [Step],
  state: State,
  least: Int,
  pieces: Size,
  ways: Int,
  more: Int,
  after: State,
) {
  require steps.size > 0, least <= pieces, ways >= 0, more >= 0
  require known_outcome(steps[0], state, pieces) is some(outcome)
    and outcome.0 == more
    and outcome.1 == after

  spec added = ways * more * endings(steps[1..], after)
  claim ways * more >= 0 and added >= 0
  claim ways * endings_placing(steps, state, least, pieces + 1)
    == ways * endings_placing(steps, state, least, pieces) + added
}

proof fn some_entries_have_fewer_paths(
  ways_to: Map<State, i128>,
  entries: [Entry],
  count: Int,
  later: [Step],
) {
  require are_counts(ways_to),
    is_permutation(ways_to.entry_list(), entries),
    0 <= count <= entries.size
  claim every entry in entries { entry.value >= 0 }
  claim paths_from(entries[..count], later) <= paths(ways_to, later)
}

proof fn finished_paths(ways_to: Map<State, i128>, later: [Step]) {
  require later.is_empty()
  claim paths(ways_to, later) == ways_to.values().sum()
}
