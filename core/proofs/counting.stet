// Why capping each state's count never changes a total that fits, or hides one that doesn't.

part of counting

type Entry = MapEntry<State, i128>

spec fn capped(count: Int) -> Int { min(count, 1 << 63) }

spec fn are_counts(ways_to: Map<State, i128>) -> Bool {
  every _, ways in ways_to { ways >= 0 }
}

// How many positions pass through these states, and then take the later steps.
spec fn paths(ways_to: Map<State, i128>, later: [Step]) -> Int {
  paths_from(ways_to.entry_list(), later)
}

spec fn paths_from(entries: [Entry], later: [Step]) -> Int {
  entries.sum(entry => entry.value * endings(later, entry.key))
}

proof fn one_more_entry(entries: [Entry], at: Int, later: [Step]) {
  require 0 <= at < entries.size, entries[at].value >= 0

  spec added = entries[at].value * endings(later, entries[at].key)
  claim added >= 0
  claim paths_from(entries[..at + 1], later) == paths_from(entries[..at], later) + added
}

proof fn one_more_choice(
  steps: [Step],
  state: State,
  least: Int,
  pieces: Size,
  ways: Int,
  more: Int,
  after: State,
) {
  require steps.size > 0, least <= pieces, ways >= 0, more >= 0
  require known_outcome(steps[0], state, pieces) is some(outcome)
    and outcome.0 == more
    and outcome.1 == after

  spec added = ways * more * endings(steps[1..], after)
  claim ways * more >= 0 and added >= 0
  claim ways * endings_placing(steps, state, least, pieces + 1)
    == ways * endings_placing(steps, state, least, pieces) + added

  fewer = endings_placing(steps, state, least, pieces)
  multiply_both_sides(
    endings_placing(steps, state, least, pieces + 1),
    fewer + more * endings(steps[1..], after),
    ways,
  )
}

proof fn capping_early_is_harmless(others: Int, had: Int, ways: Int, weight: Int) {
  require others >= 0, had >= 0, ways >= 0, weight >= 0
  claim capped(others + capped(had + ways) * weight)
    == capped(others + had * weight + ways * weight)

  if weight > 0 { mul_monotonic(1, weight, had + ways) }
}

proof fn some_entries_have_fewer_paths(
  ways_to: Map<State, i128>,
  entries: [Entry],
  count: Int,
  later: [Step],
) {
  require are_counts(ways_to),
    is_permutation(ways_to.entry_list(), entries),
    0 <= count <= entries.size
  claim every entry in entries { entry.value >= 0 }
  claim paths_from(entries[..count], later) <= paths(ways_to, later)

  prove every entry in entries { entry.value >= 0 }
  prove every entry in entries { entry.value * endings(later, entry.key) >= 0 }
  prove paths_from(entries, later) == paths(ways_to, later)
  prove paths_from(entries[count..], later) >= 0
}

proof fn finished_paths(ways_to: Map<State, i128>, later: [Step]) {
  require later.is_empty()
  claim paths(ways_to, later) == ways_to.values().sum()

  prove every state: State { endings(later, state) == 1 }

  sum_same(
    ways_to.entry_list(),
    entry => entry.value * endings(later, entry.key),
    entry => entry.value,
  )
}
