// Counts a description's positions, and decides whether to refuse it. It keeps the states of only
// two steps at a time, and builds no table.

part proofs/counting

import ./description { Description, Refusal }
import ./plan { Plan, State, Step, max_choices }

// Counting is as hard as finding a matrix's permanent, so a short description can need more time
// and memory than any machine has. Effort is about one unit for each entry of the tables.
pub const default_max_effort = 4_000_000

// This stands for every count that an Int can't hold. Reaching it partway isn't yet an overflow,
// since all of those beginnings may turn out to be dead ends.
pub const too_many: i128 = 1 << 63

// How many states a step keeps during the quick search for an overflow.
pub const sample_size = 64

// A description's total by its plan, in numbers that can't overflow.
pub spec fn exact_total(plan: Plan, players: Int) -> Int {
  if plan.start is some(start) { players * endings(plan.steps, start) } else { 0 }
}

// In how many ways all of these steps can be taken.
pub spec fn endings(steps: [Step], state: State) -> Int {
  opaque

  decreases (steps.size, 1, 0)
  claim result >= 0

  if steps.is_empty() { return 1 }
  (least, most) = known_choices(steps[0], state) else return 0
  endings_placing(steps, state, least, most + 1)
}

// The same, if the first step places from `least` pieces up to, but not including, `end`.
pub spec fn endings_placing(steps: [Step], state: State, least: Int, end: Int) -> Int {
  decreases (steps.size, 0, max(end - least, 0))
  claim result >= 0

  if steps.is_empty() or end <= least { return 0 }
  fewer = endings_placing(steps, state, least, end - 1)
  if not is_size(end - 1) { return fewer }
  (ways, next) = known_outcome(steps[0], state, end - 1) else return fewer
  fewer + max(ways, 0) * endings(steps[1..], next)
}

pub spec fn is_size(count: Int) -> Bool { 0 <= count <= 1 << 56 }

// To a proof, these two are none where the step would panic, and then so would the count.
pub fn known_choices(step: Step, state: State) -> (Int, Int)? { step.choices(state) }

pub fn known_outcome(step: Step, state: State, pieces: Size) -> (Int, State)? {
  (step.ways(state, pieces), step.after(state, pieces))
}

// Returns a description's plan and its total.
pub fn survey(game: Description, max_effort: Size) -> (Plan, Int) fails Refusal {
  claim if succeeds {
    result.0 == Plan(game, max_effort)
      and result.1 == exact_total(Plan(game, max_effort), game.players)
  }

  claim if fails :overflow {
    exact_total(Plan(game, max_effort), game.players) > Int.max_value()
  }

  game.validate()
  plan = Plan(game, max_effort)

  // A game that's far too large, such as Go, has too many states to count in full. A few of them
  // are enough to show that it overflows.
  _ = count_through(plan, game.players, max_effort, max_states: sample_size)
  total = count_through(plan, game.players, max_effort)
  (plan, total)
}

// Counts the ways to take all of a plan's steps. With `max_states`, it follows only the commonest
// states, and the result is a lower bound.
fn count_through(plan: Plan, players: Size, max_effort: Size, max_states: Size? = none) -> Int
    fails Refusal {
  spec total = exact_total(plan, players)
  claim if succeeds and max_states is none { result == total }
  claim if fails :overflow { total > Int.max_value() }

  start = plan.start else return 0
  var ways_to = Map<State, i128>()
  var choices_left = max_choices(max_effort, start.occupied.size, start.tallies.size)
  add_ways(edit ways_to, start, i128(players), plan.steps)
  for at, step in plan.steps {
    invariant capped(paths(ways_to, plan.steps[at..])) <= capped(total)
    invariant if max_states is none { capped(paths(ways_to, plan.steps[at..])) == capped(total) }

    for state, _ in ways_to {
      (least, most) = step.choices(state)
      choices_left -= max(most - least + 1, 0)
      if choices_left < 0 { fail :too_intricate }
    }

    next = after_first(plan.steps[at..], ways_to)
    ways_to = if max_states is some(count) {
      commonest(next, count, plan.steps[at + 1..])
    } else {
      next
    }
  }

  proof finished_paths(ways_to, plan.steps[plan.steps.size..])
  Int.of(ways_to.values().sum()) else fail :overflow
}

// Takes the first of these steps from every state.
fn after_first(steps: [Step], ways_to: Map<State, i128>) -> Map<State, i128> {
  proved require are_counts(ways_to) and steps.size > 0
  claim are_counts(result)
  claim capped(paths(result, steps[1..])) == capped(paths(ways_to, steps))

  var next = Map<State, i128>()
  spec entries = ways_to.entry_list()
  spec var done = 0
  for state, ways in ways_to {
    invariant capped(paths(next, steps[1..])) == capped(paths_from(entries[..done], steps))

    add_choices(edit next, steps, state, ways)
    spec done += 1
  }

  next
}

// Takes the first of these steps from one state, which is reached in that many ways.
fn add_choices(edit next: Map<State, i128>, steps: [Step], state: State, ways: i128) {
  proved require are_counts(next) and ways >= 0 and steps.size > 0
  spec before = paths(old next, steps[1..])
  claim are_counts(next)
  claim capped(paths(next, steps[1..])) == capped(before + ways * endings(steps, state))

  (least, most) = steps[0].choices(state)
  prove known_choices(steps[0], state) == (least, most)
  for pieces in least..most + 1 {
    invariant capped(paths(next, steps[1..]))
      == capped(before + ways * endings_placing(steps, state, least, pieces))

    (more, after) = (steps[0].ways(state, pieces), steps[0].after(state, pieces))
    proof one_more_choice(steps, state, least, pieces, ways, more, after)
    add_ways(edit next, after, ways * i128(more), steps[1..])
  }
}

// `_later` has the steps that remain, which only the claim needs.
fn add_ways(edit ways_to: Map<State, i128>, take state: State, ways: i128, _later: [Step]) {
  proved require are_counts(ways_to) and ways >= 0
  claim are_counts(ways_to)
  claim capped(paths(ways_to, _later))
    == capped(paths(old ways_to, _later) + ways * endings(_later, old state))

  spec had = ways_to.get(state) else 0
  spec weight = endings(_later, state)
  spec before = paths(ways_to, _later)
  prove had * weight <= before
  edit sum = ways_to.get_or_insert(state, 0)
  sum = min(sum + ways, too_many)
  prove paths(ways_to, _later) == before - had * weight + capped(had + ways) * weight
}

fn commonest(ways_to: Map<State, i128>, count: Size, later: [Step]) -> Map<State, i128> {
  proved require are_counts(ways_to)
  claim are_counts(result) and capped(paths(result, later)) <= capped(paths(ways_to, later))

  entries = ways_to.entry_list().sorted_by(entry => -entry.value)
  proof some_entries_have_fewer_paths(ways_to, entries, min(count, entries.size), later)
  var kept = Map<State, i128>()
  for at in 0..min(count, entries.size) {
    invariant capped(paths(kept, later)) == capped(paths_from(entries[..at], later))

    add_ways(edit kept, entries[at].key, entries[at].value, later)
  }

  kept
}
