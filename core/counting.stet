// Counts a description's positions, and decides whether to refuse it. It keeps the states of only
// two steps at a time, and builds no table.

import ./description { Description, Refusal }
import ./plan { Plan, State }

// Counting is as hard as finding a matrix's permanent, so a short description can need more time
// and memory than any machine has. Effort is about one unit for each entry of the tables.
pub const default_max_effort = 4_000_000

// This stands for every count that an Int can't hold. Reaching it partway isn't yet an overflow,
// since all of those beginnings may turn out to be dead ends.
const too_many: i128 = 1 << 63

// How many states a step keeps during the quick search for an overflow.
const sample_size = 64

// Returns a description's plan and its total.
pub fn survey(game: Description, max_effort: Size) -> (Plan, Int) fails Refusal {
  game.validate()
  if game.word_count() > max_effort / max(game.groups.size, 1) { fail :too_intricate }
  plan = Plan(game)

  // A game that's far too large, such as Go, has too many states to count in full. A few of them
  // are enough to show that it overflows.
  _ = count_through(plan, game.players, max_effort, max_states: sample_size)
  total = count_through(plan, game.players, max_effort)
  (plan, total)
}

// Counts the ways to take all of a plan's steps. With `max_states`, it follows only the commonest
// states, and the result is a lower bound.
fn count_through(plan: Plan, players: Size, max_effort: Size, max_states: Size? = none) -> Int
    fails Refusal {
  start = plan.start else return 0
  var ways_to = Map<State, i128>(), choices_left = max_effort / effort_per_choice(start)
  ways_to[start] = i128(players)
  for step in plan.steps {
    var next = Map<State, i128>()
    for state, ways in ways_to {
      (least, most) = step.choices(state)
      choices_left -= max(most - least + 1, 0)
      if choices_left < 0 { fail :too_intricate }

      for pieces in least..=most {
        edit sum = next.get_or_insert(step.after(state, pieces), 0)
        sum = min(sum + ways * i128(step.ways(state, pieces)), too_many)
      }
    }

    ways_to = if max_states is some(count) { commonest(next, count) } else { next }
  }

  Int.of(ways_to.values().sum()) else fail :overflow
}

fn commonest(ways_to: Map<State, i128>, count: Size) -> Map<State, i128> {
  entries = ways_to.entry_list().sorted_by(entry => -entry.value)
  Map.of(entries.first_items(count), entry => (entry.key, entry.value))
}

// Each choice copies a state, so one with hundreds of regions or dozens of pools costs more.
fn effort_per_choice(state: State) -> Int {
  1 + (state.occupied.size + 8 * state.tallies.size) / 256
}
