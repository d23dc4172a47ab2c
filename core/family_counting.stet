// Counts the families of a description that has symmetries, and decides whether to refuse it. As in
// counting.stet, it keeps only the stages that it has yet to leave, and builds no table.

import ./counting { sample_size, too_many }
import ./description { Description, Refusal }
import ./family_plan { FamilyPlan, Frontier, Stage }

// Returns a description's plan and its total.
pub fn survey_families(game: Description, max_effort: Size) -> (FamilyPlan, Int) fails Refusal {
  claim if succeeds {
    result.1 >= 0 and game.players > 0 and result.1 % game.players == 0
  }

  game.validate()
  plan = FamilyPlan(game, max_effort)

  // A few stages are enough to show that a game that's far too large overflows.
  _ = count_per_turn(plan, game.players, max_effort, max_stages: sample_size)
  per_turn = count_per_turn(plan, game.players, max_effort)
  (plan, per_turn * game.players)
}

// With `max_stages`, it follows only the commonest of each layer, and the result is a lower bound.
fn count_per_turn(
  plan: FamilyPlan,
  players: Size,
  max_effort: Size,
  max_stages: Size? = none,
) -> Int fails Refusal {
  claim if succeeds { result >= 0 }

  var ways_to = Frontier<i128>.new(), effort_left: i128 = max_effort, finished: i128 = 0
  ways_to.get_or_insert(plan.start else return 0, 0) = 1
  while ways_to.pop() is some(layer) {
    for MapEntry { key: stage, value: ways } in commonest(layer, max_stages) {
      if stage.at == plan.steps.size {
        finished += ways
        continue
      }

      choices = plan.choices(stage)
      effort_left -= i128(max(choices.most - choices.least + 1, 0)) * effort_per_choice(stage)
      if effort_left < 0 { fail :too_intricate }

      for choice in choices.least..choices.most + 1 {
        (more, next) = plan.after(stage, choice)
        edit sum = ways_to.get_or_insert(next, 0)
        sum = min(sum + ways * i128(more), too_many)
      }
    }
  }

  if finished * i128(players) >= too_many { fail :overflow }
  Int(u64(finished))
}

// Each choice copies a stage, so one with dozens of pools or occupied regions costs more.
fn effort_per_choice(stage: Stage) -> Int {
  1 + (stage.state.tallies.size + 3 * stage.taken.rows.size) / 32
}

fn commonest(layer: Map<Stage, i128>, limit: Size?) -> List<MapEntry<Stage, i128>> {
  var entries = layer.entry_list()
  if limit is some(count) {
    entries.sort_by(entry => -entry.value)
    entries.truncate(count)
  }

  entries
}
