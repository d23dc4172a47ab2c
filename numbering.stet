// Numbers all arrangements of a game's pieces without gaps, so that an endgame table can be a plain
// array with no stored keys.

pub module

import ./core/converting
import ./core/counting { default_max_effort, exact_total, survey }
import ./core/description
import ./core/family_counting { survey_families }
import ./core/plan { Plan }
import ./core/position as positions
import ./core/ranges
import ./core/symmetry

pub type Description = description.Description
pub type Group = description.Group
pub type Pool = description.Pool
pub type Count = description.Count
pub type Squares = description.Squares
pub type Symmetry = symmetry.Symmetry
pub type Refusal = description.Refusal
pub type Position = positions.Position
pub type Numbering = converting.Numbering
pub type Range = ranges.Range

// Returns how many positions a description allows, without building its tables. Positions that its
// symmetries take to each other count as one.
pub fn count(game: Description, max_effort: Size = default_max_effort) -> Int fails Refusal {
  claim if succeeds and not game.has_symmetry() {
    result == exact_total(Plan(game, max_effort), game.players)
  }

  claim if not game.has_symmetry() and fails :overflow {
    exact_total(Plan(game, max_effort), game.players) > Int.max_value()
  }

  if game.has_symmetry() { survey_families(game, max_effort).1 } else { survey(game, max_effort).1 }
}
