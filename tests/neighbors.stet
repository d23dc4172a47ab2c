// Makes small changes to positions, for the tests and the scripts.
import numbering { Position }
import random

// Adds, removes or moves a piece, or changes a reserve. The result often isn't allowed.
pub fn neighbor(position: Position, edit rng: random.Rng) -> Position {
  var changed = copy position
  group = rng.below(position.group_count)
  if rng.below(2) == 0 and rng.choice(position.squares(group)) is some(from) {
    changed.remove(group, from)
  }

  to = rng.below(position.board_size)
  if rng.below(2) == 0 and not changed.has(group, to) { changed.place(group, to) }
  if rng.below(4) == 0 {
    changed.set_reserve(group, rng.below(position.reserve(group) + 3))
  }

  changed
}
