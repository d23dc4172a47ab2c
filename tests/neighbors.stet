// Makes small changes to positions, for the tests and the scripts.
import numbering { Position }
import random

// Adds, removes or moves a piece, changes a reserve, or does one of each. The result often isn't
// allowed.
pub fn neighbor(position: Position, edit rng: random.Rng) -> Position {
  var changed = copy position
  group = rng.below(position.group_count)
  if rng.below(2) == 0 and rng.choice(position.squares(group)) is some(from) {
    changed.remove(group, from)
  }

  to = rng.below(position.board_size)
  if rng.below(2) == 0 and not changed.has(group, to) { changed.place(group, to) }

  held = position.reserve(group)
  match rng.below(16) {
    0..=3 => changed.set_reserve(group, rng.below(held + 3))
    4 => changed.set_reserve(group, max(held - 1, 0))
    5 => changed.set_reserve(group, held + 1)
    6 => changed.set_reserve(group, held + 16)  // This leaves the bits that are held inline alone.
    else => {}
  }

  changed
}
