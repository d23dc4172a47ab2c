// Laws about several calls. This file is only here for its proofs.

import ./position { Position }

// Whichever of two identical pieces goes on which square, the position is the very same value, so
// nothing that's computed from it can differ.
pub fn swapping_changes_nothing(start: Position, group: Int, a: Int, b: Int) -> Bool {
  claim result

  var straight = copy start, swapped = copy start
  straight.place(group, a)
  straight.place(group, b)
  swapped.place(group, b)
  swapped.place(group, a)
  proof bits_commute(start.bits(group, a / 64), u64(1) << (a % 64), u64(1) << (b % 64))
  straight == swapped
}

proof fn bits_commute(word: u64, a: u64, b: u64) { claim ((word | a) | b) == ((word | b) | a) }
