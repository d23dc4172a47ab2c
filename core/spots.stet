// What general.stet and families.stet share, as they go through a position one step at a time.

import ./plan { Region }
import ./position { Position, board_slot }

// Where a step's pieces are. A step for the reserve has no squares.
pub data Spot { group: Size, slot: Size, word: Size, squares: u64 }

pub fn Spot.new(group: Size, region: Region?, group_count: Size) -> Spot {
  Region { word, squares, .. } = region else return Spot { group, slot: 0, word: 0, squares: 0 }
  Spot { group, slot: board_slot(group, word, group_count), word, squares }
}

// The groups that have no step for their reserve, and so may have nothing in it.
pub type Reserveless { groups: List<Size> }

pub fn Reserveless.new(spots: [Spot], group_count: Size) -> Reserveless {
  var has_reserve = List.filled(group_count, false)
  for spot in spots {
    if spot.squares == 0 { has_reserve[spot.group] = true }
  }

  groups = List<Size>.filled_by(group_count, group => group)
  Reserveless { groups: groups.filter(group => not has_reserve[group]) }
}

pub inline fn Reserveless.hold_any(self, position: Position) -> Bool {
  position.has_any_reserve() and @groups.any(group => position.reserve(group) != 0)
}

// Lends at least `size` words to work in. They're on the stack if `stack_size` is enough.
pub inline fn with_zeros<stack_size, T: Owned>(size: Size, work: fn(edit [u64]) -> T) -> T {
  var small = [u64(0); stack_size]
  if size <= stack_size { return work(edit small[..]) }

  var large = List.filled(size, u64(0))
  work(edit large[..])
}
