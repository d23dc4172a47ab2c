// All that a game's listed symmetries combine into.

import ./description { Description, Refusal }
import ./symmetry { Symmetry }

pub const max_symmetries = 16

// An index into a game's symmetries.
pub type SymmetryId = u8 where it < max_symmetries
pub const identity: SymmetryId = 0

// The symmetries that leave something as it is, with a bit for each one's id.
pub type Stabilizer = u16

pub type CombinedSymmetries {
  // These are sorted, so the identity is first, and no id depends on how they were listed.
  pub readonly all: List<Symmetry>,
  products: [[SymmetryId; max_symmetries]; max_symmetries],
} where 1 <= all.size <= max_symmetries

// The description has to be valid.
pub fn CombinedSymmetries.new(game: Description) -> CombinedSymmetries fails Refusal {
  var all: List<Symmetry> = [Symmetry.identity(game.board_size)], done = 0
  while done < all.size {
    decreases max_symmetries - done

    for listed in game.symmetries {
      all.push_unique(combined(all[done], listed))
      if all.size > max_symmetries { fail :too_many_symmetries }
    }

    done += 1
  }

  all.sort_with((a, b) => a.squares < b.squares)
  var products = [[identity; max_symmetries]; max_symmetries]
  for first in 0..all.size {
    for second in 0..all.size {
      product =
        all.find(combined(all[first], all[second])) else panic("every combination was found")
      products[first][second] = u8(product)
    }
  }

  CombinedSymmetries { all, products }
}

fn combined(first: Symmetry, second: Symmetry) -> Symmetry {
  Symmetry { squares: first.squares.map(square => second.squares[square]) }
}

// The symmetry that does one and then the other.
pub inline fn CombinedSymmetries.product(
  self,
  first: SymmetryId,
  second: SymmetryId,
) -> SymmetryId {
  @products[first][second]
}

pub fn CombinedSymmetries.inverse(self, id: SymmetryId) -> SymmetryId {
  u8(@products[id].find(identity) else panic("every symmetry can be undone"))
}

pub inline fn CombinedSymmetries.whole(self) -> Stabilizer { u16((1 << @all.size) - 1) }

// The symmetries that pass a test.
fn CombinedSymmetries.those(self, test: fn(SymmetryId) -> Bool) -> Stabilizer {
  var passed: Stabilizer = 0
  for id in 0..@all.size { passed |= u16(test(u8(id))) << id }
  passed
}

pub fn CombinedSymmetries.fixing(self, square: Size) -> Stabilizer {
  @those(id => @all[id].squares[square] == square)
}
