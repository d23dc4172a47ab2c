// A plain version of what families are and how many there are, for the tests and the scripts. It
// uses the package's types and none of its logic.
import numbering { Description, Position }
import ./rules { admits, bounds_of, squares_of }

// All that the listed symmetries combine into, each as where it takes every square.
pub fn all_symmetries(game: Description) -> List<List<Int>> {
  var all: List<List<Int>> = [List.filled_by(game.board_size, square => square)], done = 0
  while done < all.size {
    for listed in game.symmetries {
      all.push_unique(all[done].map(square => Int(listed.squares[square])))
    }

    done += 1
  }

  all
}

pub fn family_of(position: Position, symmetries: [List<Int>]) -> List<Position> {
  var family = List<Position>()
  for symmetry in symmetries {
    var image = copy position
    for group in 0..position.group_count {
      for square in position.squares(group) { image.remove(group, square) }
      for square in position.squares(group) { image.place(group, symmetry[square]) }
    }

    family.push_unique(image)
  }

  family
}

// By Burnside's lemma, there are as many families as the average symmetry leaves positions alone.
pub fn family_count(game: Description) -> i128 {
  symmetries = all_symmetries(game)
  var sum: i128 = 0
  for symmetry in symmetries { sum += positions_fixed_by(symmetry, game) }
  sum * i128(game.players) / i128(symmetries.size)
}

// In such a position, each of the symmetry's cycles is empty or is filled by one group.
fn positions_fixed_by(symmetry: [Int], game: Description) -> i128 {
  sets = List.filled_by(game.groups.size, group => Set.of(squares_of(game, group)))
  var ways = Map.of_pairs([(List.filled(game.groups.size, 0), i128(1))])
  for cycle in cycles_of(symmetry) {
    for counts, count in copy ways {
      for index, group in game.groups {
        more = with_more(counts, index, cycle.size)
        if sets[index].has(cycle[0]) and more[index] <= bounds_of(group.pieces).1 {
          ways.get_or_insert(more, 0) += count
        }
      }
    }
  }

  for index, group in game.groups {
    (least, most) = bounds_of(group.reserve)
    for counts, count in replace(edit ways, Map()) {
      for held in least..=most {
        more = with_more(counts, index, held)
        if admits(group.pieces, more[index]) { ways.get_or_insert(more, 0) += count }
      }
    }
  }

  var fixed: i128 = 0
  for counts, count in ways {
    if game.pools.all(
      pool => admits(pool.pieces, Set.of(pool.groups).keys().sum(at => counts[at]))
    ) {
      fixed += count
    }
  }

  fixed
}

fn with_more(counts: [Int], group: Int, pieces: Int) -> List<Int> {
  var more = copy counts
  more[group] += pieces
  more
}

fn cycles_of(symmetry: [Int]) -> List<List<Int>> {
  var cycles = List<List<Int>>()
  for first in 0..symmetry.size {
    var cycle: List<Int> = [first]
    while symmetry[cycle[cycle.size - 1]] != first { cycle.push(symmetry[cycle[cycle.size - 1]]) }
    if cycle.min() == first { cycles.push(cycle) }
  }

  cycles
}
