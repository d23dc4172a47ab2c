// Converts any game's positions to numbers and back, straight from its Tables, which have the
// formula. Games that aren't compact have no faster way.

import ./plan { Step }
import ./position { Position, board_slot }
import ./subsets { Run, rank_of, with_rank }
import ./tables { Tables }

// Where a step's pieces are. A step for the reserve has no squares.
type Spot { group: Size, slot: Size, word: Size, squares: u64 }

pub type GeneralConverter {
  spots: List<Spot>,
  tables: Tables,
  forbidden: List<(Size, u64)>,  // Each slot that has squares which no step looks at, and those.
  reserveless: List<Size>,       // The groups that have no step for their reserve.
}

pub fn GeneralConverter.new(
  steps: [Step],
  take tables: Tables,
  empty: Position,
) -> GeneralConverter {
  var seen = List.filled(empty.group_count * empty.word_count, u64(0))
  var has_reserve = List.filled(empty.group_count, false), spots = List<Spot>()
  for step in steps {
    if step.region is some(region) {
      slot = board_slot(step.group, region.word, empty.group_count)
      spots.push(Spot { group: step.group, slot, word: region.word, squares: region.squares })
      seen[slot] |= region.squares
    } else {
      spots.push(Spot { group: step.group, slot: 0, word: 0, squares: 0 })
      has_reserve[step.group] = true
    }
  }

  // A position never has a piece off the board, so a slot that's seen in full needs no test.
  var forbidden = List<(Size, u64)>()
  for slot, squares in seen {
    if squares.count_ones() < empty.squares_in(slot / empty.group_count) {
      forbidden.push((slot, ~squares))
    }
  }

  groups = List<Size>.filled_by(empty.group_count, group => group)
  GeneralConverter {
    spots,
    tables,
    forbidden,
    reserveless: groups.filter(group => not has_reserve[group]),
  }
}

// Returns a position's number among those of its turn. It has to have the game's shape, and the
// game has to have a position.
pub simd fn GeneralConverter.number_of(self, position: Position) -> Int? {
  if @forbidden.any(((slot, squares)) => (position.board(slot) & squares) != 0) { return none }
  if position.has_any_reserve() and @reserveless.any(group => position.reserve(group) != 0) {
    return none
  }

  with_empty_board(position.word_count, (edit occupied) => {
    var number = 0, node = @tables.root
    for spot in @spots {
      var count = 0, rank = 0
      if spot.squares != 0 {
        pieces = position.board(spot.slot) & spot.squares
        if (pieces & occupied[spot.word]) != 0 { return none }
        count = pieces.count_ones()
        rank = rank_of(pieces, spot.squares & ~occupied[spot.word])
        occupied[spot.word] |= pieces
      } else {
        count = position.reserve(spot.group)
      }

      choice = count - node.least
      if not (0 <= choice < node.edge_count) { return none }
      edge = @tables.edges[node.first_edge + choice]
      number += edge.offset + rank * edge.weight.value
      node = edge.next
    }

    some(number)
  })
}

// Overwrites the pieces of a position that has the game's shape, and returns the run that it's in.
pub simd fn GeneralConverter.load_run(self, number: Int, edit position: Position) -> Run {
  position.clear()
  with_empty_board(position.word_count, (edit occupied) => {
    var left = number, node = @tables.root, run = Run {}
    for spot in @spots {
      choice = @tables.edge_holding(node, left)
      edge = @tables.edges[node.first_edge + choice]
      count = node.least + choice
      left -= edge.offset
      node = edge.next
      if spot.squares == 0 {
        position.set_reserve(spot.group, count)
      } else if count > 0 {
        (rank, rest) = edge.weight.divide(left)
        free = spot.squares & ~occupied[spot.word]
        pieces = with_rank(rank, count, free)
        occupied[spot.word] |= pieces
        position.board(spot.slot) |= pieces
        left = rest
        run = Run { slot: spot.slot, pieces: if edge.weight.value == 1 { pieces } else { 0 }, free }
      }
    }

    run
  })
}

// Lends a set of squares to work in. For a board of up to 512 squares, it's on the stack.
inline fn with_empty_board<T: Owned>(word_count: Size, work: fn(edit [u64]) -> T) -> T {
  var small = [u64(0); 8]
  if word_count <= small.size { return work(edit small[..]) }

  var large = List.filled(word_count, u64(0))
  work(edit large[..])
}
