// Converts any game's positions to numbers and back, straight from its Tables, which have the
// formula. Games that aren't compact have no faster way.

import ./plan { Step }
import ./position { Position, board_slot }
import ./subsets { Run, rank_of, with_rank }
import ./tables { Tables }

pub type GeneralConverter {
  steps: List<Step>,
  tables: Tables,
  forbidden: List<u64>,     // For each slot of a position, the bits that no step looks at.
  reserveless: List<Size>,  // The groups that have no step for their reserve.
}

pub fn GeneralConverter.new(
  take steps: List<Step>,
  take tables: Tables,
  empty: Position,
) -> GeneralConverter {
  var forbidden = List.filled(empty.group_count * empty.word_count, u64.max_value())
  var has_reserve = List.filled(empty.group_count, false)
  for step in steps {
    if step.region is some(region) {
      forbidden[board_slot(step.group, region.word, empty.group_count)] &= ~region.squares
    } else {
      has_reserve[step.group] = true
    }
  }

  groups = List<Size>.filled_by(empty.group_count, group => group)
  GeneralConverter {
    steps,
    tables,
    forbidden,
    reserveless: groups.filter(group => not has_reserve[group]),
  }
}

// Returns a position's number among those of its turn. It has to have the game's shape, and the
// game has to have a position.
pub simd fn GeneralConverter.number_of(self, position: Position) -> Int? {
  var strays: u64 = 0
  for slot, bits in @forbidden { strays |= position.board(slot) & bits }
  if strays != 0 { return none }
  if position.reserves != 0 or not position.spill.is_empty() {
    if @reserveless.any(group => position.reserve(group) != 0) { return none }
  }

  with_empty_board(position.word_count, (edit occupied) => {
    var number = 0, node = @tables.root
    for step in @steps {
      var count = 0, rank = 0
      if step.region is some(region) {
        pieces = position.bits(step.group, region.word) & region.squares
        if (pieces & occupied[region.word]) != 0 { return none }
        count = pieces.count_ones()
        rank = rank_of(pieces, region.squares & ~occupied[region.word])
        occupied[region.word] |= pieces
      } else {
        count = position.reserve(step.group)
      }

      choice = count - node.least
      if not (0 <= choice < node.edge_count) { return none }
      edge = @tables.edges[node.first_edge + choice]
      number += edge.offset + rank * edge.weight.value
      node = edge.next
    }

    some(number)
  })
}

// Overwrites the pieces of a position that has the game's shape, and returns the run that it's in.
pub simd fn GeneralConverter.load_run(self, number: Int, edit position: Position) -> Run {
  position.clear()
  with_empty_board(position.word_count, (edit occupied) => {
    var left = number, node = @tables.root, run = Run {}
    for step in @steps {
      choice = @tables.edge_holding(node, left)
      edge = @tables.edges[node.first_edge + choice]
      left -= edge.offset
      if step.region is some(region) {
        (rank, rest) = edge.weight.divide(left)
        free = region.squares & ~occupied[region.word]
        pieces = with_rank(rank, node.least + choice, free)
        occupied[region.word] |= pieces
        slot = board_slot(step.group, region.word, position.group_count)
        position.board(slot) |= pieces
        left = rest
        if pieces != 0 {
          run = Run { slot, pieces: if edge.weight.value == 1 { pieces } else { 0 }, free }
        }
      } else {
        position.set_reserve(step.group, node.least + choice)
      }

      node = edge.next
    }

    run
  })
}

// Lends a set of squares to work in. For a board of up to 512 squares, it's on the stack.
inline fn with_empty_board<T: Owned>(word_count: Size, work: fn(edit [u64]) -> T) -> T {
  var small = [u64(0); 8]
  if word_count <= small.size { return work(edit small[..]) }

  var large = List.filled(word_count, u64(0))
  work(edit large[..])
}
