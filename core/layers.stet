// A compact game's tables, in a plain form that the fast converters are built from. A game is
// compact if its positions never allocate, its board fits in two words, and its tables are small.
//
// A layer is a step on the board, together with any step for the reserve that comes just before it.

import ./plan { Step }
import ./position { Position, board_slot, inline_reserve_bits, inline_reserve_limit, inline_slots }
import ./subsets { binomial, with_rank }
import ./tables { Node, Tables }

pub const max_words = 2
const max_edges = 1 << 14

pub type Slot = Int where 0 <= it < inline_slots
pub type WordIndex = Int where 0 <= it < max_words
pub type Shift = Int where 0 <= it < 64
pub type Board = [u64; max_words]

// A group that can't be on the board has a layer with no squares.
pub data Layer {
  group: Size,
  word: WordIndex,
  slot: Slot,
  squares: u64,
  junctions: List<Junction> = [],
}

// A state that a layer can start in. `room` is how many of the layer's squares are free there.
pub data Junction { room: Size, branches: List<Branch> }

// A choice that leads to some position. Its numbers are the `ways * weight` that start at `offset`.
pub data Branch {
  held: Size,   // The pieces that it puts in reserve.
  count: Size,  // The pieces that it puts on the board.
  offset: Int,
  ways: Int,
  weight: Int,
  next: Size,  // A junction of the next layer.
}

// Returns the layers, or none if the game isn't compact. It has to have a position.
pub fn layers_of(steps: [Step], tables: Tables, empty: Position) -> List<Layer>? {
  if empty.word_count > max_words or not empty.spill.is_empty() { return none }
  if tables.edges.size > max_edges { return none }

  var layers = List<Layer>()
  var arrivals: List<Arrival> = [Arrival { node: tables.root, occupied: [0, 0] }]
  var at = 0
  while at < steps.size {
    group = steps[at].group
    has_reserve = steps[at].region is none
    if has_reserve { at += 1 }

    var layer = Layer { group, word: 0, slot: group, squares: 0 }
    if at < steps.size and steps[at].group == group and steps[at].region is some(region) {
      slot = board_slot(group, region.word, empty.group_count)
      layer = Layer { group, word: region.word, slot, squares: region.squares }
      at += 1
    }

    arrivals = layer.add_junctions(tables, arrivals, has_reserve, is_last: at == steps.size)
    if layer.any_branch(branch => branch.held >= inline_reserve_limit) { return none }
    layers.push(layer)
  }

  layers
}

// A node, and the squares that are taken in one of the positions that reach it.
data Arrival { node: Node, occupied: Board }

// Adds a junction for each arrival, and returns the arrivals that start the next layer.
fn Layer.add_junctions(
  edit self,
  tables: Tables,
  arrivals: [Arrival],
  has_reserve: Bool,
  is_last: Bool,
) -> List<Arrival> {
  var next_arrivals = List<Arrival>(), indexes = Map<Node, Size>()
  for arrival in arrivals {
    free = @squares & ~arrival.occupied[@word]
    var junction = Junction { room: free.count_ones(), branches: [] }
    for first in exits(tables, arrival.node, has_reserve) {
      for second in exits(tables, first.node, @squares != 0) {
        if second.node.edge_count == 0 and not is_last { continue }

        next = indexes.get_or_insert(second.node, next_arrivals.size)
        if next == next_arrivals.size {
          var occupied = arrival.occupied
          occupied[@word] |= with_rank(0, second.count, free)
          next_arrivals.push(Arrival { node: second.node, occupied })
        }

        junction.branches.push(Branch {
          held: first.count,
          count: second.count,
          offset: first.offset + second.offset,
          ways: binomial(junction.room, second.count),
          weight: if @squares != 0 { second.weight } else { first.weight },
          next,
        })
      }
    }

    @junctions.push(junction)
  }

  next_arrivals
}

data Exit { count: Size, offset: Int, weight: Int, node: Node }

// Returns a node's edges. If the layer has no such step, there's one way on, which places nothing.
fn exits(tables: Tables, node: Node, has_step: Bool) -> List<Exit> {
  if not has_step { return [Exit { count: 0, offset: 0, weight: 1, node }] }

  List.filled_by(node.edge_count, choice => {
    edge = tables.edges[node.first_edge + choice]
    Exit {
      count: node.least + choice,
      offset: edge.offset,
      weight: edge.weight.value,
      node: edge.next,
    }
  })
}

pub fn Layer.any_branch(self, test: fn(Branch) -> Bool) -> Bool {
  @junctions.any(junction => junction.branches.any(branch => test(branch)))
}

// Returns the largest value that any branch has.
pub fn Layer.most(self, value: fn(Branch) -> Size) -> Size {
  var most: Size = 0
  for junction in @junctions {
    for branch in junction.branches { most = max(most, value(branch)) }
  }

  most
}

// Where the layer's group has its count in a position's `reserves`.
pub fn Layer.reserve_shift(self) -> Int { @group * inline_reserve_bits }
