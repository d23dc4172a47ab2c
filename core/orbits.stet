// Sorts the ways to put identical pieces on one orbit into families.
//
// An orbit is the squares that some symmetries take one square, its start, to. How they move those
// squares depends only on which of them leave the start alone, so many orbits have one Shape.

import ./combined_symmetries {
  CombinedSymmetries, Stabilizer, SymmetryId, identity, max_symmetries,
}
import ./subsets { each_bit }

// Which of an orbit's squares have a piece. Bit n is where the shape's nth mover takes the start.
pub type Pattern = u16

pub type Shape {
  pub readonly movers: List<SymmetryId>,

  // For each square, the symmetries that leave it alone.
  pub readonly stabilizers: List<Stabilizer>,

  // These are sorted by outcome, and so by how many pieces they have.
  pub readonly classes: List<Class>,
  actions: List<Action>,
}

// How one symmetry moves the bits of a pattern.
data Action { id: SymmetryId, bits: List<Size> }

// All that the rest of the board needs to know about a pattern.
pub data Outcome {
  count: Size,
  stabilizer: Stabilizer,

  // For each piece, which of the pattern's own symmetries leave it alone. These are sorted.
  pieces: List<Stabilizer>,
}

Outcome is Ordered

// The lowest pattern of each family that has this outcome, in rising order.
pub data Class { outcome: Outcome, patterns: List<Pattern> }

// The shape of an orbit under the symmetries `acting`, of which `fixing` leave the start alone.
pub fn Shape.new(symmetries: CombinedSymmetries, acting: Stabilizer, fixing: Stabilizer) -> Shape {
  var movers = List<SymmetryId>(), bit_of = [Size(0); max_symmetries], unseen = acting
  while unseen != 0 {
    mover = u8(unseen.trailing_zeros())
    each_bit(fixing, id => {
      same = symmetries.product(u8(id), mover)
      bit_of[same] = movers.size
      unseen &= ~(u16(1) << same)
    })

    movers.push(mover)
  }

  var actions = List<Action>()
  each_bit(acting, id => {
    bits = movers.map(mover => bit_of[symmetries.product(mover, u8(id))])
    actions.push(Action { id: u8(id), bits })
  })

  stabilizers = List.filled_by(movers.size, bit => stabilizer_of(u16(1) << bit, actions))
  Shape { classes: classes_of(actions, stabilizers), movers, stabilizers, actions }
}

fn classes_of(actions: [Action], stabilizers: [Stabilizer]) -> List<Class> {
  var patterns = Map<Outcome, List<Pattern>>(), is_seen = List.filled(1 << stabilizers.size, false)
  for at in 0..is_seen.size {
    if is_seen[at] { continue }
    pattern = u16(at)
    for action in actions { is_seen[action.moved(pattern)] = true }

    stabilizer = stabilizer_of(pattern, actions)
    var pieces = List<Stabilizer>()
    each_bit(pattern, bit => pieces.push(stabilizers[bit] & stabilizer))
    outcome = Outcome { count: pieces.size, stabilizer, pieces: pieces.sorted() }
    patterns.get_or_insert(outcome, []).push(pattern)
  }

  patterns.keys().sorted().map(outcome => Class { patterns: patterns[outcome], outcome })
}

fn stabilizer_of(pattern: Pattern, actions: [Action]) -> Stabilizer {
  u16(actions.sum(action => u16(action.moved(pattern) == pattern) << action.id))
}

fn Action.moved(self, pattern: Pattern) -> Pattern {
  var moved: Pattern = 0
  each_bit(pattern, bit => { moved |= u16(1) << @bits[bit] })
  moved
}

// Where a pattern's family is among the classes, a symmetry that takes it to the lowest member, and
// those that leave that member as it is.
pub data Reading {
  class: u16 = 0,
  rank: u16 = 0,
  to_lowest: SymmetryId = identity,
  stabilizer: Stabilizer = 0,
}

// Returns each pattern's reading. One that's already the lowest gets the identity.
pub fn Shape.readings(self, symmetries: CombinedSymmetries) -> List<Reading> {
  var readings = List.filled(1 << @movers.size, Reading {})
  for index, class in @classes {
    for rank, lowest in class.patterns {
      for action in reverse @actions {
        readings[action.moved(lowest)] = Reading {
          class: u16(index),
          rank: u16(rank),
          to_lowest: symmetries.inverse(action.id),
          stabilizer: class.outcome.stabilizer,
        }
      }
    }
  }

  readings
}
