// Converts the positions of a game that has symmetries to their families' numbers, and back.
//
// Its Tables have a node for each stage of a FamilyPlan, and the usual formula. Finding a number
// moves the position as it goes, so that each orbit has the lowest pattern of its family. At the
// end, it has become the stored member.

import ./combined_symmetries { CombinedSymmetries, Stabilizer, SymmetryId, identity }
import ./family_plan { FamilyPlan, Frontier }
import ./layout { Layout, Word }
import ./orbits { Pattern, Reading, Shape }
import ./position { Position }
import ./spots { Reserveless, Spot, with_zeros }
import ./subsets { Run, each_bit, rank_of, with_rank }
import ./symmetry { Symmetry }
import ./tables { Choice, Edge, Fork, Future, Node, Tables, add_node, end }

// This is enough for a real game's groups and board.
const stack_words = 24

pub type FamilyConverter {
  symmetries: CombinedSymmetries,
  layout: Layout,
  spots: List<Spot>,  // These are in the layout's words.
  reserveless: Reserveless,
  tables: Tables,
  shapes: List<Shape>,
  readings: List<List<Reading>>,  // For each shape and pattern.
  orbits: List<Orbits>,
  orbits_at: List<u32?>,  // By a node's first edge, the orbits that it takes the next of, if any.
}

// One word's orbits of one shape.
type Orbits {
  shape: Size,
  starts: u64 = 0,
  squares: [u64; 64] = [0; 64],       // For each start, its orbit's squares.
  patterns: [Pattern; 64] = [0; 64],  // For each of those squares, the pattern that has just it.
}

// Of an orbit's squares that have the shape's stabilizer, the lowest is its start.
fn Orbits.new(plan: FamilyPlan, word: Word, shape: Size) -> Orbits {
  (acting, fixing) = plan.shapes.key_at(shape)
  var orbits = Orbits { shape }, left = word.bits_where(all => (all & acting) == fixing)
  while left != 0 {
    start = left.trailing_zeros()
    for at, mover in plan.shapes.value_at(shape).movers {
      orbits.squares[start] |= u64(1) << word.image(mover, start)
      orbits.patterns[word.image(mover, start)] = u16(1) << at
    }

    orbits.starts |= u64(1) << start
    left &= ~orbits.squares[start]
  }

  orbits
}

// The plan's total has to fit in an Int.
pub fn FamilyConverter.new(plan: FamilyPlan, group_count: Size) -> FamilyConverter {
  spots = plan.steps.map(step => Spot(step.rules.group, step.region, group_count))
  var used = Map<(Size, Size), Size>()
  (tables, orbits_at) = tables_for(plan, edit used)
  FamilyConverter {
    symmetries: plan.symmetries,
    layout: plan.layout,
    reserveless: Reserveless(spots, group_count),
    spots,
    tables,
    shapes: plan.shapes.values(),
    readings: plan.shapes.map((_, shape) => shape.readings(plan.symmetries)),
    orbits: used.keys().map(((word, shape)) => Orbits(plan, plan.layout.words[word], shape)),
    orbits_at,
  }
}

// A stage, by its id, and the choices there.
type Visit { id: Size, orbits: u32?, fork: Fork }

// Also returns `orbits_at`, whose indexes are into the words and shapes that it adds to `used`.
fn tables_for(plan: FamilyPlan, edit used: Map<(Size, Size), Size>) -> (Tables, List<u32?>) {
  var ids = Frontier<Size>.new(), id_count: Size = 1, visits = List<Visit>()
  _ = ids.get_or_insert(plan.start else return (Tables { root: end, edges: [] }, []), 0)
  while ids.pop() is some(layer) {
    for stage, id in layer {
      if stage.at == plan.steps.size { continue }

      choices = plan.choices(stage)
      var fork = List<Choice>()
      for choice in choices.least..choices.most + 1 {
        (ways, after) = plan.after(stage, choice)
        next: Size = ids.get_or_insert(after, id_count)
        if next == id_count { id_count += 1 }
        fork.push(Choice { pieces: choice, ways, next })
      }

      var orbits: u32? = none
      if choices.shape is some(shape) and plan.steps[stage.at].region is some(region) {
        unused_index = used.size
        orbits = u32(used.get_or_insert((region.word, shape), unused_index))
      }

      visits.push(Visit { id, orbits, fork })
    }
  }

  // A stage that wasn't visited is after the last step, and has just one ending.
  var futures = List.filled(id_count, Future { node: end, endings: 1 })
  var edges = List<Edge>(), orbits_at = List<u32?>()
  for visit in reverse visits {
    future = add_node(edit edges, visit.fork, futures)
    futures[visit.id] = future
    orbits_at.grow_to(edges.size, visit.orbits)
  }

  (Tables { root: futures[0].node, edges }, orbits_at)
}

// A position's number among those of its turn, a symmetry that takes it to the stored member, and
// the symmetries that leave that member as it is.
pub data Found { number: Int, to_stored: SymmetryId, stabilizer: Stabilizer }

pub fn FamilyConverter.family_size(self, found: Found) -> Int {
  @symmetries.all.size / found.stabilizer.count_ones()
}

pub fn FamilyConverter.symmetry_to_stored(self, found: Found) -> Symmetry {
  @symmetries.all[found.to_stored]
}

// The position has to have the game's shape, and the game has to have a position.
pub simd fn FamilyConverter.find(self, position: Position) -> Found? {
  if @reserveless.hold_any(position) { return none }

  slot_count = position.group_count * @layout.words.size
  with_zeros<stack_words, Found?>(slot_count + @layout.words.size, (edit words) => {
    @layout.read(position, edit words[..slot_count])
    @add_steps(position, edit words[..slot_count], edit words[slot_count..])
  })
}

// Each step takes its pieces out of `unread`. `occupied` has them as they are in the stored member.
inline fn FamilyConverter.add_steps(
  self,
  position: Position,
  edit unread: [u64],
  edit occupied: [u64],
) -> Found? {
  var number = 0, node = @tables.root, to_stored = identity, stabilizer = @symmetries.whole()
  for at, spot in @spots {
    var count = 0, rank = 0
    if spot.squares == 0 {
      count = position.reserve(spot.group)
    } else {
      word = @layout.words[spot.word]
      var pieces = word.moved(to_stored, unread[spot.slot] & spot.squares)
      var ahead = spot.squares & ~occupied[spot.word]
      unread[spot.slot] &= ~spot.squares
      if (pieces & ~ahead) != 0 { return none }

      while @orbits_at[node.first_edge] is some(id) {
        orbits = @orbits[id]
        here = pieces & orbits.squares[orbits.take_next(edit ahead)]

        // Most orbits are empty. That's the first class, and adds nothing to the number.
        if here == 0 {
          node = (try @edge_for(node, 0, is_last: false)).next
          continue
        }

        reading = @readings[orbits.shape][orbits.pattern_of(here)]
        edge = try @edge_for(node, reading.class, is_last: false)
        number += edge.offset + Int(reading.rank) * edge.weight.value
        node = edge.next
        stabilizer = reading.stabilizer
        if reading.to_lowest != identity {
          pieces = word.moved(reading.to_lowest, pieces)
          to_stored = @symmetries.product(to_stored, reading.to_lowest)
        }
      }

      occupied[spot.word] |= pieces
      count = (pieces & ahead).count_ones()
      rank = rank_of(pieces & ahead, ahead)
    }

    edge = try @edge_for(node, count, is_last: at + 1 == @spots.size)
    number += edge.offset + rank * edge.weight.value
    node = edge.next
  }

  if unread.any(stray => stray != 0) { return none }
  Found { number, to_stored, stabilizer }
}

// A dead end has no numbers of its own, so it's refused before a rank there can overflow.
inline fn FamilyConverter.edge_for(self, node: Node, choice: Int, is_last: Bool) -> read Edge? {
  if not (0 <= choice - node.least < node.edge_count) { return none }
  edge = @tables.edges[node.first_edge + choice - node.least]
  if edge.next.edge_count == 0 and not is_last { return none }
  edge
}

// Returns where the next of these orbits starts, and takes its squares out of `ahead`.
inline fn Orbits.take_next(self, edit ahead: u64) -> Int {
  start = (ahead & @starts).trailing_zeros()
  ahead &= ~@squares[start]
  start
}

// The pieces have to be on one orbit.
inline fn Orbits.pattern_of(self, pieces: u64) -> Pattern {
  var pattern: Pattern = 0
  each_bit(pieces, bit => { pattern |= @patterns[bit] })
  pattern
}

// Overwrites the pieces of a position that has the game's shape with the stored member's, and
// returns the run that it's in.
pub simd fn FamilyConverter.load_run(self, number: Int, edit position: Position) -> Run {
  position.clear()
  with_zeros<stack_words, Run>(@layout.words.size, (edit words) => {
    edit occupied = words[..@layout.words.size]  // One test of a word's index then does for both.
    var left = number, node = @tables.root, run = Run {}
    for spot in @spots {
      var ahead = spot.squares & ~occupied[spot.word], pieces: u64 = 0
      while @orbits_at[node.first_edge] is some(id) {
        start = @orbits[id].take_next(edit ahead)
        if @leaves_orbit_empty(node, left) {
          node = @tables.edges[node.first_edge].next
          continue
        }

        shape = @shapes[@orbits[id].shape]
        (class, rank, _) = @follow(edit node, edit left)
        each_bit(shape.classes[class].patterns[rank], at => {
          pieces |= u64(1) << @layout.words[spot.word].image(shape.movers[at], start)
        })
      }

      (count, rank, is_fastest) = @follow(edit node, edit left)
      if spot.squares == 0 {
        position.set_reserve(spot.group, count)
      } else if count > 0 or pieces != 0 {
        subset = with_rank(rank, count, ahead)
        occupied[spot.word] |= pieces | subset
        @layout.write(spot.group, spot.word, pieces | subset, edit position)

        // A run is in a position's own words, which are only the layout's if there's just one.
        is_run = is_fastest and @layout.words.size == 1
        run = Run { slot: spot.group, pieces: if is_run { subset } else { 0 }, free: ahead }
      }
    }

    run
  })
}

// There's one way to leave an orbit empty, so its weight is how many numbers do.
inline fn FamilyConverter.leaves_orbit_empty(self, node: Node, left: Int) -> Bool {
  node.least == 0 and left < @tables.edges[node.first_edge].weight.value
}

// Takes the edge that holds what's left of a number. Returns its choice, the rank within that, and
// whether the next rank would have the next number.
inline fn FamilyConverter.follow(self, edit node: Node, edit left: Int) -> (Int, Int, Bool) {
  at = @tables.edge_holding(node, left)
  edge = @tables.edges[node.first_edge + at]
  choice = node.least + at
  (rank, rest) = edge.weight.divide(left - edge.offset)
  left = rest
  node = edge.next
  (choice, rank, edge.weight.value == 1)
}
