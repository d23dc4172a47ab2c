// Converts the positions of a game that has symmetries to their families' numbers, and back.
//
// Its Tables have a node for each stage of a FamilyPlan, and the usual formula. Finding a number
// moves the position as it goes, so that each orbit has the lowest pattern of its family. At the
// end, it has become the stored member.

import ./family_plan { FamilyPlan, Frontier }
import ./layout { Layout, Word }
import ./orbits { Pattern, Reading, Shape }
import ./position { Position, board_slot }
import ./subsets { Run, each_bit, rank_of, with_rank }
import ./symmetries { Stabilizer, Symmetries, SymmetryId, identity }
import ./symmetry { Symmetry }
import ./tables { Choice, Edge, Fork, Future, Node, Tables, add_node, end }

pub type FamilyConverter {
  symmetries: Symmetries,
  layout: Layout,
  spots: List<Spot>,
  reserveless: List<Size>,  // The groups that have no step for their reserve.
  tables: Tables,
  orbits: List<Orbit>,
  orbit_at: List<u16?>,  // By a node's first edge, the orbit that it decides on, if any.
}

// Where a step's pieces are, in the layout's words. A step for the reserve has no squares.
type Spot { group: Size, slot: Size, word: Size, squares: u64 }

// The orbits of one shape. For each word, `starts` has the squares that one can start at.
type Orbit { shape: Shape, readings: List<Reading>, starts: List<u64> }

// The plan's total has to fit in an Int.
pub fn FamilyConverter.new(plan: FamilyPlan, group_count: Size) -> FamilyConverter {
  var spots = List<Spot>(), has_reserve = List.filled(group_count, false)
  for step in plan.steps {
    group = step.rules.group
    if step.region is some(region) {
      slot = board_slot(group, region.word, group_count)
      spots.push(Spot { group, slot, word: region.word, squares: region.squares })
    } else {
      spots.push(Spot { group, slot: 0, word: 0, squares: 0 })
      has_reserve[group] = true
    }
  }

  orbits = plan.shapes.map(((acting, fixing), shape) => Orbit {
    shape,
    readings: shape.readings(plan.symmetries),
    starts: plan.layout.words.map(word => word.bits_where(all => (all & acting) == fixing)),
  })

  (tables, orbit_at) = tables_for(plan)
  groups = List<Size>.filled_by(group_count, group => group)
  FamilyConverter {
    symmetries: plan.symmetries,
    layout: plan.layout,
    spots,
    reserveless: groups.filter(group => not has_reserve[group]),
    tables,
    orbits,
    orbit_at,
  }
}

// A stage, by its id, and the choices there.
type Visit { id: Size, orbit: u16?, fork: Fork }

fn tables_for(plan: FamilyPlan) -> (Tables, List<u16?>) {
  var ids = Frontier<Size>.new(), id_count: Size = 1, visits = List<Visit>()
  _ = ids.get_or_insert(plan.start else return (Tables { root: end, edges: [] }, []), 0)
  while ids.pop() is some(layer) {
    for stage, id in layer {
      if stage.at == plan.steps.size { continue }

      choices = plan.choices(stage)
      var fork = List<Choice>()
      for choice in choices.least..choices.most + 1 {
        (ways, after) = plan.after(stage, choice)
        next: Size = ids.get_or_insert(after, id_count)
        if next == id_count { id_count += 1 }
        fork.push(Choice { pieces: choice, ways, next })
      }

      visits.push(Visit { id, orbit: choices.shape.map(shape => u16(shape)), fork })
    }
  }

  // A stage that wasn't visited is after the last step, and has just one ending.
  var futures = List.filled(id_count, Future { node: end, endings: 1 })
  var edges = List<Edge>(), orbit_at = List<u16?>()
  for visit in reverse visits {
    future = add_node(edit edges, visit.fork, futures)
    futures[visit.id] = future
    orbit_at.grow_to(edges.size, visit.orbit)
  }

  (Tables { root: futures[0].node, edges }, orbit_at)
}

// A position's number among those of its turn, a symmetry that takes it to the stored member, and
// the symmetries that leave that member as it is.
pub data Found { number: Int, to_stored: SymmetryId, stabilizer: Stabilizer }

pub fn FamilyConverter.family_size(self, found: Found) -> Int {
  @symmetries.all.size / found.stabilizer.count_ones()
}

pub fn FamilyConverter.symmetry_to_stored(self, found: Found) -> Symmetry {
  @symmetries.all[found.to_stored]
}

// The position has to have the game's shape, and the game has to have a position.
pub simd fn FamilyConverter.find(self, position: Position) -> Found? {
  if position.has_any_reserve() and @reserveless.any(group => position.reserve(group) != 0) {
    return none
  }

  slot_count = position.group_count * @layout.words.size
  with_zeros(slot_count + @layout.words.size, (edit words) => {
    @layout.read(position, edit words[..slot_count])
    @add_steps(position, edit words[..slot_count], edit words[slot_count..])
  })
}

// Each step takes its pieces out of `unread`. `occupied` has them as they are in the stored member.
inline fn FamilyConverter.add_steps(
  self,
  position: Position,
  edit unread: [u64],
  edit occupied: [u64],
) -> Found? {
  var number = 0, node = @tables.root, to_stored = identity, stabilizer = @symmetries.whole()
  for at, spot in @spots {
    var count = 0, rank = 0
    if spot.squares == 0 {
      count = position.reserve(spot.group)
    } else {
      word = @layout.words[spot.word]
      var pieces = word.moved(to_stored, unread[spot.slot] & spot.squares)
      var ahead = spot.squares & ~occupied[spot.word]
      unread[spot.slot] &= ~spot.squares
      if (pieces & ~ahead) != 0 { return none }

      while @orbit_at[node.first_edge] is some(id) {
        orbit = @orbits[id]
        reading = orbit.read(word, pieces, orbit.start(spot.word, ahead), edit ahead)
        edge = try @edge_for(node, reading.class, is_last: false)
        number += edge.offset + Int(reading.rank) * edge.weight.value
        node = edge.next
        stabilizer = reading.stabilizer
        if reading.to_lowest != identity {
          pieces = word.moved(reading.to_lowest, pieces)
          to_stored = @symmetries.product(to_stored, reading.to_lowest)
        }
      }

      occupied[spot.word] |= pieces
      count = (pieces & ahead).count_ones()
      rank = rank_of(pieces & ahead, ahead)
    }

    edge = try @edge_for(node, count, is_last: at + 1 == @spots.size)
    number += edge.offset + rank * edge.weight.value
    node = edge.next
  }

  if unread.any(stray => stray != 0) { return none }
  Found { number, to_stored, stabilizer }
}

// A dead end has no numbers of its own, so it's refused before a rank there can overflow.
inline fn FamilyConverter.edge_for(self, node: Node, choice: Int, is_last: Bool) -> read Edge? {
  if not (0 <= choice - node.least < node.edge_count) { return none }
  edge = @tables.edges[node.first_edge + choice - node.least]
  if edge.next.edge_count == 0 and not is_last { return none }
  edge
}

// Where the next of these orbits starts.
inline fn Orbit.start(self, word: Size, ahead: u64) -> Int {
  (ahead & @starts[word]).trailing_zeros()
}

// Reads one orbit's pieces, and takes its squares out of `ahead`.
inline fn Orbit.read(self, word: Word, pieces: u64, start: Int, edit ahead: u64) -> Reading {
  var pattern = 0
  for at, mover in @shape.movers {
    bit = word.image(mover, start)
    pattern |= Int((pieces >> bit) & 1) << at
    ahead &= ~(u64(1) << bit)
  }

  @readings[pattern]
}

// Returns a pattern's pieces on one orbit, and takes the orbit's squares out of `ahead`.
inline fn Orbit.write(self, word: Word, pattern: Pattern, start: Int, edit ahead: u64) -> u64 {
  var pieces: u64 = 0
  for at, mover in @shape.movers {
    bit = word.image(mover, start)
    pieces |= u64((pattern >> at) & 1) << bit
    ahead &= ~(u64(1) << bit)
  }

  pieces
}

// Overwrites the pieces of a position that has the game's shape with the stored member's, and
// returns the run that it's in.
pub simd fn FamilyConverter.load_run(self, number: Int, edit position: Position) -> Run {
  position.clear()
  with_zeros(@layout.words.size, (edit occupied) => {
    var left = number, node = @tables.root, run = Run {}
    for spot in @spots {
      var ahead = spot.squares & ~occupied[spot.word], pieces: u64 = 0
      while @orbit_at[node.first_edge] is some(id) {
        orbit = @orbits[id]
        (class, rank, _) = @follow(edit node, edit left)
        pattern = orbit.shape.classes[class].patterns[rank]
        start = orbit.start(spot.word, ahead)
        pieces |= orbit.write(@layout.words[spot.word], pattern, start, edit ahead)
      }

      (count, rank, is_fastest) = @follow(edit node, edit left)
      if spot.squares == 0 {
        position.set_reserve(spot.group, count)
      } else if count > 0 or pieces != 0 {
        subset = with_rank(rank, count, ahead)
        occupied[spot.word] |= pieces | subset
        @layout.write(spot.group, spot.word, pieces | subset, edit position)

        // A run is in a position's own words, which are only the layout's if there's just one.
        is_run = is_fastest and @layout.words.size == 1
        run = Run { slot: spot.group, pieces: if is_run { subset } else { 0 }, free: ahead }
      }
    }

    run
  })
}

// Takes the edge that holds what's left of a number. Returns its choice, the rank within that, and
// whether the next rank would have the next number.
inline fn FamilyConverter.follow(self, edit node: Node, edit left: Int) -> (Int, Int, Bool) {
  at = @tables.edge_holding(node, left)
  edge = @tables.edges[node.first_edge + at]
  choice = node.least + at
  (rank, rest) = edge.weight.divide(left - edge.offset)
  left = rest
  node = edge.next
  (choice, rank, edge.weight.value == 1)
}

// Lends some words to work in. A real game's are on the stack.
inline fn with_zeros<T: Owned>(size: Size, work: fn(edit [u64]) -> T) -> T {
  var small = [u64(0); 24]
  if size <= small.size { return work(edit small[..size]) }

  var large = List.filled(size, u64(0))
  work(edit large[..])
}
