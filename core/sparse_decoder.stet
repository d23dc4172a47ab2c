// Turns numbers into positions for a compact game that never has more than eight pieces on its
// board, with hardly a branch that depends on the number.
//
// The layers are gathered into a few batches, and each batch lists all of its placements. A
// placement gives each of its pieces as a place: how many squares below it are still empty when
// it's put down. The eight places are the bytes of one vector, so they're turned into squares
// together.

import ./divisor { Divisor }
import ./guide { Guide, Section }
import ./layers { Board, Branch, Layer, Slot, WordIndex }
import ./position { Position, inline_slots }
import ./subsets { Run, is_unbroken, with_rank }

const max_pieces = 8
const max_layers = 20  // A MenuKey holds a digit for each.

// The pieces' bytes, in the smallest vector that there is.
const lane_count = 16
type Lanes = [i8; lane_count]

// Each piece's slot, as an xor with the spare one.
type Slots = [u8; lane_count]

// The bytes that have no piece go to this slot, which is then emptied.
const spare_slot = inline_slots - 1

// A batch takes in another layer if that leaves it with no more placements than this.
const batch_size = 4096
const max_placements = 1 << 15
const cells_per_placement = 4

// A menu has the placements of one batch in one state, in the order of their numbers, and then one
// more that only marks the end. They start at `first`.
data Menu { first: u16 = 0, section: Section = Section {} }

data Placement { start: Int, places: u64, effect: u16 }

// What many placements have in common.
data Effect { slots: Slots, reserves: u64, next: Menu = Menu {}, run: RunSquares? }

// Where the pieces are that change fastest as the numbers go up.
data RunSquares { slot: Slot, word: WordIndex, squares: u64 }

// If a batch's placements all have the same weight, a division finds one.
type Batch = even(Divisor) | uneven

pub type SparseDecoder {
  batches: List<Batch> = [],  // This leaves out the last, whose placements have one number each.
  root: Menu = Menu {},
  placements: List<Placement> = [],
  effects: List<Effect> = [],
  guide: Guide = Guide(),
  spare_mask: u64,  // This keeps the spare slot if a game needs it for its own pieces.
}

// Overwrites the pieces of a position that has the game's shape and no spill.
pub simd fn SparseDecoder.load(self, number: Int, edit position: Position) {
  _ = @decode(number, edit position)
}

// The same, and also returns the run that the position is in.
pub simd fn SparseDecoder.load_run(self, number: Int, edit position: Position) -> Run {
  run = @effects[@decode(number, edit position)].run else return Run {}

  var occupied: u64 = 0
  for group in 0..position.group_count { occupied |= position.bits(group, run.word) }
  pieces = position.boards[run.slot] & run.squares
  Run { slot: run.slot, pieces, free: run.squares & (~occupied | pieces) }
}

// Returns the last batch's effect.
inline fn SparseDecoder.decode(self, number: Int, edit position: Position) -> u16 {
  var left = number, menu = @root, places: u64 = 0, slots = [u8(spare_slot); lane_count]
  var reserves: u64 = 0
  for batch in @batches {
    var at = 0
    match batch {
      :even(weight) => {
        (index, rest) = weight.divide(left)
        (at, left) = (menu.first + index, rest)
      }
      :uneven => {
        at = @guide.guess(menu.section, left)
        at += Int(@placements[at + 1].start <= left)
        while @placements[at + 1].start <= left { at += 1 }
        left -= @placements[at].start
      }
    }

    effect = @effects[@placements[at].effect]
    places |= @placements[at].places
    add_slots(edit slots, effect.slots)
    reserves |= effect.reserves
    menu = effect.next
  }

  last = @placements[menu.first + left]
  effect = @effects[last.effect]
  position.reserves = reserves | effect.reserves
  add_slots(edit slots, effect.slots)
  put_down(squares_at(places | last.places), slots, edit position.boards)
  position.boards[spare_slot] &= @spare_mask
  last.effect
}

inline fn add_slots(edit slots: Slots, more: Slots) {
  for lane in 0..lane_count { slots[lane] ^= more[lane] }
}

// Turns eight places into squares. Going back from the last piece, it takes each one off the board
// again, which raises the place of every later piece that's above it.
inline fn squares_at(places: u64) -> Lanes {
  var squares = lanes_of(places), below = copy squares
  for lane in 0..lane_count { below[lane] -%= 1 }

  for piece in reverse 0..max_pieces - 1 {
    var limits = [i8(0); lane_count]
    for lane in 0..lane_count { limits[lane] = max(below[piece], least_limits[piece][lane]) }
    for lane in 0..lane_count {
      squares[lane] -%= if squares[lane] > limits[lane] { -1 } else { 0 }
    }
  }

  squares
}

// No place is above the limit for a lane that doesn't come after the piece.
const least_limits: [Lanes; max_pieces] = least_limit_table()

fn least_limit_table() -> [Lanes; max_pieces] {
  var rows = [[i8.min_value(); lane_count]; max_pieces]
  for piece, edit row in rows { row[..=piece].fill(i8.max_value()) }
  rows
}

inline fn lanes_of(bytes: u64) -> Lanes {
  var lanes = [i8(0); lane_count]
  for lane in 0..max_pieces { lanes[lane] = i8.wrap(bytes >> (lane * 8)) }
  lanes
}

inline fn put_down(squares: Lanes, slots: Slots, edit boards: [u64; inline_slots]) {
  boards = [0; inline_slots]
  for piece in 0..max_pieces {
    boards[slots[piece] % inline_slots] |= u64(1) << (u64(u8.wrap(squares[piece])) % 64)
  }
}

// The pieces so far of a position that's being set up, and what its current batch has added.
data Setup {
  junction: Size = 0,
  occupied: Board = [0, 0],
  placed: Size = 0,
  start: Int = 0,
  weight: Int = 0,
  places: u64 = 0,
  slots: Slots = [0; lane_count],
  reserves: u64 = 0,
  run: RunSquares? = none,
}

// Returns none if the game has too many pieces, or its batches would have too many placements.
pub fn sparse_decoder_for(layers: [Layer]) -> SparseDecoder? {
  if layers.is_empty() or layers.size > max_layers or most_pieces(layers) > max_pieces {
    return none
  }

  needs_spare = layers.any(layer => layer.slot == spare_slot)
  var decoder = SparseDecoder { spare_mask: if needs_spare { u64.max_value() } else { 0 } }
  var states: List<Setup> = [Setup {}], handoffs = List<Handoff>(), at = 0
  while at < layers.size {
    (length, size) =
      try next_batch(layers[at..], states, room: max_placements - decoder.placements.size)
    decoder.placements.reserve(size)
    (states, handoffs) =
      decoder.add_batch(layers[at..at + length], layers[at + length..], states, handoffs)
    at += length
  }

  if needs_spare and states.any(state => state.placed < max_pieces) { return none }
  decoder
}

fn most_pieces(layers: [Layer]) -> Int {
  var most = List<Int>()
  for layer in reverse layers {
    most = layer.junctions.map(junction => {
      counts = junction.branches.map(
        branch => branch.count + (if most.is_empty() { 0 } else { most[branch.next] })
      )
      counts.max() else panic("a junction has a branch")
    })
  }

  most[0]
}

// Returns how many of the layers the next batch takes, and the size of its menus.
fn next_batch(layers: [Layer], states: [Setup], room: Int) -> (Int, Int)? {
  // A piece's place in a set with gaps depends on the very squares of the pieces before it. Only
  // the first batch knows those, so it has to reach the last such set.
  least = (layers.find_last_where(layer => not is_unbroken(layer.squares)) else 0) + 1

  var paths_to = Map<Size, i128>(), size = 0
  for state in states { paths_to.get_or_insert(state.junction, 0) += 1 }
  for length, layer in layers {
    var next = Map<Size, i128>()
    for junction, paths in paths_to {
      for branch in layer.junctions[junction].branches {
        next.get_or_insert(branch.next, 0) += paths * i128(branch.ways)
      }
    }

    longer_size = next.values().sum() + i128(states.size)
    if length >= least and longer_size > min(batch_size, room) { return (length, size) }
    if longer_size > room { return none }
    (paths_to, size) = (next, Int(longer_size))
  }

  (layers.size, size)
}

// Visits each way to go on through the layers, in the order of their numbers.
// allow(deep-input): It goes one deeper for each layer, and there are at most `max_layers`.
fn Setup.each_placement(self, layers: [Layer], visit: fn(Setup)) {
  decreases layers.size

  layer = layers.first() else return visit(self)
  free = layer.squares & ~@occupied[layer.word]
  for branch in layer.junctions[@junction].branches {
    for rank in 0..branch.ways {
      @after(layer, branch, rank, with_rank(rank, branch.count, free))
        .each_placement(layers[1..], visit)
    }
  }
}

fn Setup.after(self, layer: Layer, branch: Branch, rank: Int, pieces: u64) -> Setup {
  var next = Setup {
    ..self,
    junction: branch.next,
    start: @start + branch.offset + rank * branch.weight,
    weight: branch.weight,
    reserves: @reserves | (u64(branch.held) << layer.reserve_shift()),
  }

  var left = pieces
  while left != 0 {
    bit = left.trailing_zeros()
    place = layer.word * 64 + bit - next.pieces_below(layer.word, bit)
    next.places |= u64(place) << (next.placed * 8)
    next.slots[next.placed] = u8(layer.slot ^ spare_slot)
    next.occupied[layer.word] |= u64(1) << bit
    next.placed += 1
    left &= left - 1
  }

  if pieces != 0 {
    run = RunSquares { slot: layer.slot, word: layer.word, squares: layer.squares }
    next.run = if branch.weight == 1 { run } else { none }
  }

  next
}

fn Setup.pieces_below(self, word: WordIndex, bit: Int) -> Int {
  below = @occupied[word] & ((u64(1) << bit) - 1)
  below.count_ones() + @occupied[..word].sum(bits => bits.count_ones())
}

// Two setups can share their later menus if this is the same, since a piece in an unbroken set gets
// its place from its rank and from how many pieces are below that set.
data MenuKey { junction: Size, placed: Size, pieces_below: u64 }

fn Setup.menu_key(self, later: [Layer]) -> MenuKey {
  var pieces_below: u64 = 0
  for layer in later {
    first_bit = if layer.squares == 0 { 0 } else { layer.squares.trailing_zeros() }
    pieces_below = pieces_below * (max_pieces + 1) + u64(@pieces_below(layer.word, first_bit))
  }

  MenuKey { junction: @junction, placed: @placed, pieces_below }
}

// An effect, and which of the next batch's states it leads to.
data Handoff { effect: Size, state: Size }

// Adds a menu for each state, and points the last batch's handoffs at them. Returns the states and
// the handoffs for the next batch.
fn SparseDecoder.add_batch(
  edit self,
  layers: [Layer],
  later: [Layer],
  states: [Setup],
  earlier_handoffs: [Handoff],
) -> (List<Setup>, List<Handoff>) {
  last = layers[layers.size - 1]
  weight = last.junctions[0].branches[0].weight
  is_even = not last.any_branch(branch => branch.weight != weight)
  if not later.is_empty() {
    @batches.push(if is_even { :even(Divisor(weight)) } else { :uneven })
  }

  var next_states = List<Setup>(), state_of = Map<MenuKey, Size>(), menus = List<Menu>()
  var handoffs = List<Handoff>(), effect_of = Map<(Effect, Size), Size>()
  for state in states {
    var menu = Menu { first: u16(@placements.size) }, end = 0
    state.each_placement(layers, setup => {
      next = state_of.get_or_insert(setup.menu_key(later), next_states.size)
      if next == next_states.size {
        next_states.push(Setup {
          junction: setup.junction,
          occupied: setup.occupied,
          placed: setup.placed,
        })
      }

      effect = Effect { slots: setup.slots, reserves: setup.reserves, run: setup.run }
      index = effect_of.get_or_insert((effect, next), @effects.size)
      if index == @effects.size {
        @effects.push(effect)
        handoffs.push(Handoff { effect: index, state: next })
      }

      @placements.push(Placement { start: setup.start, places: setup.places, effect: u16(index) })
      end = setup.start + setup.weight
    })

    @placements.push(Placement { start: end, places: 0, effect: 0 })
    if not is_even {
      ends = @placements[menu.first + 1..].map(placement => placement.start)
      menu.section = @guide.add(ends, menu.first, ends.size * cells_per_placement)
    }

    menus.push(menu)
  }

  if earlier_handoffs.is_empty() { @root = menus[0] }
  for handoff in earlier_handoffs { @effects[handoff.effect].next = menus[handoff.state] }
  (next_states, handoffs)
}
