// Turns numbers into positions for a compact game that never has more than eight pieces on its
// board, with hardly a branch that depends on the number.
//
// The layers are gathered into a few stages, and each stage lists all of its choices. A choice
// gives each of its pieces as a place: how many squares below it are still empty when it's put
// down. The eight places are the bytes of one vector, so they're turned into squares together.

import ./divisor { Divisor }
import ./guide { Guide, Section }
import ./layers { Board, Branch, Layer, Slot, Word }
import ./position { Position, inline_slots }
import ./subsets { Run, is_unbroken, with_rank }

const max_pieces = 8
const max_layers = 20  // A Future holds a digit for each.

// The pieces' bytes, in the smallest vector that there is.
const lane_count = 16
type Lanes = [i8; lane_count]

// Each piece's slot, as an xor with the spare one.
type Slots = [u8; lane_count]

// The bytes that have no piece go to this slot, which is then emptied.
const spare_slot = inline_slots - 1

// A stage takes in another layer if that leaves it with no more choices than this.
const stage_size = 4096
const max_choices = 1 << 15
const cells_per_choice = 4

// A row has the choices of one stage in one state, in the order of their numbers, and then one
// more that only marks the end. They start at `first`.
data Row { first: u16 = 0, section: Section = Section {} }

data Choice { start: Int, places: u64, outcome: u16 }

// What many choices have in common.
data Outcome { slots: Slots, reserves: u64, next: Row = Row {}, run: Spot? }

// Where the pieces are that change fastest as the numbers go up.
data Spot { slot: Slot, word: Word, squares: u64 }

// If a stage's choices all have the same weight, a division finds one.
type Stage = even(Divisor) | uneven

pub type SparseDecoder {
  stages: List<Stage> = [],  // This leaves out the last, whose choices have one number each.
  root: Row = Row {},
  choices: List<Choice> = [],
  outcomes: List<Outcome> = [],
  guide: Guide = Guide(),
  spare_mask: u64,  // This keeps the spare slot if a game needs it for its own pieces.
}

// Overwrites the pieces of a position that has the game's shape and no spill.
pub simd fn SparseDecoder.load(self, number: Int, edit position: Position) {
  _ = @decode(number, edit position)
}

// The same, and also returns the run that the position is in.
pub simd fn SparseDecoder.load_run(self, number: Int, edit position: Position) -> Run {
  spot = @outcomes[@decode(number, edit position)].run else return Run {}

  var occupied: u64 = 0
  for group in 0..position.group_count { occupied |= position.bits(group, spot.word) }
  pieces = position.boards[spot.slot] & spot.squares
  Run { slot: spot.slot, pieces, free: spot.squares & (~occupied | pieces) }
}

// Returns the last stage's outcome.
inline fn SparseDecoder.decode(self, number: Int, edit position: Position) -> u16 {
  var left = number, row = @root, places: u64 = 0, slots = [u8(spare_slot); lane_count]
  var reserves: u64 = 0
  for stage in @stages {
    var at = 0
    match stage {
      :even(weight) => {
        (index, rest) = weight.divide(left)
        (at, left) = (row.first + index, rest)
      }
      :uneven => {
        at = @guide.guess(row.section, left)
        at += Int(@choices[at + 1].start <= left)
        while @choices[at + 1].start <= left { at += 1 }
        left -= @choices[at].start
      }
    }

    outcome = @outcomes[@choices[at].outcome]
    places |= @choices[at].places
    add_slots(edit slots, outcome.slots)
    reserves |= outcome.reserves
    row = outcome.next
  }

  last = @choices[row.first + left]
  outcome = @outcomes[last.outcome]
  position.reserves = reserves | outcome.reserves
  add_slots(edit slots, outcome.slots)
  put_down(squares_at(places | last.places), slots, edit position.boards)
  position.boards[spare_slot] &= @spare_mask
  last.outcome
}

inline fn add_slots(edit slots: Slots, more: Slots) {
  for lane in 0..lane_count { slots[lane] ^= more[lane] }
}

// Turns eight places into squares. Going back from the last piece, it takes each one off the board
// again, which raises the place of every later piece that's above it.
inline fn squares_at(places: u64) -> Lanes {
  var squares = lanes_of(places), below = copy squares
  for lane in 0..lane_count { below[lane] -%= 1 }

  for piece in reverse 0..max_pieces - 1 {
    var limits = [i8(0); lane_count]
    for lane in 0..lane_count { limits[lane] = max(below[piece], least_limits[piece][lane]) }
    for lane in 0..lane_count {
      squares[lane] -%= if squares[lane] > limits[lane] { -1 } else { 0 }
    }
  }

  squares
}

// No place is above the limit for a lane that doesn't come after the piece.
const least_limits: [Lanes; max_pieces] = least_limit_table()

fn least_limit_table() -> [Lanes; max_pieces] {
  var rows = [[i8.min_value(); lane_count]; max_pieces]
  for piece, edit row in rows { row[..=piece].fill(i8.max_value()) }
  rows
}

inline fn lanes_of(bytes: u64) -> Lanes {
  var lanes = [i8(0); lane_count]
  for lane in 0..max_pieces { lanes[lane] = i8.wrap(bytes >> (lane * 8)) }
  lanes
}

inline fn put_down(squares: Lanes, slots: Slots, edit boards: [u64; inline_slots]) {
  boards = [0; inline_slots]
  for piece in 0..max_pieces {
    boards[slots[piece] % inline_slots] |= u64(1) << (u64(u8.wrap(squares[piece])) % 64)
  }
}

// The pieces so far of a position that's being set up, and what its current stage has added.
data Setup {
  fork: Size = 0,
  occupied: Board = [0, 0],
  placed: Size = 0,
  start: Int = 0,
  weight: Int = 0,
  places: u64 = 0,
  slots: Slots = [0; lane_count],
  reserves: u64 = 0,
  run: Spot? = none,
}

// Returns none if the game has too many pieces, or its stages would have too many choices.
pub fn sparse_decoder_for(layers: [Layer]) -> SparseDecoder? {
  if layers.is_empty() or layers.size > max_layers or most_pieces(layers) > max_pieces {
    return none
  }

  needs_spare = layers.any(layer => layer.slot == spare_slot)
  var decoder = SparseDecoder { spare_mask: if needs_spare { u64.max_value() } else { 0 } }
  var states: List<Setup> = [Setup {}], exits = List<Exit>(), at = 0
  while at < layers.size {
    (length, size) = try next_stage(layers[at..], states, room: max_choices - decoder.choices.size)
    decoder.choices.reserve(size)
    (states, exits) =
      decoder.add_stage(layers[at..at + length], layers[at + length..], states, exits)
    at += length
  }

  if needs_spare and states.any(state => state.placed < max_pieces) { return none }
  decoder
}

fn most_pieces(layers: [Layer]) -> Int {
  var most = List<Int>()
  for layer in reverse layers {
    most = layer.forks.map(fork => {
      counts = fork.branches.map(
        branch => branch.count + (if most.is_empty() { 0 } else { most[branch.next] })
      )
      counts.max() else panic("a fork has a branch")
    })
  }

  most[0]
}

// Returns how many of the layers the next stage takes, and the size of its rows.
fn next_stage(layers: [Layer], states: [Setup], room: Int) -> (Int, Int)? {
  // A piece's place in a set with gaps depends on the very squares of the pieces before it. Only
  // the first stage knows those, so it has to reach the last such set.
  least = (layers.find_last_where(layer => not is_unbroken(layer.squares)) else 0) + 1

  var paths_to = Map<Size, i128>(), size = 0
  for state in states { paths_to.get_or_insert(state.fork, 0) += 1 }
  for length, layer in layers {
    var next = Map<Size, i128>()
    for fork, paths in paths_to {
      for branch in layer.forks[fork].branches {
        next.get_or_insert(branch.next, 0) += paths * i128(branch.ways)
      }
    }

    longer_size = next.values().sum() + i128(states.size)
    if length >= least and longer_size > min(stage_size, room) { return (length, size) }
    if longer_size > room { return none }
    (paths_to, size) = (next, Int(longer_size))
  }

  (layers.size, size)
}

// Visits each way to go on through the layers, in the order of their numbers.
// allow(deep-input): It goes one deeper for each layer, and there are at most `max_layers`.
fn Setup.each_choice(self, layers: [Layer], visit: fn(Setup)) {
  decreases layers.size

  layer = layers.first() else return visit(self)
  free = layer.squares & ~@occupied[layer.word]
  for branch in layer.forks[@fork].branches {
    for rank in 0..branch.ways {
      @after(layer, branch, rank, with_rank(rank, branch.count, free))
        .each_choice(layers[1..], visit)
    }
  }
}

fn Setup.after(self, layer: Layer, branch: Branch, rank: Int, pieces: u64) -> Setup {
  var next = Setup {
    ..self,
    fork: branch.next,
    start: @start + branch.offset + rank * branch.weight,
    weight: branch.weight,
    reserves: @reserves | (u64(branch.held) << layer.reserve_shift()),
  }

  var left = pieces
  while left != 0 {
    bit = left.trailing_zeros()
    place = layer.word * 64 + bit - next.pieces_below(layer.word, bit)
    next.places |= u64(place) << (next.placed * 8)
    next.slots[next.placed] = u8(layer.slot ^ spare_slot)
    next.occupied[layer.word] |= u64(1) << bit
    next.placed += 1
    left &= left - 1
  }

  if pieces != 0 {
    spot = Spot { slot: layer.slot, word: layer.word, squares: layer.squares }
    next.run = if branch.weight == 1 { spot } else { none }
  }

  next
}

fn Setup.pieces_below(self, word: Word, bit: Int) -> Int {
  below = @occupied[word] & ((u64(1) << bit) - 1)
  below.count_ones() + @occupied[..word].sum(bits => bits.count_ones())
}

// Two setups can share their later rows if this is the same, since a piece in an unbroken set gets
// its place from its rank and from how many pieces are below that set.
data Future { fork: Size, placed: Size, pieces_below: u64 }

fn Setup.future(self, later: [Layer]) -> Future {
  var pieces_below: u64 = 0
  for layer in later {
    first_bit = if layer.squares == 0 { 0 } else { layer.squares.trailing_zeros() }
    pieces_below = pieces_below * (max_pieces + 1) + u64(@pieces_below(layer.word, first_bit))
  }

  Future { fork: @fork, placed: @placed, pieces_below }
}

// An outcome, and which of the next stage's states it leads to.
data Exit { outcome: Size, state: Size }

// Adds a row for each state, and points the last stage's exits at them. Returns the states and the
// exits for the next stage.
fn SparseDecoder.add_stage(
  edit self,
  layers: [Layer],
  later: [Layer],
  states: [Setup],
  entrances: [Exit],
) -> (List<Setup>, List<Exit>) {
  last = layers[layers.size - 1]
  weight = last.forks[0].branches[0].weight
  is_even = not last.any_branch(branch => branch.weight != weight)
  if not later.is_empty() {
    @stages.push(if is_even { :even(Divisor(weight)) } else { :uneven })
  }

  var next_states = List<Setup>(), state_of = Map<Future, Size>(), rows = List<Row>()
  var exits = List<Exit>(), outcome_of = Map<(Outcome, Size), Size>()
  for state in states {
    var row = Row { first: u16(@choices.size) }, end = 0
    state.each_choice(layers, setup => {
      next = state_of.get_or_insert(setup.future(later), next_states.size)
      if next == next_states.size {
        next_states.push(Setup { fork: setup.fork, occupied: setup.occupied, placed: setup.placed })
      }

      outcome = Outcome { slots: setup.slots, reserves: setup.reserves, run: setup.run }
      index = outcome_of.get_or_insert((outcome, next), @outcomes.size)
      if index == @outcomes.size {
        @outcomes.push(outcome)
        exits.push(Exit { outcome: index, state: next })
      }

      @choices.push(Choice { start: setup.start, places: setup.places, outcome: u16(index) })
      end = setup.start + setup.weight
    })

    @choices.push(Choice { start: end, places: 0, outcome: 0 })
    if not is_even {
      ends = @choices[row.first + 1..].map(choice => choice.start)
      row.section = @guide.add(ends, row.first, ends.size * cells_per_choice)
    }

    rows.push(row)
  }

  if entrances.is_empty() { @root = rows[0] }
  for entrance in entrances { @outcomes[entrance.outcome].next = rows[entrance.state] }
  (next_states, exits)
}
