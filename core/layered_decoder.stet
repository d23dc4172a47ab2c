// Turns numbers into positions for any compact game, one layer at a time. A Guide finds each
// layer's branch, and a division parts the rank of its pieces from the rest of the number.

import ./divisor { Divisor }
import ./guide { Guide, Section }
import ./layers { Board, Layer, Shift, Slot, WordIndex, max_words }
import ./position { Position, inline_slots }
import ./short_subsets { packed_with_rank, short_size, spread }
import ./subsets { Run, is_unbroken, with_rank }

// With this many, about one search in fifty takes a second step. A large game gets fewer.
const cells_per_branch = 32
const max_cells = 1 << 16
const max_branches = 1 << 16

type PieceCount = u8 where it <= 64

// A layer's branch, which has the numbers from `start` up to `end`.
type Interval {
  start: Int,
  end: Int,
  weight: Divisor,
  reserves: u64,
  next: Section,
  count: PieceCount,
}

// Where a layer's pieces go. `shift` is set if the squares lie side by side and are always free,
// and is the first of them.
type Target { slot: Slot, word: WordIndex, squares: u64, shift: Shift? }

pub type LayeredDecoder {
  targets: List<Target>,
  root: Section,
  intervals: List<Interval>,
  guide: Guide,
  byte_count: Size,  // How many bytes the board takes.
}

// Returns none if the game has too many branches.
pub fn layered_decoder_for(layers: [Layer], board_size: Size) -> LayeredDecoder? {
  branch_count = layers.sum(layer => layer.junctions.sum(junction => Int(junction.branches.size)))
  if not (0 < branch_count <= max_branches) { return none }

  cells = min(max_cells / branch_count, cells_per_branch)
  var intervals = List<Interval>(), guide = Guide(), sections = List<Section>()
  intervals.reserve(branch_count)
  for layer in reverse layers {
    sections = layer.junctions.map(junction => {
      first = intervals.size
      for branch in junction.branches {
        intervals.push(Interval {
          start: branch.offset,
          end: branch.offset + branch.ways * branch.weight,
          weight: Divisor(branch.weight),
          reserves: u64(branch.held) << layer.reserve_shift(),
          next: if sections.is_empty() { Section {} } else { sections[branch.next] },
          count: u8(branch.count),
        })
      }

      ends = intervals[first..].map(interval => interval.end)
      guide.add(ends, first, 1 + (ends.size - 1) * cells)
    })
  }

  targets = layers.map(target_for)
  LayeredDecoder {
    targets,
    root: sections[0],
    intervals,
    guide,
    byte_count: board_size.ceil_div(8),
  }
}

fn target_for(layer: Layer) -> Target {
  Layer { slot, word, squares, .. } = layer
  is_clear =
    is_unbroken(squares) and layer.junctions.all(junction => junction.room == squares.count_ones())
  Target {
    slot,
    word,
    squares,
    shift: if is_clear { Shift.of(squares.trailing_zeros()) } else { none },
  }
}

// Overwrites the pieces of a position that has the game's shape and no spill.
pub simd fn LayeredDecoder.load(self, number: Int, edit position: Position) {
  _ = @decode(number, edit position)
}

// The same, and also returns the run that the position is in.
pub simd fn LayeredDecoder.load_run(self, number: Int, edit position: Position) -> Run {
  @decode(number, edit position)
}

// Each size of board has its own copy of the code.
inline fn LayeredDecoder.decode(self, number: Int, edit position: Position) -> Run {
  if @byte_count <= 3 { return @decode_bytes(number, edit position, 3) }
  if @byte_count == 4 { return @decode_bytes(number, edit position, 4) }
  @decode_bytes(number, edit position, max_words * 8)
}

inline fn LayeredDecoder.decode_bytes(
  self,
  number: Int,
  edit position: Position,
  byte_count: Int,
) -> Run {
  is_short = byte_count * 8 <= short_size
  position.boards = [0; inline_slots]
  var left = number, section = @root, reserves: u64 = 0, run = Run {}
  var occupied: u64 = 0, words: Board = [0; max_words]
  for target in @targets {
    var at = @guide.guess(section, left)
    while @intervals[at].end <= left { at += 1 }
    interval = @intervals[at]
    (left, section) = (left - interval.start, interval.next)
    reserves |= interval.reserves

    // A long board's pieces take a branch each anyway, and many of its layers have none.
    if not is_short and interval.count == 0 { continue }

    (rank, rest) = interval.weight.divide(left)
    left = rest
    if not is_short { occupied = words[target.word] }
    free = target.squares & ~occupied
    pieces = if is_short {
      packed = packed_with_rank(rank, interval.count, byte_count)
      if target.shift is some(shift) { packed <<% shift } else { spread(packed, free, byte_count) }
    } else {
      with_rank(rank, interval.count, free)
    }

    occupied |= pieces
    if not is_short { words[target.word] = occupied }
    position.boards[target.slot] |= pieces
    if pieces != 0 {
      run = Run {
        slot: target.slot,
        pieces: if interval.weight.value == 1 { pieces } else { 0 },
        free,
      }
    }
  }

  position.reserves = reserves
  run
}
