// Converts the subsets of a word's low 32 squares a byte at a time, by tables. The ranks are those
// of subsets.stet, which takes a step for each piece, and so mispredicts how many there are.
//
// A subset is *packed* if its bits count only the free squares, as x86's pext would give them.

import ./subsets { binomial, next_subset }

pub const short_size = 32

// The subsets of up to this many pieces are all listed.
const max_listed = 4

// The lists have the subsets in order of size and then of rank, and these say where each size
// starts.
const few_starts: [u16; max_listed + 1] = [0, 1, 33, 529, 5489]
const few_subsets: [u32; 41_449] = few_table()
const low_starts: [u16; short_size + 1] = low_start_table()
const low_subsets: [u16; 1 << 16] = low_table()

// smaller[at][k][byte] is how many subsets of k pieces have a mask below `byte << (at * 8)`.
const smaller: [[[u32; 257]; short_size + 1]; 4] = smaller_table()

// guides[at - 2][k] finds byte `at` of the subset of k pieces that has some rank.
const guides: [[ByteGuide; short_size + 1]; 2] = guide_table()
const cell_count = 1024

// A cell has the byte for the lowest of the ranks that are its index after a shift.
type ByteGuide { shift: RankShift = 0, cells: [u8; cell_count] = [0; cell_count] }
type RankShift = u8 where it < 32

// spreads[free][bits] has the bits of a packed byte on the free squares, and gathers undoes that.
const spreads: [[u8; 256]; 256] = spread_table()
const gathers: [[u8; 256]; 256] = gather_table()

// Returns the packed subset that has this size and rank, among `byte_count` bytes of squares.
pub inline fn packed_with_rank(rank: Int, size: Int, byte_count: Int) -> u64 {
  if size <= max_listed { return few_subsets[few_starts[size] + rank] }

  var packed: u64 = 0, left = rank, unplaced = size
  if byte_count > 3 { packed = take_byte(3, edit left, edit unplaced) }
  packed |= take_byte(2, edit left, edit unplaced)
  packed | low_subsets[low_starts[unplaced] + left]
}

// Returns the highest byte of a subset, and leaves the rank and the size of the rest.
inline fn take_byte(at: Int, edit rank: Int, edit size: Int) -> u64 {
  guide = guides[at - 2][size]
  bounds = smaller[at][size]
  var byte = Int(guide.cells[rank >> guide.shift])
  byte += Int(bounds[byte + 1] <= rank)
  while bounds[byte + 1] <= rank { byte += 1 }

  rank -= bounds[byte]
  size -= byte.count_ones()
  u64(byte) << (at * 8)
}

// Puts a packed subset on the free squares, which are all in the first `byte_count` bytes.
pub inline fn spread(packed: u64, free: u64, byte_count: Int) -> u64 {
  pieces =
    spread_byte(0, packed, free) | spread_byte(1, packed, free) | spread_byte(2, packed, free)
  if byte_count > 3 { pieces | spread_byte(3, packed, free) } else { pieces }
}

inline fn spread_byte(at: Int, packed: u64, free: u64) -> u64 {
  u64(spreads[byte_of(free, at)][u8.wrap(packed >> count_below_byte(free, at))]) << (at * 8)
}

// Returns the rank of `pieces` among the subsets of `free` that have as many bits.
pub inline fn short_rank_of(pieces: u32, free: u32) -> Int {
  var packed = u64(pieces)
  if (free & (free +% 1)) != 0 {
    packed =
      gather_byte(0, pieces, free) | gather_byte(1, pieces, free) | gather_byte(2, pieces, free)
    if byte_of(free, 3) != 0 { packed |= gather_byte(3, pieces, free) }
  }

  rank = rank_of_byte(0, packed) + rank_of_byte(1, packed) + rank_of_byte(2, packed)
  if byte_of(free, 3) != 0 { rank + rank_of_byte(3, packed) } else { rank }
}

inline fn gather_byte(at: Int, pieces: u64, free: u64) -> u64 {
  u64(gathers[byte_of(free, at)][byte_of(pieces, at)]) << count_below_byte(free, at)
}

inline fn rank_of_byte(at: Int, packed: u64) -> Int {
  smaller[at][count_below_byte(packed, at + 1)][byte_of(packed, at)]
}

inline fn byte_of(mask: u64, at: Int) -> u8 { u8.wrap(mask >> (at * 8)) }

// Counts the bits below a byte.
inline fn count_below_byte(mask: u64, at: Int) -> Int {
  u32.wrap(mask & ((u64(1) << (at * 8)) - 1)).count_ones()
}

fn few_table() -> [u32; 41_449] {
  var subsets = [u32(0); 41_449]
  for size in 1..=max_listed {
    var subset: u64? = (u64(1) << size) - 1, at = Int(few_starts[size])
    while subset is some(pieces) {
      subsets[at] = u32(pieces)
      subset = next_subset(pieces, u32.max_value())
      at += 1
    }
  }

  subsets
}

fn low_start_table() -> [u16; short_size + 1] {
  var starts = [u16(0); short_size + 1]
  for size in 1..=16 {
    starts[size] = starts[size - 1] + u16(binomial(16, size - 1))
  }

  starts
}

fn low_table() -> [u16; 1 << 16] {
  var subsets = [u16(0); 1 << 16], seen = [0; 17]
  for pieces in 0..1 << 16 {
    size = pieces.count_ones()
    subsets[low_starts[size] + seen[size]] = u16(pieces)
    seen[size] += 1
  }

  subsets
}

fn smaller_table() -> [[[u32; 257]; short_size + 1]; 4] {
  var counts = [[[u32(0); 257]; short_size + 1]; 4]
  for at in 0..4 {
    for size in 0..=short_size {
      for byte in 0..256 {
        below = size - byte.count_ones()
        with_byte = if below < 0 { 0 } else { binomial(at * 8, below) }
        counts[at][size][byte + 1] = counts[at][size][byte] + u32(with_byte)
      }
    }
  }

  counts
}

fn guide_table() -> [[ByteGuide; short_size + 1]; 2] {
  var all = [[ByteGuide {}; short_size + 1]; 2]
  for at in 2..4 {
    for size in 0..=at * 8 + 8 {
      edit guide = all[at - 2][size]
      last = binomial(at * 8 + 8, size) - 1
      guide.shift = u8((last / cell_count).bit_width())
      var byte = 0
      for cell in 0..=last >> guide.shift {
        while smaller[at][size][byte + 1] <= cell << guide.shift { byte += 1 }
        guide.cells[cell] = u8(byte)
      }
    }
  }

  all
}

fn spread_table() -> [[u8; 256]; 256] {
  var rows = [[u8(0); 256]; 256]
  for free in 1..256 {
    for bits in 0..256 {
      rows[free][bits] = rows[free & (free - 1)][bits >> 1] | u8((free & -free) * (bits & 1))
    }
  }

  rows
}

fn gather_table() -> [[u8; 256]; 256] {
  var rows = [[u8(0); 256]; 256]
  for free in 0..256 {
    for bits in 0..1 << free.count_ones() { rows[free][spreads[free][bits]] = u8(bits) }
  }

  rows
}
