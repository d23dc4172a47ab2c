// Lays a board's squares out in words, so that no symmetry takes a square out of its word. A plan's
// regions each lie in one word, and so the symmetries then take each region onto itself.
//
// A board of up to 64 squares stays as it is.

import ./combined_symmetries { CombinedSymmetries, Stabilizer, SymmetryId, max_symmetries }
import ./position { Position, board_slot }
import ./subsets { each_bit }

// A place is a word's index times 64, plus a bit.
pub type Layout { pub readonly words: List<Word>, places: List<Size> }

pub type Bit = u8 where it < 64

pub type Word {
  squares: List<Size>,            // The board's square for each bit, in rising order.
  stabilizers: List<Stabilizer>,  // The symmetries that leave each bit where it is.
  images: [[Bit; 64]; max_symmetries],
}

pub fn Layout.new(symmetries: CombinedSymmetries, board_size: Size) -> Layout {
  var packed: List<List<Size>> = [[]]
  for square in 0..board_size {
    orbit = Set.of(symmetries.all.map(symmetry => symmetry.squares[square])).keys()
    if orbit.min() != square { continue }
    if packed[packed.size - 1].size + orbit.size > 64 { packed.push([]) }
    packed[packed.size - 1].append(orbit)
  }

  var places = List<Size>.filled(board_size, 0)
  for word, edit squares in packed {
    squares.sort()
    for bit, square in squares { places[square] = word * 64 + bit }
  }

  Layout { words: packed.map(squares => Word(squares, symmetries, places)), places }
}

fn Word.new(take squares: List<Size>, symmetries: CombinedSymmetries, places: [Size]) -> Word {
  var images = [[Bit(0); 64]; max_symmetries]
  for id, symmetry in symmetries.all {
    for bit, square in squares { images[id][bit] = u8(places[symmetry.squares[square]] % 64) }
  }

  Word { stabilizers: squares.map(square => symmetries.fixing(square)), squares, images }
}

// Takes a set of squares, as the board's own words, to this layout's.
pub fn Layout.set_of(self, board_words: [u64]) -> List<u64> {
  var set = List.filled(@words.size, u64(0))
  for word, bits in board_words {
    each_bit(bits, bit => {
      place = @places[word * 64 + bit]
      set[place / 64] |= u64(1) << (place % 64)
    })
  }

  set
}

pub fn Layout.sets_of(self, sets: [List<u64>]) -> List<List<u64>> { sets.map(set => @set_of(set)) }

// Adds a position's pieces to slots that are numbered like its own, but hold this layout's words.
pub inline fn Layout.read(self, position: Position, edit slots: [u64]) {
  for group in 0..position.group_count {
    if @words.size == 1 {
      slots[group] |= position.board(group)
    } else {
      position.each_square(group, square => {
        place = @places[square]
        slots[board_slot(group, place / 64, position.group_count)] |= u64(1) << (place % 64)
      })
    }
  }
}

// Adds one word of a group's pieces to a position.
pub inline fn Layout.write(self, group: Size, word: Size, pieces: u64, edit position: Position) {
  if @words.size == 1 {
    position.board(group) |= pieces
  } else {
    each_bit(pieces, bit => position.place(group, @words[word].squares[bit]))
  }
}

// Where a symmetry takes one bit.
pub inline fn Word.image(self, id: SymmetryId, bit: Int) -> Bit { @images[id][bit] }

pub inline fn Word.moved(self, id: SymmetryId, bits: u64) -> u64 {
  var moved: u64 = 0
  each_bit(bits, bit => { moved |= u64(1) << @images[id][bit] })
  moved
}

pub fn Word.stabilizer(self, bit: Int) -> Stabilizer { @stabilizers[bit] }

// The bits whose stabilizers pass a test.
pub fn Word.bits_where(self, test: fn(Stabilizer) -> Bool) -> u64 {
  var bits: u64 = 0
  for bit, stabilizer in @stabilizers { bits |= u64(test(stabilizer)) << bit }
  bits
}
