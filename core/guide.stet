// Finds which of a row of intervals holds a number, nearly always in one step.
//
// The numbers are cut into cells of equal width, and each cell names the interval that holds its
// first number. A search starts there, and only goes further if an interval ends inside the cell.

pub type Guide { cells: List<u16> }

pub fn Guide.new() -> Guide { Guide { cells: [] } }

// The cells of one row.
pub data Section { first_cell: u32 = 0, shift: CellShift = 0 }

pub type CellShift = u8 where it < 64

// Adds about `cell_count` cells for a row, or fewer if that gives each number its own. `ends` has
// where each interval ends, and the first interval's index is `first`.
pub fn Guide.add(edit self, ends: [Int], first: Size, cell_count: Size) -> Section {
  last = (ends.last() else panic("a row has an interval")) - 1
  shift = (last / cell_count).bit_width()
  section = Section { first_cell: u32(@cells.size), shift: u8(shift) }
  var at = 0
  for cell in 0..=last >> shift {
    while ends[at] <= cell << shift { at += 1 }
    @cells.push(u16(first + at))
  }

  section
}

// Returns an interval at or before the one that holds the number.
pub inline fn Guide.guess(self, section: Section, number: Int) -> Int {
  @cells[section.first_cell + (number >> section.shift)]
}
