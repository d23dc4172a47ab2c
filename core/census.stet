// Counts squares by their region, and by which symmetries leave them alone. Squares that agree in
// both are as good as each other to the pieces that are still to come.

import ./combined_symmetries { Stabilizer }

// The rows are sorted, and none has a count of 0, so equal counts make equal values.
pub data Census { rows: List<Row> = [] }

pub data Row { region: Size, stabilizer: Stabilizer, count: Size }

// A negative count takes squares away.
pub fn Census.add(edit self, region: Size, stabilizer: Stabilizer, count: Int) {
  at = @rows.partition_point(row => (row.region, row.stabilizer) < (region, stabilizer))
  if at < @rows.size and @rows[at].region == region and @rows[at].stabilizer == stabilizer {
    @rows[at].count += count
    if @rows[at].count == 0 { _ = @rows.remove(at) }
  } else if count != 0 {
    @rows.insert(at, Row { region, stabilizer, count })
  }
}

pub fn Census.size(self) -> Int { @rows.sum(row => row.count) }

// The same squares, once only these symmetries remain.
pub fn Census.under(self, remaining: Stabilizer) -> Census {
  var census = Census {}
  for row in @rows {
    census.add(row.region, row.stabilizer & remaining, row.count)
  }

  census
}

pub fn Census.remove_region(edit self, region: Size) -> List<Row> {
  removed = @rows.filter(row => row.region == region)
  @rows.retain(row => row.region != region)
  removed
}

// Returns the stabilizer that has the fewest symmetries, and of those the lowest.
pub fn Census.smallest_stabilizer(self) -> Stabilizer? {
  @rows.min_by(row => (row.stabilizer.count_ones(), row.stabilizer))?.stabilizer
}
