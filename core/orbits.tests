import ../tests/builders { ring_step }
import ./description { Description }
import ./symmetry { Symmetry }

// The shape of one square's orbit, under all of a board's symmetries.
fn shape_of(start: Size, take listed: List<Symmetry>) -> (Shape, CombinedSymmetries) {
  game = Description { board_size: listed[0].squares.size, groups: [], symmetries: listed }
  symmetries = CombinedSymmetries(game)
  (Shape(symmetries, symmetries.whole(), symmetries.fixing(start)), symmetries)
}

test "a square's corners have six families" {
  (shape, _) = shape_of(0, [Symmetry.left_right(3, 3), Symmetry.diagonal(3)])
  outcomes = shape.classes.map(class => class.outcome)
  expect shape.classes.all(class => class.patterns.size == 1)
  expect outcomes.map(outcome => (Int(outcome.count), outcome.stabilizer.count_ones())).sorted()
    == [(0, 8), (1, 2), (2, 2), (2, 4), (3, 2), (4, 8)]
}

test "a ring of 16 has as many families as there are necklaces" {
  expect shape_of(0, [ring_step(16)]).0.classes.sum(class => class.patterns.size) == 4116
}

test "a reading's symmetry takes its pattern's squares to those of the lowest" {
  start: Size = each(0, 1, 2, 12)
  (shape, symmetries) = shape_of(start, [Symmetry.left_right(5, 5), Symmetry.diagonal(5)])
  orbit = shape.movers.map(id => symmetries.all[id].squares[start])
  for pattern, reading in shape.readings(symmetries) {
    lowest = shape.classes[reading.class].patterns[reading.rank]
    expect lowest < pattern or (lowest == pattern and reading.to_lowest == identity)
    for bit, square in orbit {
      to = orbit.find(symmetries.all[reading.to_lowest].squares[square]) else panic("it's an orbit")
      expect (pattern >> bit) % 2 == (lowest >> to) % 2
    }
  }
}
