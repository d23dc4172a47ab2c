fn bounds(start: Int, end: Int, parts: Size) -> List<(Int, Int)> {
  Range { start, end }.split(parts).map(part => (part.start, part.end))
}

expect bounds(10, 21, 3) == [(10, 14), (14, 18), (18, 21)]
expect bounds(0, 1, 3) == [(0, 1), (1, 1), (1, 1)]
expect bounds(5, 5, 1) == [(5, 5)]
expect bounds(0, Int.max_value(), 2) == [(0, 1 << 62), (1 << 62, Int.max_value())]
