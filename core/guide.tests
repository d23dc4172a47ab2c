test "a guess is never past the interval that holds the number" (widths: List<u8>, cells: u8) {
  var ends: List<Int> = [1]
  for width in widths.first_items(20) { ends.push(ends[ends.size - 1] + 1 + width) }

  var guide = Guide()
  _ = guide.add([5, 9], 0, 4)
  section = guide.add(ends, 2, Int(cells) + 1)
  total = ends[ends.size - 1]
  for number in 0..total {
    holder = 2 + ends.count(end => end <= number)
    expect 2 <= guide.guess(section, number) <= holder
    if total <= cells { expect guide.guess(section, number) == holder }
  }
}
