// Ranges of numbers, and how to divide them among threads or machines.

// The numbers from `start` up to, but not including, `end`.
pub data Range { start: Int, end: Int } where 0 <= start <= end

pub fn Range.size(self) -> Int { @end - @start }

// Divides a range into parts of nearly the same size. If there are more parts than numbers, the
// last ones are empty.
pub fn Range.split(self, parts: Size) -> List<Range> {
  require parts > 0

  // The parts lie end to end, so each number is in exactly one.
  claim result.size == parts
  claim result[0].start == @start and result[parts - 1].end == @end
  claim every part in 1..parts { result[part].start == result[part - 1].end }

  // No part has more than one number over any other.
  spec share = (@end - @start) / parts
  claim every part in result { share <= part.end - part.start <= share + 1 }

  List.filled_by(parts, part => Range {
    start: @boundary(part, parts),
    end: @boundary(part + 1, parts),
  })
}

// Where a part begins. Multiplying the size by `part` first could overflow.
fn Range.boundary(self, part: Size, parts: Size) -> Int {
  require 0 < parts, part <= parts

  claim never panics

  @start + @size() / parts * part + min(part, @size() % parts)
}
