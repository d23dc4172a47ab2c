#!/bin/sh
# Checks callers' programs in a project of their own, which must warn of nothing inside the package.
set -eu

. test/shared/caller.sh

check <<'END'
import games/numbering { Description, Group, Numbering }

fn main() {
  pair = Group { pieces: :exactly(2), reserve: :up_to(2) }
  numbers = Numbering(Description { board_size: 9, groups: [Group { pieces: :exactly(1) }, pair] })
  var position = numbers.empty_position(), holding = 0
  for number in 0..numbers.total {
    numbers.load(number, edit position)
    if position.reserve(1) > 0 { holding += 1 }
  }

  Console.print("{holding} of {numbers.total}")
}
END
test "$(stet run)" = "162 of 666"

check <<'END'
import games/numbering { Description, Group, Numbering }

fn main() {
  single = Group { pieces: :exactly(1) }
  numbers = Numbering(Description { board_size: 64, groups: [single, single] })
  var position = numbers.position_at(100) else return
  position.move(0, position.squares(0)[0], 27)
  Console.print("{position.squares(0)}")
}
END
test "$(stet run)" = "[27]"

# The check looks inside an inline or generic function afresh at each call, knowing only what the
# caller does. So each call here is in a function of its own, where nothing is known of its values.
check <<'END'
import games/numbering { Description, Numbering, Position, Range, Refusal, Symmetry, count }

pub fn total(game: Description, effort: Size) -> Int { count(game, effort) }
pub fn build(game: Description, effort: Size) -> Numbering { Numbering.new(game, effort) }
pub fn why(refusal: Refusal) -> Text { "{refusal}" }

pub fn empty(n: Numbering) -> Position { n.empty_position() }
pub fn number(n: Numbering, p: Position) -> Int? { n.number_of(p) }
pub fn family(n: Numbering, p: Position) -> Int? { n.family_size(p) }
pub fn to_stored(n: Numbering, p: Position) -> Symmetry? { n.symmetry_to_stored(p) }
pub fn position(n: Numbering, at: Int) -> Position? { n.position_at(at) }
pub fn load(n: Numbering, at: Int, edit p: Position) { n.load(at, edit p) }
pub fn whole(n: Numbering) -> Range { n.all() }
pub fn size(range: Range) -> Int { range.size() }
pub fn split(range: Range, parts: Size) -> List<Range> { range.split(parts) }
pub fn walk(n: Numbering, range: Range) { n.each(range, (at, _) => Console.print("{at}")) }
pub fn fill(n: Numbering, edit table: [Int]) { n.fill(edit table, (at, _) => at) }

pub fn fill_from(n: Numbering, edit table: [Text], first: Int) {
  n.fill(edit table, (at, _) => "{at}", first)
}

pub fn place(edit p: Position, group: Int, square: Int) { p.place(group, square) }
pub fn remove(edit p: Position, group: Int, square: Int) { p.remove(group, square) }
pub fn move(edit p: Position, group: Int, from: Int, to: Int) { p.move(group, from, to) }
pub fn has(p: Position, group: Int, square: Int) -> Bool { p.has(group, square) }
pub fn squares(p: Position, group: Int) -> List<Int> { p.squares(group) }
pub fn bits(p: Position, group: Int, word: Int) -> u64 { p.bits(group, word) }
pub fn set_bits(edit p: Position, group: Int, to: u64, word: Int) { p.set_bits(group, to, word) }
pub fn reserve(p: Position, group: Int) -> Int { p.reserve(group) }
pub fn set_reserve(edit p: Position, group: Int, held: Size) { p.set_reserve(group, held) }
pub fn same(a: Position, b: Position) -> Bool { a == b }
pub fn blank(game: Description) -> Position { Position.new(game) }

pub fn image(s: Symmetry, square: Int) -> Int { s.apply_to_square(square) }
pub fn moved(s: Symmetry, p: Position) -> Position { s.apply_to_position(p) }
pub fn inverse(s: Symmetry) -> Symmetry { s.inverse() }

pub fn ready_made(columns: Size, rows: Size) -> List<Symmetry> {
  [
    Symmetry.left_right(columns, rows),
    Symmetry.top_bottom(columns, rows),
    Symmetry.half_turn(columns, rows),
    Symmetry.diagonal(rows),
    Symmetry.quarter_turn(rows),
    Symmetry.identity(rows),
  ]
}

fn main() {}
END

# A call that's added later has to be tried above too.
pattern='s/^pub (inline |simd )?fn (Numbering|Position|Range|Symmetry)(\.[a-z_]+).*/\3(/p'
for call in $(sed -En "$pattern" "$package"/core/*.stet); do
  grep -qF "$call" src/main.stet || { echo "no caller tries $call)"; exit 1; }
done

# In a long function, the check gives up on guards that it would prove in a short one.
check <<END
import games/numbering { Numbering, Position }

pub fn play(n: Numbering, edit p: Position, xs: [Int]) -> Int {
  var t = 0
$(for at in $(seq 0 39); do
  echo "  n.load(t, edit p)"
  echo "  p.move(xs[$at], t, xs[$at] * t)"
  echo "  if p.has(t, xs[$at]) { p.remove(t, xs[$at]) } else { p.place(xs[$at], t) }"
  echo "  p.set_bits(xs[$at], p.bits(t, xs[$at]), t)"
  echo "  p.set_reserve(xs[$at], p.reserve(t))"
  echo "  p.turn = xs[$at]"
  echo "  t += n.number_of(p) else 0"
done)
  t
}

fn main() {}
END
