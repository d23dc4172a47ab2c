// A plain version of which positions a description allows, for the tests and the scripts. It uses
// the package's types and none of its logic.
import numbering { Count, Description, Group, Position, Squares }

pub fn admits(count: Count, n: Int) -> Bool {
  match count {
    :exactly(wanted) => n == wanted
    :up_to(most) => n <= most
    :between(least, most) => least <= n <= most
  }
}

pub table bounds_of(count: Count) -> (Int, Int) {
  :exactly(n)           => (n, n)
  :up_to(most)          => (0, most)
  :between(least, most) => (least, most)
}

pub fn squares_of(game: Description, group: Size) -> List<Int> {
  board = List.filled_by(game.board_size, square => square)
  board.filter(square => may_stand(game, game.groups[group], square))
}

fn may_stand(game: Description, group: Group, square: Int) -> Bool {
  includes(group.squares, square) and not includes(game.blocked, square)
}

fn includes(squares: Squares, square: Int) -> Bool {
  match squares {
    :all => true
    :between(first, last) => first <= square <= last
    :only(list) => list.any(each => each == square)
    :bits(bits) => square < 64 and ((bits >> square) & 1) == 1
  }
}

pub fn is_allowed(game: Description, position: Position) -> Bool {
  var occupied = List<Int>(), totals = List<Int>()
  for index, group in game.groups {
    squares = position.squares(index)
    if squares.any(square => occupied.has(square) or not may_stand(game, group, square)) {
      return false
    }

    total = squares.size + position.reserve(index)
    if not admits(group.pieces, total) or not admits(group.reserve, position.reserve(index)) {
      return false
    }

    occupied.extend(squares)
    totals.push(total)
  }

  position.turn < game.players and game.pools.all(pool => {
    admits(pool.pieces, Set.of(pool.groups).keys().sum(group => totals[group]))
  })
}
