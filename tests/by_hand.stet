// How callers blocked squares before a description could, for the tests and the scripts.
import numbering { Description }
import ./rules { squares_of }

// The same game with nothing blocked, and those squares left out of every group's set.
pub fn by_hand(game: Description) -> Description {
  var plain = Description { ..game, blocked: :only([]) }
  for index, edit group in plain.groups {
    group.squares = :only(squares_of(game, index).map(square => Size(square)))
  }

  plain
}
