// Compares the package with the plain version, on every arrangement of generated games.
import numbering { count }
import ./model { is_allowed, small_game }

test "the total is how many arrangements are allowed" (seed: u64) {
  small = small_game(seed)
  expect count(small.game) == small.arrangements().count(each => is_allowed(small.game, each))
}
