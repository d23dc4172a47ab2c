# Speed
To time the conversions on your machine, run `stet build bench/main.stet -o tmp/bench && tmp/bench` from the package's top. bench/solver.stet times a whole job: 10 million round trips and a solver's pass over 10 million positions, for each game.

## Without symmetries
These are millions of calls a second, on one core of a busy 2 GHz Xeon, and all but `each` are for random positions. Each game's tables take about a millisecond to build.

| Game | Positions | `number_of` | `load` | `each` |
|-|-:|-:|-:|-:|
| Chess, 7 pieces | 1.3 × 10^12 | 36 | 19 | 210 |
| Checkers, any 8 pieces | 8.1 × 10^11 | 28 | 11 | 250 |
| Nine men's morris | 1.9 × 10^12 | 28 | 19 | 210 |
| Dobutsu shogi | 3.1 × 10^9 | 21 | 17 | 58 |
| Xiangqi, 8 pieces | 1.8 × 10^8 | 26 | 21 | 230 |

### Which method a game gets
core/position_converter.stet chooses the methods.

The speeds above are for compact games: up to 16 groups on 64 squares or 8 groups on 128, with fewer than 16 pieces in any reserve, and sets that seldom cross. Their positions take 192 bytes, and making or copying one doesn't allocate. `load` is fastest with at most eight pieces on the board, or at most 32 squares. `number_of` takes the general method, at about half the speed, if more than 12 groups may stand anywhere (6 on two words). It may also do so if the total is above 10^14, or the counts can vary in very many ways.

A set with gaps is slower to load, whether they're blocked or left out by hand. The pawn slice in the package's README.md does 47 million `number_of` and 12 million `load` a second, where the same pieces with nothing blocked do 46 and 20. A group that loses a square to blocking no longer counts as one that may stand anywhere, and more than 8 such groups (4 on two words) take the general `number_of`.

Other games get the same numbers by a general method, at a few million a second or less. A conversion then takes longer for each group, each 64 squares, and each way that sets cross without one holding the other. Six or eight groups on squares chosen at random, or seven pieces on a Go board, convert at around a million a second or under. Nine such groups, or three different pieces on 4,096 squares, manage only 100,000 to 250,000.

## With symmetries
A game with symmetries has a method of its own, which stores no list of positions. These are the medians of five runs, with `number_of` given any member of a family. `family_size` does the same work as `number_of`, and `symmetry_to_stored` also copies the symmetry.

| Game | Symmetries | Families | Building | `number_of` | `load` | `each` |
|-|-:|-:|-:|-:|-:|-:|
| King and rook against king | 8 | 62,664 | 0.3 ms | 8.1 | 8.1 | 61 |
| Two kings and two pawns | 2 | 4.3 × 10^6 | 0.3 ms | 9.2 | 8.9 | 220 |
| Chess, 7 pieces | 2 | 6.5 × 10^11 | 0.2 ms | 5.9 | 5.3 | 150 |
| Chess, 7 pieces and no pawns | 8 | 3.9 × 10^11 | 0.5 ms | 6.8 | 5.6 | 280 |
| Nine men's morris | 16 | 1.2 × 10^11 | 41 ms | 4.5 | 3.1 | 180 |
| Dobutsu shogi | 2 | 1.6 × 10^9 | 2 ms | 3.8 | 2.8 | 17 |
| Xiangqi, 8 pieces | 2 | 8.8 × 10^7 | 0.8 ms | 4.5 | 3.7 | 3.9 |

With symmetries on more than 64 squares, `each` and `fill` load every position afresh. Large boards are slower still: a round trip takes 2 µs for seven pieces on a Go board, and 23 µs for three on 4,096 squares.
