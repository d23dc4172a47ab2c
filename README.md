# numbering
This is a Stet package for programs that keep a value for every position of a board game, as an endgame table does. You describe the pieces and the squares that they may use. The package gives each position its own number, from 0 up and with no gaps, and converts positions to numbers and back millions of times a second.

So your table can be a plain list. It stores no keys, it has no entries for two pieces on one square or for identical pieces that have swapped, and looking a position up reads just one item. Mirror images can share an entry too, which makes the table up to 16 times smaller. A description's numbers never change, so you can save a table and use it later.

## Making a table
Add the package to your project with `stet add PATH/TO/THIS/FOLDER games/numbering`. This program describes a chess ending, fills a table for it, and looks a position up.

```stet
import games/numbering { Description, Group, Numbering }

// A group is known by its index in the description.
const white_king = 0
const black_king = 1
const pawns = 2

fn main() {
  // Describe two kings and two white pawns. Square 0 is a1, and square 63 is h8.
  king = Group { pieces: :exactly(1) }
  two_pawns = Group { pieces: :exactly(2), squares: :between(8, 55) }
  numbers = Numbering(Description { board_size: 64, groups: [king, king, two_pawns] })
  Console.print("{numbers.total}")  // 8532192

  // Fill a table on all cores. This one says whether a pawn is on the seventh rank.
  var can_promote = List.filled(numbers.total, false)
  numbers.fill(edit can_promote, (_, each) => (each.bits(pawns) >> 48) != 0)

  // Set a position up, and look it up by its number.
  var position = numbers.empty_position()
  position.place(white_king, 4)
  position.place(black_king, 60)
  position.place(pawns, 12)
  position.place(pawns, 48)
  position.turn = 1

  if numbers.number_of(position) is some(number) {
    Console.print("{can_promote[number]}")  // true
    Console.print("{numbers.position_at(number) == position}")  // true
  }
}
```

A position that the description doesn't allow, such as one with a pawn on the first rank, has no number. The package knows no game's moves, so it does number positions that play can't reach, such as touching kings.

examples/rook_mate.stet is a whole solver for king and rook against king. To run it, use `stet build examples/rook_mate.stet -o tmp/rook_mate && tmp/rook_mate`.

## Describing a game
Squares, groups and players are counted from 0. examples/games.stet describes chess, checkers, nine men's morris, dobutsu shogi and xiangqi.

| Field | Meaning | Default |
|-|-|-|
| `Description.board_size` | How many squares there are, which may be more than 64. Each holds at most one piece. | |
| `Description.groups` | The groups of identical pieces. | |
| `Description.pools` | Limits on several groups together, for pieces that promote or change sides, as in `Pool { groups: [0, 1], pieces: :up_to(12) }`. | `[]` |
| `Description.players` | How many turns there are. Use 1 if the turn doesn't matter. | 2 |
| `Description.symmetries` | Mirrors and turns of the board, whose images share a number. | `[]` |
| `Description.blocked` | Squares where no piece may stand, written as for `Group.squares`. | `:only([])` |
| `Group.pieces` | Its pieces, on the board and in reserve together: `:exactly(n)`, `:up_to(n)` or `:between(least, most)`. | |
| `Group.squares` | Where they may stand: `:all`, `:between(first, last)`, `:only([…])` or `:bits(bitboard)`. Sets may overlap in any way. | `:all` |
| `Group.reserve` | How many of those pieces are off the board but still in the game. That count is part of the position, and a pool lets groups share one supply. | `:exactly(0)` |

Reordering the groups may give other numbers, and so does giving a game more or fewer symmetries.

## Calls
| Call | What it does |
|-|-|
| `count(game)` | Returns the total without building the tables that convert positions. |
| `Numbering(game)` | Builds those tables. The result never changes, so threads can share it. |
| `numbers.total`, `numbers.per_turn` | How many numbers there are. Player n's start at `n * per_turn`. |
| `numbers.number_of(position)` | Returns the number, or none if the position isn't allowed. |
| `numbers.position_at(number)` | Returns the position, or none if the number is out of range. |
| `numbers.load(number, edit position)` | Does the same, into a position that you reuse. The number has to be in range. |
| `numbers.fill(edit table, (number, position) => …)` | Sets each item of a table, on all cores. Pass `first` to fill a piece that starts at another number. |
| `numbers.each(range, (number, position) => …)` | Visits a range in order. |
| `numbers.all().split(parts)` | Divides the numbers into even ranges, for threads or machines. Any `Range { start, end }` can be split. |
| `numbers.family_size(position)` | Returns how many positions share its number, or none if it isn't allowed. |
| `numbers.symmetry_to_stored(position)` | Returns a Symmetry that takes it to the position that its number gives back, or none if it isn't allowed. |

A Position has a `turn`, and these methods, which each take a group first: `place`, `remove`, `move`, `has`, `squares`, `bits`, `set_bits`, `reserve` and `set_reserve`. They panic at a group or a square that doesn't exist, at removing a piece that isn't there, and at placing one on another of its own group.

## When a description is refused
`count` and `Numbering` fail with a `Refusal`, which prints as a sentence. A later version may add cases, so give a `match` on them an `else`.
- `:overflow` means that the total would be more than 2^63 - 1, the largest Int.
- `:too_intricate` means that counting would take more work than the optional argument `max_effort` allows, so the total is unknown.
- `:bad_symmetry(symmetry)` means that a listed symmetry doesn't take the board's squares one to one onto themselves.
- `:asymmetric_squares(symmetry, group)` means that it takes one of a group's squares outside that group's set, or to a blocked square.
- `:too_many_symmetries` means that the listed ones combine into more than 16.
- `:bad_blocked_squares` means that a blocked square is off the board, or that their span runs backward.
- The other cases are slips in the players, groups or pools, such as a group's square that's off the board.

The default effort of 4 million allows a few seconds and about a gigabyte, or 4 GB for half a million groups in thirty pools. It's too little for ten groups that each have their own scattered half of a chessboard, for four pieces on 4,096 squares, and for these two plain games:
- Up to eight stones of two colors on a Go board, with its eight symmetries.
- Up to 5,000 counters that are shared between two reserves.

`Numbering(game, max_effort: 20_000_000)` is enough for those two, and takes a few seconds and up to about a gigabyte.

## Symmetries
A symmetry moves all the pieces on the board, and leaves their groups, the reserves and the turn alone. A game has all that its listed ones combine into, however they're listed. The positions that those take to each other are a *family*, and have one number, so the total counts families. A number always gives back the same member, the *stored* one.

```stet
import games/numbering { Description, Group, Numbering, Symmetry }

const rook = 1

fn main() {
  numbers = Numbering(Description {
    board_size: 64,
    groups: List.filled(3, Group { pieces: :exactly(1) }),
    symmetries: [Symmetry.left_right(8, 8), Symmetry.diagonal(8)],
  })

  Console.print("{numbers.total}")  // 62664

  var position = numbers.empty_position()
  for group, square in [6, 13, 60] { position.place(group, square) }
  number = numbers.number_of(position) else return
  stored = numbers.position_at(number) else return
  size = numbers.family_size(position) else return
  Console.print("{size}")  // 8

  // A table's moves are on the stored board, so take their squares back to the real one.
  to_stored = numbers.symmetry_to_stored(position) else return
  Console.print("{to_stored.inverse().apply_to_square(stored.squares(rook)[0])}")  // 13
}
```

| Symmetry | What it is |
|-|-|
| `Symmetry { squares }` | Takes square n to `squares[n]`. examples/games.stet has those of nine men's morris. |
| `Symmetry.left_right(columns, rows)`, `top_bottom`, `half_turn` | For a board that's numbered row by row. All three have the columns first, and they take a1 to h1, a8 and h8. |
| `Symmetry.diagonal(side)`, `quarter_turn(side)` | For a square board. The first takes b1 to a2, and the second takes a1 to a8. |
| `Symmetry.identity(board_size)` | Moves nothing. A game that lists only this has the numbers and the speed of one that lists none. |

A Symmetry has `apply_to_square`, `apply_to_position` and `inverse`.

**A wrong symmetry can spoil your table without warning.** The package doesn't know a game's moves, so a mirror that breaks them is accepted if it keeps the groups' sets. Unlike positions then share an entry, and one gets the other's value. List only symmetries that keep the moves, and beware of these two slips:
- **A top-bottom mirror with pawns.** `Symmetry.top_bottom(8, 8)` keeps squares 8 to 55, so it's accepted. A pawn on a7, which is about to promote, then shares an entry with one on a2. With pawns, list only `left_right`.
- **Columns and rows the wrong way round.** Columns come first, so for a board of 9 columns and 10 rows, write `Symmetry.left_right(9, 10)`. `left_right(10, 9)` has 90 squares too, so it's accepted if the pieces may stand anywhere. But it pairs square 0 with 9, which starts the second row, and not with its mirror image, 8.

## Blocked squares
No piece of any group may stand on a blocked square. That suits Stratego's lakes, or a slice of a pawn ending, in which the pawns are fixed and only the other pieces are numbered.

```stet
import games/numbering { Description, Group, Numbering }

const white_rook = 2
const e4 = 28
const e5 = 36

fn main() {
  // Two kings and two rooks, around pawns on e4 and e5.
  numbers = Numbering(Description {
    board_size: 64,
    groups: List.filled(4, Group { pieces: :exactly(1) }),
    blocked: :only([e4, e5]),
  })

  Console.print("{numbers.total}")  // 26776560

  var position = numbers.empty_position()
  for group, square in [4, 60, 0, 63] { position.place(group, square) }
  Console.print("{numbers.number_of(position) is none}")  // false

  // A piece can be put on a blocked square, but the position then has no number.
  position.remove(white_rook, 0)
  position.place(white_rook, e4)
  Console.print("{numbers.number_of(position) is none}")  // true
}
```

The other squares keep their own numbers, and reserves aren't affected. Blocking squares gives the same numbers and speed as leaving them out of every group's set.

A symmetry has to keep to what's left of each group's set. So the slice above can't list the left-right mirror, which would take a piece on d4 to e4, but one with pawns on d4 and e4 can.

## Pieces that don't fit
The total is 0, with no refusal, in either of these cases:
- A group *needs* its least count of pieces, less its largest reserve, on the board. Together, the groups that need any need more than the unblocked squares that they may use between them.
- A pool's least count, less its groups' largest reserves, is more than the unblocked squares that its groups may use between them.

That goes for `count` and `Numbering`, with symmetries or without, and whether squares are blocked or left out by hand. Slips in the description or its symmetries are still reported first. Any other description with no positions has a total of 0 if it can be counted, but may be `:too_intricate`.

The one limit is a board that's too large to go through. Divide `board_size` by 64, round up, and multiply by the number of groups, taking each as at least 1. If that's more than `max_effort`, the description is `:too_intricate` whether its pieces fit or not. The default allows two groups 128 million squares.

## Speed
On one core of a 2 GHz Xeon, real games' endings convert 10 to 35 million times a second, or about 3 to 9 million with symmetries. Going through the numbers in order, by `each` or `fill`, is usually several times faster. Building a Numbering for one takes about a millisecond, or 40 for nine men's morris with its 16 symmetries.

Unusual games are slower. One with more than 16 groups or 128 squares converts a few million times a second at best, and one with many crossing sets or thousands of squares may manage 100,000 or fewer. bench/README.md has the measurements, and says how to time your own machine.

## What's proved, and what's tested
**The main promise is only tested.** It's that every allowed position has one number, that no other position has any, and that every number below the total gives its position back.

These are proved for every game. Each proof is about calls that return, so it doesn't rule out a panic.
- Two identical pieces give the same number whether you place them in either order, trade their squares by `move`, or remove them and put them back the other way round. `place` and `remove` change no square but the one that they name.
- The ranges from `split` lie end to end, cover the whole range, and differ in size by at most one. `each` visits every number of its range once, in order, and `fill` works out every item from its own number. Those two are proved for callbacks that record the number, and it's only tested that the right position comes with it.
- A position with another board size or number of groups, or with a turn that no player has, gets no number. One from another game of the same shape isn't noticed, so it gets a number if this game allows it.
- A position gets a number, a family size and a symmetry, or none of the three. A symmetry's `inverse` takes every square back.
- The players' shares of `per_turn` numbers add up to the total, and `position_at` returns none only for a number outside it.
- `Numbering` builds no table until it has counted the positions, and none for a description that it refuses. With symmetries, counting does make some small lists.

For a game without symmetries, the counting is proved too, but only from the package's own form of your description. The total is exact for that form, `:overflow` is given only if that total is too large, and the form uses no blocked square. That the form allows just the positions that you described is only tested. Some of the arithmetic under the conversions is also proved, but no conversion is proved from end to end.

One rule is checked on every call: `number_of` panics rather than return a number outside its turn's share of the total.

Everything else is only tested, including the other refusals, and the totals, stored members, family sizes and reported symmetries of a game with symmetries.
- Generated games, with blocked squares or without, are compared with separate, plain versions of the rules, the numbers and the families. Small ones are tried in full, and larger ones are sampled, up to a total of 2^63 - 1.
- Twenty-seven chosen games, and the pawn slice above, are converted both ways on every number.
- Twenty-five games have their totals and a sample of their numbers pinned, so that they can't change.
- Generated games that are built around a known position mustn't have a total of 0. They're then made to need one square too many, and have to give 0.
- Generated games that are made to be costly are numbered or refused within 2 MB, plus 2 KB for each unit of `max_effort`.
- The totals for checkers and dobutsu shogi, and the solver's results, match the known ones. The two games that need more effort are run, and `each` and `fill` are tried on real threads.
- The examples above run in a new project. Checking it, or a program that makes every call above, warns of nothing inside the package. A condition that you have to meet, such as a number being in range, may be reported at your own line. The package still makes tests of its own at run time, which `stet add` counts as guards.
