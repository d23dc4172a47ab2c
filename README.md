# numbering
A Stet package that numbers all arrangements of a game's pieces without gaps, so that an endgame table can be a plain array with no stored keys.

Add it to your project with `stet add PATH/TO/THIS/FOLDER games/numbering`.

```stet
import games/numbering { Description, Group, Numbering }

const white_king = 0
const black_king = 1
const pawns = 2

fn main() {
  king = Group { pieces: :exactly(1) }
  two_pawns = Group { pieces: :exactly(2), squares: :between(8, 55) }
  numbers = Numbering(Description { board_size: 64, groups: [king, king, two_pawns] })
  Console.print("{numbers.total}")  // 8532192

  // Work out a value for every position, on all cores.
  var can_promote = List.filled(numbers.total, false)
  numbers.fill(edit can_promote, (_, each) => (each.bits(pawns) >> 48) != 0)

  var position = numbers.empty_position()
  position.place(white_king, 4)
  position.place(black_king, 60)
  position.place(pawns, 12)
  position.place(pawns, 48)
  position.turn = 1

  if numbers.number_of(position) is some(number) {
    Console.print("{can_promote[number]}")  // true
    Console.print("{numbers.position_at(number) == position}")  // true
  }
}
```

examples/rook_mate.stet is a whole solver for king and rook against king, with all eight symmetries: `stet build examples/rook_mate.stet -o tmp/rook_mate && tmp/rook_mate`.

## Describing a game
Squares, groups and players are counted from 0. examples/games.stet describes chess, checkers, nine men's morris, dobutsu shogi and xiangqi.

The package knows no game's moves, so it also numbers positions that play can't reach, such as touching kings. A *reserve* is a count of a group's pieces that are off the board but still in the game. That count is part of the position, and a pool lets several groups share one supply.

| Field | Meaning | Default |
|-|-|-|
| `Description.board_size` | How many squares there are, which may be more than 64. Each holds at most one piece. | |
| `Description.groups` | The groups of identical pieces. | |
| `Description.pools` | Limits on several groups together, for pieces that promote or change sides, as in `Pool { groups: [0, 1], pieces: :up_to(12) }`. | `[]` |
| `Description.players` | How many turns there are. Use 1 if the turn doesn't matter. | 2 |
| `Description.symmetries` | Mirrors and turns of the board, whose images share a number. See Symmetries, below. | `[]` |
| `Description.blocked` | Squares where no piece may stand, in any form that `Group.squares` takes. See Blocked squares, below. | `:only([])` |
| `Group.pieces` | Its pieces, on the board and in reserve together: `:exactly(n)`, `:up_to(n)` or `:between(least, most)`. | |
| `Group.squares` | Where they may stand: `:all`, `:between(first, last)`, `:only([…])` or `:bits(bitboard)`. Sets may overlap in any way. | `:all` |
| `Group.reserve` | How many of those pieces are in reserve. | `:exactly(0)` |

## Calls
| Call | What it does |
|-|-|
| `count(game)` | Returns the total without building tables. It may be 0: see Pieces that don't fit, below. |
| `Numbering(game)` | Builds the tables. The result never changes, so threads can share it. |
| `numbers.total`, `numbers.per_turn` | How many positions there are, or with symmetries how many families. Player n's start at `n * per_turn`. |
| `numbers.number_of(position)` | Returns the number, or none if the position isn't allowed. |
| `numbers.family_size(position)` | Returns how many positions share its number, or none if it isn't allowed. |
| `numbers.symmetry_to_stored(position)` | Returns a Symmetry that takes it to the position that its number gives back, or none if it isn't allowed. |
| `numbers.position_at(number)` | Returns the position, or none if the number is out of range. |
| `numbers.load(number, edit position)` | The same, into a position that you reuse. The number has to be in range. |
| `numbers.all().split(parts)` | Divides the numbers into even ranges, for threads or machines. Any `Range { start, end }` can be split. |
| `numbers.each(range, (number, position) => …)` | Visits a range in order. |
| `numbers.fill(edit table, (number, position) => …)` | Sets each item of a table, on all cores. Pass `first` to fill a piece that starts at another number. |

A Position has a `turn`, and these methods, which each take a group first: `place`, `remove`, `move`, `has`, `squares`, `bits`, `set_bits`, `reserve` and `set_reserve`. They panic at a group or a square that doesn't exist, at removing a piece that isn't there, and at placing one on another of its own group.

`count` and `Numbering` fail with a `Refusal`:
- `:overflow` means that there are more than 2^63 - 1 positions. With symmetries, only the families have to fit.
- `:too_intricate` means that counting them would pass the optional argument `max_effort`, so the total is unknown. Its default of 4 million allows a few seconds and about a gigabyte, or 4 GB for half a million groups in thirty pools. Plain games can need more, as these two do. An effort of 20 million is enough for both, as in `Numbering(game, max_effort: 20_000_000)`, and takes them a few seconds and up to about a gigabyte.
  - Up to eight stones of two colors on a Go board, with its eight symmetries.
  - Up to 5,000 counters that are shared between two reserves.

  The default is also too little for ten groups that each have their own scattered half of a chessboard, or four pieces on 4,096 squares.
- `:bad_symmetry(symmetry)` means that a listed symmetry doesn't take the board's squares one to one onto themselves.
- `:asymmetric_squares(symmetry, group)` means that it takes one of a group's squares outside that group's set, or to a blocked square.
- `:too_many_symmetries` means that the listed ones combine into more than 16.
- `:bad_blocked_squares` means that a blocked square is off the board, or that their span runs backward.
- The other cases are slips in the players, groups or pools, such as a group's square that's off the board.

A later version may add cases, so give a `match` on them an `else`.

A description's numbers never change, so you can save a table. Reordering its groups may give other numbers, and so does giving it more or fewer symmetries.

## Symmetries
A symmetry moves all the pieces on the board, and leaves their groups, the reserves and the turn alone. A game has all that its listed ones combine into, and the positions that those take to each other are a *family*. Each family has one number, which any member converts to. `position_at`, `load`, `each` and `fill` always give the same member, the *stored* one. How the symmetries are listed makes no difference.

```stet
import games/numbering { Description, Group, Numbering, Symmetry }

const rook = 1

fn main() {
  numbers = Numbering(Description {
    board_size: 64,
    groups: List.filled(3, Group { pieces: :exactly(1) }),
    symmetries: [Symmetry.left_right(8, 8), Symmetry.diagonal(8)],
  })

  Console.print("{numbers.total}")  // 62664

  var position = numbers.empty_position()
  for group, square in [6, 13, 60] { position.place(group, square) }
  number = numbers.number_of(position) else return
  stored = numbers.position_at(number) else return
  size = numbers.family_size(position) else return
  Console.print("{size}")  // 8

  // A table's moves are on the stored board, so take their squares back to the real one.
  to_stored = numbers.symmetry_to_stored(position) else return
  Console.print("{to_stored.inverse().apply_to_square(stored.squares(rook)[0])}")  // 13
}
```

| Symmetry | What it is |
|-|-|
| `Symmetry { squares }` | Takes square n to `squares[n]`. examples/games.stet has those of nine men's morris. |
| `Symmetry.left_right(columns, rows)`, `top_bottom`, `half_turn` | For a board that's numbered row by row. All three have the columns first, and they take a1 to h1, a8 and h8. |
| `Symmetry.diagonal(side)`, `quarter_turn(side)` | For a square board. The first takes b1 to a2, and the second takes a1 to a8. |
| `Symmetry.identity(board_size)` | Moves nothing. A game that lists only this has the numbers and the speed of one that lists none. |

A Symmetry has `apply_to_square`, `apply_to_position` and `inverse`.

**A wrong symmetry can spoil your table without warning.** The package doesn't know a game's moves, so a mirror that breaks them is accepted if it keeps the groups' sets. Unlike positions then share an entry, and one gets the other's value. List only symmetries that keep the moves, and beware of these two slips:
- **A top-bottom mirror with pawns.** `Symmetry.top_bottom(8, 8)` keeps squares 8 to 55, so it's accepted. A pawn on a7, which is about to promote, then shares an entry with one on a2. With pawns, list only `left_right`.
- **Columns and rows the wrong way round.** Columns come first, so for a board of 9 columns and 10 rows, write `Symmetry.left_right(9, 10)`. `left_right(10, 9)` has 90 squares too, so it's accepted if the pieces may stand anywhere. But it pairs square 0 with 9, which starts the second row, and not with its mirror image, 8.

## Blocked squares
No piece of any group may stand on a blocked square. That suits Stratego's lakes, or a slice of a pawn ending, in which the pawns are fixed and only the other pieces are numbered.

```stet
import games/numbering { Description, Group, Numbering }

const white_rook = 2
const e4 = 28
const e5 = 36

fn main() {
  // Two kings and two rooks, around pawns on e4 and e5.
  numbers = Numbering(Description {
    board_size: 64,
    groups: List.filled(4, Group { pieces: :exactly(1) }),
    blocked: :only([e4, e5]),
  })

  Console.print("{numbers.total}")  // 26776560

  var position = numbers.empty_position()
  for group, square in [4, 60, 0, 63] { position.place(group, square) }
  Console.print("{numbers.number_of(position) is none}")  // false

  // A piece can be put on a blocked square, but the position then has no number.
  position.remove(white_rook, 0)
  position.place(white_rook, e4)
  Console.print("{numbers.number_of(position) is none}")  // true
}
```

The other squares keep their own numbers, and reserves aren't affected. If the pieces now outnumber their squares, the total is 0, as the next section says. Blocking squares gives the same numbers and speed as leaving them out of every group's set, so a table that was saved that way stays good.

A symmetry has to keep to what's left of each group's set. So the slice above can't list the left-right mirror, which would take a piece on d4 to e4, but one with pawns on d4 and e4 can.

## Pieces that don't fit
The total is 0, with no refusal, in either of these cases:
- A group *needs* its least count of pieces, less its largest reserve, on the board. Together, the groups that need any need more than the unblocked squares that they may use between them.
- A pool's least count, less its groups' largest reserves, is more than the unblocked squares that its groups may use between them.

That goes for `count` and `Numbering`, with symmetries or without, and whether squares are blocked or left out by hand. Slips in the description or its symmetries are still reported first. Any other description with no positions has a total of 0 if it can be counted, but may be `:too_intricate`.

The one limit is a board that's too large to go through. Divide `board_size` by 64, round up, and multiply by the number of groups, taking each as at least 1. If that's more than `max_effort`, the description is `:too_intricate` whether its pieces fit or not. The default allows two groups 128 million squares.

## Speed
On one core of a 2 GHz Xeon, real games' endings convert 10 to 35 million times a second, or about 3 to 9 million with symmetries. Going through the numbers in order, by `each` or `fill`, is usually several times faster. Building a Numbering for one takes about a millisecond, or 40 for nine men's morris with its 16 symmetries.

Unusual games are slower. One with more than 16 groups or 128 squares converts a few million times a second at best, and one with many crossing sets or thousands of squares may manage 100,000 or fewer. bench/README.md has the measurements, and says how to time your own machine.

## What's proved, and what's tested
**The main promise, that every allowed position has one number and that the number gives it back, is only tested.** The proofs cover parts of it, and have three limits:
- They start from a *plan*, which a description is first turned into. That's a list of steps, each of which puts some of a group's pieces in one region or in reserve. If the pieces outnumber their squares, the plan allows nothing. That a plan allows exactly the description's positions, and that its steps know how much room each region has left, is only tested.
- With symmetries that move a square, the total, the numbers, the stored members, the families' sizes and the reported symmetries are only tested. What's said below of totals, blocked squares, the tables and the general method is for games without them.
- Each proof is about calls that return, so it doesn't rule out a panic.

These are proved:
- **Totals.** A total is exactly the number of ways to take the plan's steps, for all players. `:overflow` is only given if that's above 2^63 - 1. When a description is refused for another reason is only tested.
- **Refusals.** `Numbering` builds tables only after the count has succeeded, and none for a description that it refuses. With symmetries, the count itself does make small lists, of the ways to fill up to 16 squares.
- **Symmetries.** The check of a description passes only symmetries that are one to one on the board. That `count` and `Numbering` run that check is only tested. `inverse` takes every square back. A position gets a number, a family size and a symmetry, or none of the three.
- **Blocked squares.** No step of the plan uses a blocked square, however they're written. That a piece on one gets no number, and that no number puts one there, is only tested.
- **The arithmetic under the conversions.** Binomials and divisions are exact. The ways to put identical pieces on up to 64 free squares are numbered without gaps, and each number gives its way back. That covers the basic formula, and the fast `number_of`'s shortcut for up to four pieces. The other shortcuts are only tested.
- **The tables.** The main tables hold the plan's exact counts, and leave out only choices that lead to no position. Building the fast methods' tables from them is only tested.
- **The general method of finding a number,** which compact games don't usually take (see Speed). It follows the plan's formula, and refuses two pieces on one square or a count that a step doesn't allow. Its only other refusal is of a piece or a reserve that no step covers. Finding those is only tested, and so is that `number_of` passes on this method's answer.
- **Positions of another shape.** A position with another board size or number of groups, or with a turn that no player has, gets no number. One from another game of the same shape isn't noticed, so it gets a number if this game allows it.
- **Turns.** The players' shares of `per_turn` numbers add up to the total, and `position_at` returns none only for a number outside it.
- **Swapping.** Two identical pieces give the same number whether they're placed in either order, trade squares by `move`, or are removed and put back the other way round. `place` and `remove` change no square but the one that they name.
- **Dividing the work.** The ranges from `split` lie end to end, cover the whole range, and differ in size by at most one. `each` visits every number of its range once, in order, and `fill` works out every item from its own number. Those two are proved for callbacks that record the number. That the right position comes with it is only tested.

This is checked on every call: `number_of` panics if it would return a number outside its turn's share of the total. It's proved that no number gets past that check.

The rest is only tested, including `number_of` for compact games, and which position `position_at`, `load`, `each` and `fill` give in any game:
- **That exactly the allowed positions are numbered, without gaps and both ways.** Generated small games are compared, on every arrangement, with a plain version of the rules. Eighteen games that reach each method's larger cases are tried on all of their 4 million positions, and on a changed copy of each. Larger games are sampled, up to a total of 2^63 - 1.
- **That every method gives the same numbers and totals.** They're compared, on real and generated games, with a plain version that has its own plan and its own arithmetic.
- **That each family has one number, with no gaps.** Generated games with many kinds of symmetry have their totals compared with a plain count by Burnside's lemma. For each number that's tried, a plain version lists the family, and every member has to get that number, the family's size and a symmetry that leads to the stored one. Small generated games and nine larger ones are tried on every number, and the rest are sampled. Listing the symmetries another way has to give the same stored members.
- **That a piece on a blocked square never gets a number, and never comes from one.** Generated games that block squares, with symmetries or without, are compared with the plain versions in the same ways. They also have to match the same game with those squares left out by hand: in the plan, or with symmetries in the refusal or the sampled numbers. The pawn slice above is compared on all of its 27 million numbers.
- **That pieces which outnumber their squares give 0, and a game with a position never does.** Generated games on up to 640 squares are built around a known position, and then made to need one square too many.
- **That the numbers never change.** Twelve games have their totals and 101 numbers each pinned, on boards of up to 1,100 squares. Thirteen with symmetries have 2,000 more each.
- Generated games with many groups, pools and crossing sets, with symmetries or without, are numbered or refused within 2 MB, plus 2 KB for each unit of `max_effort`.
- The eight stones and the 5,000 counters are refused by default, and get their known totals with an effort of 20 million.
- The totals for checkers and dobutsu shogi, and the demo's solution, match the known ones.
- `each` and `fill` give each number its own position, also on real threads.
- The examples above run in a new project, whose check warns of nothing inside the package. Nor does that of a program that makes every call above. A condition that a caller has to meet, such as a number being in range, may be reported at the caller's own line. The package still makes tests of its own at run time, which `stet add` counts as guards.
