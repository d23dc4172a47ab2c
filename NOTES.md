# Notes

## Open questions about the spec
- **What is an "allowed" position?** It's taken to be any that fits the description, with at most one piece on a square. The package knows no game's moves, so it numbers positions that play can't reach, such as touching kings, and it gives mirror images different numbers.
- **What is a reserve?** It's taken to be a count, for each group, of pieces that are off the board but still in the game. The count is part of the position. For games whose pieces change sides or promote, several groups can share one supply.
- **What overflows?** A total is taken to overflow above 2^63 - 1, the largest Int, since an Int is what indexes an array.
- **Must every description convert millions of times a second?** It's taken to mean real games' endings. Many crossing sets, or boards of thousands of squares, are ten or more times slower (see Speed in README.md). Another order could speed up the large boards, but would change their numbers, against rule 7.
- **May a description whose total fits be refused?** It's taken that it may, as `:too_intricate`, and the caller can then raise `max_effort`. Four different pieces on 4,096 squares are refused by default. The alternative is no default limit, and then a short description could use up the memory.

## Rules that must always hold
1. Every allowed position has a number below the total, and no other position has that number.
2. Every number below the total gives back the allowed position that has it, so there are no gaps.
3. A position that isn't allowed never gets a number, so it can't read or spoil another's entry.
4. Swapping identical pieces never changes the number.
5. A description whose total would overflow is refused before any table is built, and one whose total fits is never said to overflow.
6. Dividing the numbers among threads visits each of them exactly once.
7. A description always gives the same numbers, on any machine and in any later version, so a saved table stays good.

## Other rules
- A square that's listed twice in a set, or a group that's listed twice in a pool, counts once.
- A count or a span of squares that runs backward is refused, and so is a game with no players.
- A description that's both too large and too intricate may be refused for either reason. One that has no positions may be too intricate too.
- A position with another board size or number of groups has no number. `load` replaces it with one of the right shape.
