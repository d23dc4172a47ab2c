# Notes

## Rules that must always hold
A position is *allowed* if it fits the description, with at most one piece on a square and none on a blocked one. A *family* is the positions that a game's symmetries take to each other. With no symmetries, each position is a family by itself.

1. Every allowed position has a number below the total. Two allowed positions have the same number exactly when they're in one family, and swapping identical pieces never changes it.
2. Every number below the total gives back an allowed position that has it, so there are no gaps. It's always the same member of the family, the *stored* one, and the symmetry that's reported for any member takes it there.
3. A position that isn't allowed never gets a number, a family size or a symmetry, so it can't read or spoil another's entry.
4. A description whose total would overflow is refused before any table is built, and one whose total fits is never said to overflow. The total counts families, however many positions they hold.
5. Dividing the numbers among threads visits each of them exactly once.
6. A description always gives the same numbers and stored members, on any machine and in any later version, so a saved table stays good. They don't depend on how its symmetries were listed, or on listing ones that move nothing.
7. Blocking squares gives the same numbers, stored members and speed as leaving them out of every group's set by hand.
8. Pieces that outnumber their squares give a total of 0 and no refusal, by README.md's rule and within its limit on the board. A description that allows a position never has a total of 0.
9. No call that README.md lists makes a caller's check warn inside the package. A condition that the caller has to meet may be reported at the caller's own line, and breaking it stops the program.

## Other rules
- A square that's listed twice in a set or blocked twice, or a group that's listed twice in a pool, counts once.
- A count or a span of squares that runs backward is refused, and isn't taken as empty. A game with no players is refused too.
- Of several faults, a slip in the players, groups or pools is reported first, and then one in the blocked squares. Then comes the first listed symmetry that isn't one to one, then the first that leaves a group's set, with the first such group, and then having more than 16 symmetries.
- A description that's both too large and too intricate may be refused for either reason.
- A symmetry has to keep to a group's unblocked squares even if the group has no pieces. It needn't keep to the set as it's written, or to the blocked squares.
- Two symmetries are different if they differ on any square, even one that no piece may use.
- `load` replaces a position that has another board size or number of groups with one of the right shape.
