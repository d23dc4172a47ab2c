# Notes

## Open questions about the spec
None.

## Rules that must always hold
A *family* is the positions that a game's symmetries take to each other. With no symmetries, each position is a family by itself.

1. Every allowed position has a number below the total. Two allowed positions have the same number exactly when they're in one family.
2. Every number below the total gives back an allowed position that has it, so there are no gaps. It's always the same member of the family, the *stored* one, and the symmetry that's reported for any member takes it there.
3. A position that isn't allowed never gets a number, a family size or a symmetry, so it can't read or spoil another's entry.
4. Swapping identical pieces never changes the number.
5. A description whose total would overflow is refused before any table is built, and one whose total fits is never said to overflow. The total counts families, however many positions they hold.
6. Dividing the numbers among threads visits each of them exactly once.
7. A description always gives the same numbers and stored members, on any machine and in any later version, so a saved table stays good. They don't depend on how its symmetries were listed, and symmetries that move nothing leave them as they are with none.
8. No position with a piece on a blocked square gets a number, and no number gives one back.
9. Blocking squares gives the same numbers, stored members and speed as leaving them out of every group's set by hand. So blocking none, or only squares that are in no group's set, changes nothing.
10. Pieces that outnumber their squares give a total of 0 and no refusal, by README.md's rule and within its limit on the board. A description that allows a position never has a total of 0.
11. No call that README.md lists makes a caller's check warn inside the package. A condition that the caller has to meet may be reported at the caller's own line, and breaking it stops the program.

## Other rules
- A position is allowed if it fits the description, with at most one piece on a square and none on a blocked one. The package knows no game's moves, so it numbers positions that play can't reach, such as touching kings. Mirror images share a number only if the description lists the mirror.
- A reserve is a count, for each group, of pieces that are off the board but still in the game. The count is part of the position, and several groups can share one supply.
- A total overflows above 2^63 - 1, the largest Int, since an Int is what indexes an array.
- Real games' endings convert millions of times a second. Unusual descriptions, with many crossing sets or thousands of squares, may convert slowly.
- A description whose total fits may be refused as `:too_intricate`, and the caller can then raise `max_effort`.
- A square that's listed twice in a set or blocked twice, or a group that's listed twice in a pool, counts once.
- A count or a span of squares that runs backward is refused, and so is a game with no players.
- A blocked square that's off the board, or a blocked span that runs backward, has a refusal of its own.
- A later version may add reasons for a refusal, though a caller that matches on every reason then needs an edit.
- Of several faults, a slip in the players, groups or pools is reported first, and then one in the blocked squares. Then comes the first listed symmetry that isn't one to one, then the first that leaves a group's set, with the first such group, and then having more than 16 symmetries. All of those come before a total of 0.
- A symmetry has to keep to what's left of a group's set without the blocked squares, even if the group has no pieces. One that takes such a square to a blocked one is refused as `:asymmetric_squares`, with the same text as one that leaves the set, and is never dropped silently. A symmetry needn't keep to the set as it's written, or to the blocked squares. Two symmetries are different if they differ on any square, even one that no piece may use.
- A description that's both too large and too intricate may be refused for either reason. One that has no positions may be too intricate too, unless rule 10 covers it.
- A position with another board size or number of groups has no number. `load` replaces it with one of the right shape.
