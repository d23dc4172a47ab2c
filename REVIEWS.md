# Reviews

## 2027-01-07, at f1c2441
**No bug was found.**

### What was tried
All of it ran in an optimized caller, in a project of its own.
- **41,000 generated games,** on up to some 200 squares with up to 17 groups, mixing crossing sets, reserves, pools, blocked squares and up to 16 symmetries. Half were aimed at the edges of the fast methods, at pools that leave gaps, and at symmetries that fix many squares. 27,000 of the answers, totals or overflows, were compared with a separate count by Burnside's lemma.
- **In each game that had positions,** the first, the last and 38 other numbers were converted both ways. `each` and `fill` were compared with single conversions. Some 500 changed positions were judged by a separate copy of the rules, with their images, family sizes and symmetries, and `load` was given the spoiled positions to reuse.
- **About 150 descriptions of real games and large boards,** most with and without symmetries, including chess, draughts, xiangqi, shogi, Stratego, Go, 2048 and kalah. None took over 3 seconds to build or refuse, or over 400 MB.
- **Extremes:** totals at 2^63 - 1 and just above, 2^56 players, squares or pieces in reserve, no squares, every square blocked, 200,000 groups, one symmetry listed 100,000 times, and splitting the largest range.

### For the owner to decide
None of these gives a wrong answer.
1. **Plain descriptions can be refused as `:too_intricate`.** NOTES.md allows that, but README.md's examples suggest that it takes an exotic game. Both of these are refused by default, and numbered correctly in under 3 seconds with a `max_effort` of 20 million. Should the default be higher, or README.md name such cases?
   - A Go board with its eight symmetries, and up to eight stones of two colors in all: 428,276,729,041,669,392 families. It's accepted with seven stones, or with no symmetries.
   - One piece on 9 squares, and two groups that are only in reserve and share up to 5,000 counters: just 225,135,018 positions.
2. **Ordinary calls can make a caller's `stet check` warn inside the package,** saying "Its author needs to fix it". A caller that used `move` got two warnings (core/position.stet:118 and 119). The fuzzing caller got six others, in `reserve` (core/position.stet:127) and in the code under `load` (core/converting.stet:250, and core/divisor.stet:28 and 29). The first still released, and none of those guards failed. The script that looks for such warnings tries only README.md's examples. Should it try every call?
3. **A symmetry that's refused because of blocked squares doesn't say so.** With one piece anywhere on 64 squares, 28 and 36 blocked and the left-right mirror, the message is "symmetry 0 takes one of group 0's squares outside its set", though that set is `:all`. This goes with the open question in NOTES.md.

## 2027-01-07, at e2d9883
**No bug was found.** This review looked where the one above didn't, from a caller in a project of its own.

### What was tried
- **Starting from positions, and not from numbers,** since a random number seldom reaches a rare case. 18,500 games were each built around a known position, on up to 600 squares, with symmetries that include the cyclic, dihedral and quaternion kinds. In the 15,900 that weren't too large or too intricate, a separate copy of the rules judged 387,000 positions: crowded to one end, on the edges of words, with extreme counts, or their own mirror images. The 12 numbers on each side of each allowed one were converted both ways.
- **Every number of 2,047 of those games,** 334 million in all, on threads. `each`, `load` and `number_of` agreed, and the families' sizes added up to the total without symmetries.
- **Saved tables.** 1,500 games gave the same sampled numbers and positions as at d432b8e, c2eb112 and 31e47e1, and 1,500 with symmetries the same as at 31e47e1. Blocked squares were left out by hand for the old versions. Four games that block nothing run as many instructions as they did before blocking came, to within 0.001%.
- **Other builds.** Wasm gave the same answers as the native build on 1,000 games, and so did JavaScript, `--dev` and `--min --no-avx512` on 250. `stet release` passes.
- **Editing a position,** 27,000 times against a model, with reserves up to 2^56. Also `fill` inside `fill`, `fill` across a change of turn, a visit that fails, and the ready-made symmetries on every board up to 13 by 13.
- **Speed and limits.** Over 40 descriptions of real games all converted more than a million times a second, though the slowest, mirrored Jungle and xiangqi endings, only just. Nearly 40 made to be costly, with up to a million squares or 29 pools, took at most about 4 seconds and 1.2 GB.

### For the owner to decide
Both are gaps that NOTES.md or README.md names. The three above are still open.
1. **On a large board, pieces that no longer fit can be refused, where the ticket says that the total is 0.** NOTES.md says both that this "isn't a refusal" and that a description with no positions "may be too intricate too". README.md says only that the total is 0. A solver that steps through slices and skips the empty ones would stop there. Which rule should win?
   - 361 squares, groups of exactly 40 and 40, and all but the first four columns of 19 blocked, which leaves 76 squares: `:too_intricate`. With a `max_effort` of 20 million, it's 0.
   - 361 squares, groups of exactly 181 and 180, and square 180 blocked: `:too_intricate`, even at 100 million.
2. **A wrong symmetry is accepted if it keeps the sets, and then unlike positions share an entry without warning.** The package can't know a game's moves, but should README.md's warning be plainer, and cover the second slip too?
   - Two kings and a pawn on squares 8 to 55, with `top_bottom(8, 8)`: (4, 63, a pawn on 48) and (60, 7, a pawn on 8) both get 93,503, though only the first pawn is about to promote.
   - Two pieces anywhere on a board of 9 columns and 10 rows, with the arguments swapped as `left_right(10, 9)`: (0, 1) shares its number with (9, 8), and not with its mirror image (8, 7).
