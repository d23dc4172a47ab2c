# Reviews

## 2027-01-07, at f1c2441
**No bug was found.**

### What was tried
All of it ran in an optimized caller, in a project of its own.
- **41,000 generated games,** on up to some 200 squares with up to 17 groups, mixing crossing sets, reserves, pools, blocked squares and up to 16 symmetries. Half were aimed at the edges of the fast methods, at pools that leave gaps, and at symmetries that fix many squares. 27,000 of the answers, totals or overflows, were compared with a separate count by Burnside's lemma.
- **In each game that had positions,** the first, the last and 38 other numbers were converted both ways. `each` and `fill` were compared with single conversions. Some 500 changed positions were judged by a separate copy of the rules, with their images, family sizes and symmetries, and `load` was given the spoiled positions to reuse.
- **About 150 descriptions of real games and large boards,** most with and without symmetries, including chess, draughts, xiangqi, shogi, Stratego, Go, 2048 and kalah. None took over 3 seconds to build or refuse, or over 400 MB.
- **Extremes:** totals at 2^63 - 1 and just above, 2^56 players, squares or pieces in reserve, no squares, every square blocked, 200,000 groups, one symmetry listed 100,000 times, and splitting the largest range.

### For the owner to decide
None of these gives a wrong answer.
1. **Plain descriptions can be refused as `:too_intricate`.** NOTES.md allows that, but README.md's examples suggest that it takes an exotic game. Both of these are refused by default, and numbered correctly in under 3 seconds with a `max_effort` of 20 million. Should the default be higher, or README.md name such cases?
   - A Go board with its eight symmetries, and up to eight stones of two colors in all: 428,276,729,041,669,392 families. It's accepted with seven stones, or with no symmetries.
   - One piece on 9 squares, and two groups that are only in reserve and share up to 5,000 counters: just 225,135,018 positions.
2. **Ordinary calls can make a caller's `stet check` warn inside the package,** saying "Its author needs to fix it". A caller that used `move` got two warnings (core/position.stet:118 and 119). The fuzzing caller got six others, in `reserve` (core/position.stet:127) and in the code under `load` (core/converting.stet:250, and core/divisor.stet:28 and 29). The first still released, and none of those guards failed. The script that looks for such warnings tries only README.md's examples. Should it try every call?
3. **A symmetry that's refused because of blocked squares doesn't say so.** With one piece anywhere on 64 squares, 28 and 36 blocked and the left-right mirror, the message is "symmetry 0 takes one of group 0's squares outside its set", though that set is `:all`. This goes with the open question in NOTES.md.
