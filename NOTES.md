# Notes

## Open questions
- SPEC.md doesn't say what happens where an opening or a sloping edge takes only part of a row's height. Leaving that part bare would put holes in a wall, so the pieces there are notched, ripped or raked to fit.
- Does the minimum length limit those cuts too? Here it doesn't. A piece is measured along its row, from tip to tip, so a notch may leave a narrow leg and a rip may leave a thin strip.

## Rules that must always hold
1. Pieces and joints fill each span of each row exactly, with no gap and no overlap.
2. Nothing is laid in an opening.
3. A joint is at least the required distance from every joint in the rows above and below it.
4. No piece is cut shorter than the minimum, and none is longer than the unit that it comes from.
5. A job that can't be laid within these limits fails and names the row. No limit is relaxed.
6. The counts cover every piece once, so nobody orders too few units.
7. The same job and the same random numbers give the same layout.
