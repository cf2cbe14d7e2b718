# Reviews

## 2027-01-08, independent review
I read the spec, the code and the claims on `lay`, and then tried:
- About 20,000 jobs with ragged, scribbled, holed and sharply notched outlines, or up to 40 openings, measuring the drawn shapes.
- 5,000 floors and walls of real sizes, walls up to 1 km long, and mixes of up to 2,000 lengths.
- The same kinds of job in millimetres and in microns, with more and more corners and openings.
- README.md's example from another project, and `stet test --for 3m`. `lay` never panicked.

### Bugs, all fixed
1. **The edge that leads to a hole broke the stagger.** With an edge from (500, 0) up to a hole, bricks met at x = 500 in five rows running, with no mortar. With one near the wall's end, a wall that can be laid was refused as `nothing_fits`. See tests/outlines.tests.
2. **Time grew as the fourth power of a row's corners.** In microns, 12,000 bricks on 1,000 surveyed points took 64 s, and now take 0.3 s. See tests/speed.tests.
3. **A whole brick was counted as cut,** with a mark from a point to itself, if it held just the tip of a sloping notch. See tests/marks.tests.

### For the owner to decide
I tried each of these, and left it as it is. (The owner has since decided them all. 1 led to `min_thickness` and 5 to `lay_finding_rip`, and NOTES.md has the rest.)
1. **Should `min_cut` limit notches and rips?** It's measured from tip to tip, so an opening from (1, 1) to (439, 99) leaves an L of brick that's 1 mm thick in both arms, and then a strip 1 mm high. The claims allow that, though nobody could cut it. A least thickness would prevent it, and would defeat more jobs.
2. **May a short unit be ripped or notched?** With `min_cut` 150, a 102 mm header in a ripped row is a cut piece of 102 mm. Read strictly, SPEC.md forbids that. Refusing it would defeat most bonds that have such a unit.
3. **May drawn shapes overlap in a sharp notch?** With a notch from (0, 350) to (226, 10) to (0, 280), two faces of one brick share the triangle (225, 11), (226, 10), (225, 12). This only happens where the gap is under two measures high. The alternatives are fractional corners, or thin wedges that are drawn with no area.
4. **Should a straight rake be one mark?** A vent 900 mm away in the same row turns one into three, each within the rounding. Keeping each face's exact edges would cure that, and the square growth in README.md, but it means reworking the proofs about the outline.
5. **Should a gable's peak defeat the job?** A brick gable 2,000 wide is laid if it's 600 high, and is `nothing_fits` at 610. `first_row_rip` is the only way round it.
6. **Is the search thorough enough?** It gave up on 557 of 1,000 irregular floors whose planks had to lap by exactly half. Another seed and 20 times the backups laid 24 of those. That never helped with the other 4,000 jobs, of which it gave up on 13.
7. **Is a slow mix acceptable?** With 12 unrelated lengths in microns and no cutting, 900 pieces took 2 s. In millimetres, a like job took 2 ms.
