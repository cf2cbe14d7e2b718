# Reviews

## 2027-01-08, independent review
I read the spec, the code and the claims on `lay`, and then tried:
- About 20,000 jobs with ragged, scribbled, holed and sharply notched outlines, or up to 40 openings, measuring the drawn shapes.
- 5,000 floors and walls of real sizes, walls up to 1 km long, and mixes of up to 2,000 lengths.
- The same kinds of job in millimetres and in microns, with more and more corners and openings.
- README.md's example from another project, and `stet test --for 3m`. `lay` never panicked.

### Bugs, all fixed
1. **The edge that leads to a hole broke the stagger.** With an edge from (500, 0) up to a hole, bricks met at x = 500 in five rows running, with no mortar. With one near the wall's end, a wall that can be laid was refused as `nothing_fits`. See tests/outlines.tests.
2. **Time grew as the fourth power of a row's corners.** In microns, 12,000 bricks on 1,000 surveyed points took 64 s, and now take 0.3 s. See tests/speed.tests.
3. **A whole brick was counted as cut,** with a mark from a point to itself, if it held just the tip of a sloping notch. See tests/marks.tests.

### For the owner to decide
I tried each of these, and left it as it is. (The owner has since decided them all. 1 led to `min_thickness` and 5 to `lay_finding_rip`, and NOTES.md has the rest.)
1. **Should `min_cut` limit notches and rips?** It's measured from tip to tip, so an opening from (1, 1) to (439, 99) leaves an L of brick that's 1 mm thick in both arms, and then a strip 1 mm high. The claims allow that, though nobody could cut it. A least thickness would prevent it, and would defeat more jobs.
2. **May a short unit be ripped or notched?** With `min_cut` 150, a 102 mm header in a ripped row is a cut piece of 102 mm. Read strictly, SPEC.md forbids that. Refusing it would defeat most bonds that have such a unit.
3. **May drawn shapes overlap in a sharp notch?** With a notch from (0, 350) to (226, 10) to (0, 280), two faces of one brick share the triangle (225, 11), (226, 10), (225, 12). This only happens where the gap is under two measures high. The alternatives are fractional corners, or thin wedges that are drawn with no area.
4. **Should a straight rake be one mark?** A vent 900 mm away in the same row turns one into three, each within the rounding. Keeping each face's exact edges would cure that, and the square growth in README.md, but it means reworking the proofs about the outline.
5. **Should a gable's peak defeat the job?** A brick gable 2,000 wide is laid if it's 600 high, and is `nothing_fits` at 610. `first_row_rip` is the only way round it.
6. **Is the search thorough enough?** It gave up on 557 of 1,000 irregular floors whose planks had to lap by exactly half. Another seed and 20 times the backups laid 24 of those. That never helped with the other 4,000 jobs, of which it gave up on 13.
7. **Is a slow mix acceptable?** With 12 unrelated lengths in microns and no cutting, 900 pieces took 2 s. In millimetres, a like job took 2 ms.

## 2027-01-08, second review
I read the spec, the code and the claims, and then called the package from another project with:
- 150,000 walls, floors, gables and roofs of real sizes, with every kind of reuse, `min_thickness`, `start_with_offcuts` and both calls. A separate checker measured the stagger, strips, legs, split pieces, marks and cutting list, and found no limit broken.
- 50,000 more that were moved to the largest coordinates, had their openings split up, or were mirrored or laid without `min_thickness`.
- 6,000 stepped floors with `start_with_offcuts`, against an exact search, and 14,000 long jobs, up to 300 m, for time.
- Bonds on plain rectangles from 3 to 12 m wide, empty and doubled outlines, and measures of a billion. Nothing panicked.

### Bug, not yet fixed
1. **One sliver at a wall scrambles a third-lap bond across the whole floor.**
   - *Input:* a rectangle from (0, 0) to (9000, 3840), `running_bond(1285, joint: 0, rows: 3)`, `row_height` 192, `min_stagger` and `min_cut` 300, and `random.new(1)`. The bond's only fault is a sliver of 5 at the right wall, in every third row.
   - *Right answer:* the bond, changed near the right wall, since README.md says that for a sliver "nearby joints are dropped or moved". Moving just the last joint of each row keeps every limit. These three rows repeat, and take 160 planks:

         1285 1285 1285 1285 1285 1285  990  300
          428 1285 1285 1285 1285 1285 1247  900
          856 1285 1285 1285 1285 1285 1119  600

   - *What it did:* it succeeds, but loses 52 of the bond's 140 joints, some of them at the left wall, over 8 m from the sliver. It shortens 75 planks in mid-row, and orders 182. Rows 3 to 5 are:

          304 1285  852  575  967 1157 1285  556 1118  901
          677  485  917 1237  967 1228  614 1156 1248  471
          305 1232  927  552  600 1095 1102  614  300  854  648  771

   - *How often:* of seeds 1 to 100, 90 change a joint at the left wall, and the other 10 fail as `gave_up`. Of the 900 widths from 3000 to 11,990 in steps of 10, 332 change a joint that's more than two planks from the right wall, and 25 give up. At 20,600 wide, the left wall's joints still change. I didn't see it in a half lap, in brick, or with a stagger of 200.
   - NOTES.md does let a second search change three joints at each end of every span, and this stays within that. I count it because README.md promises less change, and nobody who asked for this bond would accept the floor.

### For the owner to decide
I tried each of these, and left it as it is.
1. **Should the cutting list keep a row's first piece with the piece whose offcut it is?** With planks of one length it nearly always does. With a mix of two to four lengths, it didn't for a third to two thirds of the rows that start with their offcut. Take a mix of 600, 900 and 1200 on a floor 4300 by 3840, with rows 192 high, a stagger of 200, a least cut of 100, a kerf of 3, matched ends and seed 1. Row 3 starts with the 197 that row 2 leaves, but the list saws it from the unit that ends row 14. So whoever saws by the list still has to label and find pieces. The ticket asked for the list to be made as before. README.md said "now and then", which I've corrected.
2. **Should an offcut come from a longer unit, if the shortest leaves too little?** With that mix and limits of 300, none of 9,000 rows started with an offcut, since each is under `min_cut`. This adds to the first open question in NOTES.md.
3. **May matched ends defeat a plain floor?** Planks of 1285 in a half lap, with limits of 300, are `nothing_fits` on 179 of those 900 widths, such as 8400. All are laid without reuse. The ticket allowed such defeats, but may not have expected one floor in five.
4. **May a row give up a start that it could have kept?** It did on 5 of the 6,000 stepped floors. On (0, 0), (411, 0), (411, 40), (366, 40), (366, 300), (0, 300), with planks of 120, rows 20 high, limits of 40 and seed 5591, row 0 starts with 55, though a whole plank works. README.md names this gap.
5. **Should `lay_finding_rip` stop sooner when no rip helps?** Shingles of 80 and 87, with joints of 6, no bed joint, rows 125 high, a stagger of 38, a least cut of 75 and `start_with_offcuts`, on (0, 0), (85520, 0), (60787, 2349), (24733, 2349), give up in 0.4 s by `lay`, and in 66 s by this call. README.md warns that each try can take as long as `lay`.
