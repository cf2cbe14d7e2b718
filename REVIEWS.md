# Reviews

## 2027-01-08, independent review
I read the spec, the code and the claims on `lay`, and then tried:
- About 20,000 jobs with ragged, scribbled, holed and sharply notched outlines, or up to 40 openings, measuring the drawn shapes.
- 5,000 floors and walls of real sizes, walls up to 1 km long, and mixes of up to 2,000 lengths.
- The same kinds of job in millimetres and in microns, with more and more corners and openings.
- README.md's example from another project, and `stet test --for 3m`. `lay` never panicked.

### Bugs, all fixed
1. **The edge that leads to a hole broke the stagger.** With an edge from (500, 0) up to a hole, bricks met at x = 500 in five rows running, with no mortar. With one near the wall's end, a wall that can be laid was refused as `nothing_fits`. See tests/outlines.tests.
2. **Time grew as the fourth power of a row's corners.** In microns, 12,000 bricks on 1,000 surveyed points took 64 s, and now take 0.3 s. See tests/speed.tests.
3. **A whole brick was counted as cut,** with a mark from a point to itself, if it held just the tip of a sloping notch. See tests/marks.tests.

### For the owner to decide
I tried each of these, and left it as it is. (The owner has since decided them all. 1 led to `min_thickness` and 5 to `lay_finding_rip`, and NOTES.md has the rest.)
1. **Should `min_cut` limit notches and rips?** It's measured from tip to tip, so an opening from (1, 1) to (439, 99) leaves an L of brick that's 1 mm thick in both arms, and then a strip 1 mm high. The claims allow that, though nobody could cut it. A least thickness would prevent it, and would defeat more jobs.
2. **May a short unit be ripped or notched?** With `min_cut` 150, a 102 mm header in a ripped row is a cut piece of 102 mm. Read strictly, SPEC.md forbids that. Refusing it would defeat most bonds that have such a unit.
3. **May drawn shapes overlap in a sharp notch?** With a notch from (0, 350) to (226, 10) to (0, 280), two faces of one brick share the triangle (225, 11), (226, 10), (225, 12). This only happens where the gap is under two measures high. The alternatives are fractional corners, or thin wedges that are drawn with no area.
4. **Should a straight rake be one mark?** A vent 900 mm away in the same row turns one into three, each within the rounding. Keeping each face's exact edges would cure that, and the square growth in README.md, but it means reworking the proofs about the outline.
5. **Should a gable's peak defeat the job?** A brick gable 2,000 wide is laid if it's 600 high, and is `nothing_fits` at 610. `first_row_rip` is the only way round it.
6. **Is the search thorough enough?** It gave up on 557 of 1,000 irregular floors whose planks had to lap by exactly half. Another seed and 20 times the backups laid 24 of those. That never helped with the other 4,000 jobs, of which it gave up on 13.
7. **Is a slow mix acceptable?** With 12 unrelated lengths in microns and no cutting, 900 pieces took 2 s. In millimetres, a like job took 2 ms.

## 2027-01-08, second review
I read the spec, the code and the claims, and then called the package from another project with:
- 150,000 walls, floors, gables and roofs of real sizes, with every kind of reuse, `min_thickness`, `start_with_offcuts` and both calls. A separate checker measured the stagger, strips, legs, split pieces, marks and cutting list, and found no limit broken.
- 50,000 more that were moved to the largest coordinates, had their openings split up, or were mirrored or laid without `min_thickness`.
- 6,000 stepped floors with `start_with_offcuts`, against an exact search, and 14,000 long jobs, up to 300 m, for time.
- Bonds on plain rectangles from 3 to 12 m wide, empty and doubled outlines, and measures of a billion. Nothing panicked.

### Bug, since fixed
1. **One sliver at a wall scrambles a third-lap bond across the whole floor.**
   - *Input:* a rectangle from (0, 0) to (9000, 3840), `running_bond(1285, joint: 0, rows: 3)`, `row_height` 192, `min_stagger` and `min_cut` 300, and `random.new(1)`. The bond's only fault is a sliver of 5 at the right wall, in every third row.
   - *Right answer:* the bond, changed near the right wall, since README.md says that for a sliver "nearby joints are dropped or moved". Moving just the last joint of each row keeps every limit. These three rows repeat, and take 160 planks:

         1285 1285 1285 1285 1285 1285  990  300
          428 1285 1285 1285 1285 1285 1247  900
          856 1285 1285 1285 1285 1285 1119  600

   - *What it did:* it succeeds, but loses 52 of the bond's 140 joints, some of them at the left wall, over 8 m from the sliver. It shortens 75 planks in mid-row, and orders 182. Rows 3 to 5 are:

          304 1285  852  575  967 1157 1285  556 1118  901
          677  485  917 1237  967 1228  614 1156 1248  471
          305 1232  927  552  600 1095 1102  614  300  854  648  771

   - *How often:* of seeds 1 to 100, 90 change a joint at the left wall, and the other 10 fail as `gave_up`. Of the 900 widths from 3000 to 11,990 in steps of 10, 332 change a joint that's more than two planks from the right wall, and 25 give up. At 20,600 wide, the left wall's joints still change. I didn't see it in a half lap, in brick, or with a stagger of 200.
   - NOTES.md does let a second search change three joints at each end of every span, and this stays within that. I count it because README.md promises less change, and nobody who asked for this bond would accept the floor.

### For the owner to decide
I tried each of these, and left it as it is. (The owner has since settled that they all stand.)
1. **Should the cutting list keep a row's first piece with the piece whose offcut it is?** With planks of one length it nearly always does. With a mix of two to four lengths, it didn't for a third to two thirds of the rows that start with their offcut. Take a mix of 600, 900 and 1200 on a floor 4300 by 3840, with rows 192 high, a stagger of 200, a least cut of 100, a kerf of 3, matched ends and seed 1. Row 3 starts with the 197 that row 2 leaves, but the list saws it from the unit that ends row 14. So whoever saws by the list still has to label and find pieces. The ticket asked for the list to be made as before. README.md said "now and then", which I've corrected.
2. **Should an offcut come from a longer unit, if the shortest leaves too little?** With that mix and limits of 300, none of 9,000 rows started with an offcut, since each is under `min_cut`. This adds to the first open question in NOTES.md.
3. **May matched ends defeat a plain floor?** Planks of 1285 in a half lap, with limits of 300, are `nothing_fits` on 179 of those 900 widths, such as 8400. All are laid without reuse. The ticket allowed such defeats, but may not have expected one floor in five.
4. **May a row give up a start that it could have kept?** It did on 5 of the 6,000 stepped floors. On (0, 0), (411, 0), (411, 40), (366, 40), (366, 300), (0, 300), with planks of 120, rows 20 high, limits of 40 and seed 5591, row 0 starts with 55, though a whole plank works. README.md names this gap.
5. **Should `lay_finding_rip` stop sooner when no rip helps?** Shingles of 80 and 87, with joints of 6, no bed joint, rows 125 high, a stagger of 38, a least cut of 75 and `start_with_offcuts`, on (0, 0), (85520, 0), (60787, 2349), (24733, 2349), give up in 0.4 s by `lay`, and in 66 s by this call. README.md warns that each try can take as long as `lay`.

## 2027-01-08, third review
I read the spec, the code and the last review, and then called the package from another project with:
- 4,000 walls, each written in six other ways: with holes in place of openings, with both, with the corners reversed, with needless corners, with repeated and outlying openings, and with a repeated bond or units of weight 0. The pieces' ends, the marks, the cutting lists and the defeats never differed.
- 6,000 facades and floors, among them round and diagonal ones and ones with columns or partitions, changing one of eight arguments at a time. A looser limit never defeated a job, and no call took over 0.3 s.
- 3,000 facades at four sizes, of 2 to 360 windows, and 1,500 tight mixes timed with and without `start_with_offcuts`. No call took over 0.5 s.
- 6,000 house walls and gables in brick bonds, looking for the last review's bug. No joint changed more than five bricks along the wall from a sliver or an overlong piece.
- Holes that are repeated, nested or overlapping, lopsided weights, weep holes, arches and the demo. Nothing panicked.

### Bug, since fixed
1. **Where two holes overlap, pieces are laid inside them, with no warning.**
   - *Input:* a mix of one unit of 1200, `row_height` 200, `min_stagger` 300, `min_cut` 200 and `random.new(1)`. The floor is 6000 by 1400, with two holes that are made as README.md says. One goes from x = 1000 to 3000, and the other from 2400 to 4400:

         (0, 0),
         (1000, 0), (1000, 400), (1000, 1000), (3000, 1000), (3000, 400), (1000, 400), (1000, 0),
         (2400, 0), (2400, 400), (2400, 1000), (4400, 1000), (4400, 400), (2400, 400), (2400, 0),
         (6000, 0), (6000, 1400), (0, 1400)

   - *Right answer:* `crossed_outline`, since NOTES.md refuses an outline that "goes round any point more than once". That's what it gives if the second hole is 1 taller. Or else rows 2 to 4 should be clear from 1000 to 4400, as they are if the holes are given as openings, since "an inner loop that runs the other way is a hole".
   - *What it did:* both calls succeed. Rows 2 to 4 each have a plank from 2400 to 3000, inside both holes, and the order includes those three. A bond does the same.
   - *Also:* if the first hole is given twice and the second left out, the hole is floored over altogether. The rows are exactly those of a floor with no hole. A hole inside another is floored too.
   - It takes holes whose edges don't pass through each other, as with a duplicate, or two windows with the same sill and head.

### For the owner to decide
I tried each of these, and left it as it is. (The owner has since had 1, 2 and 4 fixed, and settled that the others stand.)
1. **Should a mix's weights apply to the first piece of a span?** Take 600 with weight 99 and 1800 with weight 1, on a floor 4000 by 3840, with rows 192 high, no stagger, a least cut of 150 and seed 1. It orders 18 units of 1800 among 126, and lays none of them whole. Over 100 seeds they're 17% of the order, and still 16% at a million to one. NOTES.md says that a span starts at a random length, but someone who gives a scarce size a low weight won't expect to buy one for nearly every row.
2. **Should a row of rooms off a corridor be laid?** Take a mix of 1200 alone on 29,900 by 4800, with rows 192 high, a stagger of 400 and a least cut of 300. Add 11 partitions, from (2500i − 100, 0) to (2500i, 2880) for i from 1 to 11. It's `gave_up` for all of 100 seeds, and for all of 5 with 100 times the backups. Upside down, it's laid for all 100, so a layout exists. With six rooms, 44 seeds give up. NOTES.md says that the search needn't be exhaustive, but here neither of README.md's remedies helped.
3. **Should a weep hole count as a joint?** One of a row's full height splits the span, and a span's ends aren't joints, so nothing is staggered from it. Take a mix of 215, 290 and 365 on 4000 by 290, with rows 65 high, joints of 10, a stagger of 55, a least cut of 50, and an opening from (900, 75) to (910, 140). In 61 of 100 seeds, a joint just above or below is nearer to it than 55. With seed 60, one is 1 away.
4. **Should README.md still say to build an arch from several openings?** With `min_thickness`, their steps are measured as strips and legs. A brick arch 1000 wide, made of 8, 16 or 32 steps, defeats every rip at a least thickness of 20. The same arch is laid if it's part of the outline.
5. **Should a slope of 1 in 4000 switch `min_thickness` off?** With rows 192 high and a least thickness of 50, a floor 4000 by 3845 is refused for its last row of 5, and `lay_finding_rip` cures that with a rip of 45. Raise one top corner by 1, and both calls return a last row that's 5 to 6 high all the way along, with no rip. README.md names this gap.
