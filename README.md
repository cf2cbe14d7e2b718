# courses
This Stet package lays rows of bricks, boards, stones or shingles, for a program that draws or plans walls, floors and roofs. You give it an outline, any openings, and a pattern of units, such as bricks of two lengths. It returns every piece, with where to saw it and how many units to order, and it keeps the joints of adjoining rows apart. If it can't keep your limits, it fails and names the row.

## A first job
Add the package with `stet add PATH/TO/courses local/courses`. This program lays a brick wall with a window in it:

```stet
import local/courses { Job, Rect }
import random

fn main() {
  job = Job {
    outline: Rect { left: 0, bottom: 0, right: 3000, top: 2090 }.corners(),
    openings: [Rect { left: 920, bottom: 700, right: 2100, top: 1640 }],
    row_height: 65,
    joint: 10,
    pattern: courses.flemish_bond(215, 102),
    min_stagger: 40,
    min_cut: 50,
  }

  var rng = random.new(1)
  layout = courses.lay(job, edit rng)
  for count in layout.counts() {
    Console.print("{count.unit} mm: {count.whole} whole, {count.cut} cut")
  }
}
```

Save it as src/main.stet, and `stet run src/main.stet` prints the bricks to order:

    102 mm: 172 whole, 30 cut
    215 mm: 180 whole, 50 cut

The same job and the same seed always give the same layout.

For a picture, run this in the package's folder. It draws a brick gable, a stone wall, a plank floor and a shingled roof, with the cuts in white:

    stet build demo/main.stet -o tmp/demo && tmp/demo > tmp/demo.svg

## The job
A **unit** is a brick or a board as you buy it, and a **piece** is what's laid, whole or cut. A **joint** is where two pieces of a row meet, with or without a gap. A **span** is an unbroken part of a row, so a row that passes a window has two. The ends of a span aren't joints. To **rip** a unit is to saw it along its length, so that it's lower.

Measures are whole numbers, such as millimetres or pixels, up to a billion. Check a number from outside with `Length.of`, `Distance.of` or `Coordinate.of`, since one that's out of range panics. Rows run along x, and are stacked toward greater y from the outline's lowest point.

| Field | Default | Meaning |
|-|-|-|
| `outline` | | The corners of the polygon to cover. |
| `openings` | None | Rectangles to leave clear. They may overlap, or reach past the outline. |
| `row_height` | | The height of a unit, or the part of a shingle that shows. |
| `joint` | 0 | The gap between two pieces of a row. |
| `bed_joint` | As `joint` | The gap between two rows. |
| `pattern` | | A bond or a mix. |
| `min_stagger` | | The least distance between joints in adjoining rows, from centre to centre. |
| `min_cut` | | The least length to which a unit may be cut, measured along the row from tip to tip. |

A cut piece that would be shorter than `min_cut` is a **sliver**, and is never laid.

A **bond** is a pattern that repeats. It may be `running_bond(215, joint: 10)`, `flemish_bond(215, 102)`, `english_bond(214, 102)`, or your own, such as `:bond([BondRow { lengths: [300] }, BondRow { lengths: [300], offset: 100 }])`. It carries on across openings. Where it would leave a sliver, it gives way: joints are dropped, moved or added.

A **mix** chooses its units at random, as in `:mix([Unit { length: 180 }, Unit { length: 290, weight: 2 }])`. Only the first and last piece of a span are shortened. For planks of one length, use a mix of one unit.

The job's other fields all have defaults, and are described under [More about jobs](#more-about-jobs).

## The result
A `Layout` has `rows`, a row has `spans`, and a span has `pieces`. `layout.pieces()` lists them all. A piece has these fields:
- `left` and `right` are its ends, and `unit` is the length of the unit that it's made from.
- `faces` make up its shape, and their `corners()` are the convex polygons to draw. A piece is notched, ripped or raked (cut to a slope) where an opening or the outline takes only part of its height.
- `marks` are the lines to saw along. A whole piece has none.

`layout.counts()` is the order. For each length, it gives the units that are laid `whole`, and those that are `cut`.

`layout.cutting_list` has a `SawnUnit` for each unit that's sawn, in the order in which they're first needed, going up the rows and along each from the left. It has the unit's `length`, and its `cuts` from left to right. A cut has two fields:
- `piece` names a `row`, a `span` and a `place` in that span, each from 0. `layout.piece(cut.piece)` returns it. Its `unit` and `marks` are those of this place in the list.
- `offset` is how far from the unit's left end the piece begins.

## When it fails
`lay` fails with `Invalid` if the job makes no sense. It names the first of these mistakes that the job has:

| Mistake | Meaning |
|-|-|
| `crossed_outline` | The outline crosses itself, goes round any place twice, or goes round some places one way and others the other way. |
| `flat_outline` | The outline encloses nothing. |
| `empty_opening` | An opening doesn't have `left < right` and `bottom < top`. |
| `empty_bond_row` | A row of the bond has no units. |
| `no_units` | The pattern has no units to lay. |
| `rip_too_deep` | `first_row_rip` isn't less than `row_height`. |

If the job makes sense but `lay` can't keep its limits, the job is **defeated**. `lay` then fails with a `Defeat`, which has the `row` (from 0), the `left` and `right` of the trouble, and a `reason`:

| Reason | Meaning |
|-|-|
| `nothing_fits` | No allowed pieces fit, as in a pier or a gable's peak that's narrower than `min_cut`, or a last row that's lower than `min_thickness`. Change the job. |
| `bond_too_close` | The bond's own joints are closer than `min_stagger`. |
| `gave_up` | The search ran out of backups. There may be no layout, or another seed or a larger `max_backups` may find one. |

When the search is stuck, it **backs up**, and lays some pieces again. The job's `max_backups` says how often it may do that without getting further, and is 1,000 by default. A plank floor with rooms off a corridor may be given up, though it has a layout, if its stagger is over a third of the plank.

## More about jobs
### Holes, arches and weep holes
For a hole in the outline, go to it, round it the other way, and back along the same edge. Holes may touch, but not overlap.

Make an arch part of the outline, or a hole in it. If it's built from openings, `min_thickness` measures their steps, which may defeat the job wherever its rows start.

A weep hole is an opening like any other. If it's as high as its row, it ends a span, so no joint is staggered from it.

### How far a bond gives way
A sliver changes joints in its own row and in those around it. If it's enough to move the nearest joint of each row, no joint changes more than two of the longest units from the wall or opening that has the sliver.

If the search can't stay that near, then as a last resort it may change the three joints at each end of every span. That applies to the whole job, even far from any sliver.

### A mix's weights
Each unit's chance follows its `weight`, among the units that fit. That includes a span's first piece, which has a random length unless one piece covers the span, and counts as the shortest unit that's long enough. Nothing is laid or sawn from a unit of weight 0.

But a low weight doesn't ration a scarce unit. That's still used where one piece of it covers a span, where `start_with_offcuts` calls for it, where nothing else fits, and where the search keeps getting stuck.

### Strips and legs
A **strip** is a part of a piece that lies between two level edges and is lower than `row_height`, as under a sill. A **leg** lies between two upright edges and is narrower than its piece, as beside a notch. Either may be exactly the job's `min_thickness`, which is 0 by default, and no less.

Joints are chosen to leave no thin leg, and a bond gives way for one as it does for a sliver. A thin strip, or a leg that no joints can cure, defeats its row as `nothing_fits`.

Nothing is measured from a sloping edge of the outline, even where rounding draws it level or upright. So a raked piece may taper to nothing, and a wall that's only just out of square can still leave a long, thin wedge, however slight its slope.

### Ripping the first row
`first_row_rip` says how much to take off the first row's height, and is 0 by default. Use it to avoid a thin last row, or a tiny piece at a gable's peak.

`courses.lay_finding_rip(job, edit rng)` finds a rip for you. It returns a `layout`, and the `first_row_rip` that it used. If `lay` would lay the job, it returns that very layout. Otherwise it uses the smallest other rip with which it finds one, and if there's none, it fails with the defeat of the job's own rip.

It tries every rip from 0 to `row_height` − 1. If `row_height` is over 256, it only tries `i × row_height / 256`, rounded down, for i from 0 to 255, so it may miss a rip between those. Each try can take as long as a call of `lay`, so a job that no rip helps may take up to 256 times as long to fail.

### Sawing several pieces from one unit
The job's `reuse` says whether pieces may share a unit:

| `reuse` | Meaning |
|-|-|
| `:no_reuse` | Each cut piece has its own unit. This is the default. |
| `:any_end` | Several pieces may come from one unit, as with brick and stone. |
| `:matched_ends` | They may too, but a piece has the unit's own end wherever it meets a joint, even one of no width, as with tongue and groove. So the first of several in a span comes from a right end, and the last from a left end. |

`kerf` is the width that the saw takes out between two pieces of one unit, and is 0 by default. None is needed at the unit's ends.

A piece takes its whole length, tip to tip, and the unit's whole height. Nothing is turned round, or taken from the waste of a rip, notch or rake. A piece that's as long as one of the pattern's units has such a unit to itself.

The shortened pieces are taken longest first, in laying order among equals. Each comes from the first opened unit that has room for it and any end that it needs, or else from a new one, the shortest that's long enough. That isn't always the smallest possible order.

Reuse moves no joint and defeats no job, with one exception. With matched ends, a piece between two joints can't be shortened. So a bond has to give way with whole units there, which often takes its last resort, and is defeated if the joints that it may change aren't enough. That can happen on a plain floor. With planks of 1285 in a half lap and limits of 300, it does for one width in five.

### Starting rows with offcuts
A mix usually starts its rows at random lengths. If you set `start_with_offcuts`, it starts each with the rest of the unit that ended the row below, as a floor fitter does. That works for `lay` and `lay_finding_rip`, with any `reuse`. A bond ignores it.

A row's **offcut** is left by the last piece of its last span. It's the mix's shortest unit that's long enough for that piece, less the piece from tip to tip, less the `kerf`. There's none if that comes to 0 or less, or if the row has no pieces.

A row's first piece is the first of these with which its span can be laid within your limits:
1. One piece that covers the span.
2. The offcut of the row just below. One that isn't used there isn't passed further up.
3. The full length of the longest unit, as in row 0.
4. A random length.

So planks of 1285 with a kerf of 3, on a floor 3420 wide, go 1285, 1285, 850, then 432, 1285, 1285, 418, then 864, 1285, 1271. But an offcut is passed over if it's under `min_cut`, or would break `min_stagger`, or leave a sliver or a thin leg. On a floor that's nearly a whole number of planks wide, that's every one. It's nearly every one in a mix whose lengths are no more than `min_cut` apart, since a longer unit is never opened for the sake of its offcut.

A row also gives up its offcut or its whole unit if the search can't lay the rows above it otherwise. Below such a dead end, it may give up one that it could have kept. A job that's laid without this choice is also laid with it, given the same random numbers.

The other pieces and the later spans are chosen as usual. So is the cutting list, which only takes two pieces from one unit if `reuse` allows it. It may pair a row's first piece with another piece than the one that ended the row below. That's rare with units of one length, and common with several.

## Speed
A wall of a million bricks with 2,600 windows takes about 0.3 s and 200 MB, and about 10 s if all 65 rips are tried in vain. Reuse takes about half as long again. If its slivers need the joints of other rows to move, or defeat it, it takes two or three times as long. Two things are slow, and coarser measures help with both:
- A mix of many unrelated lengths, with no cutting allowed. 4,000 such pieces in microns took 12 s.
- A row with very many corners at different levels. Time and memory grow as the square of their number, and 4,000 took 4 s and 800 MB.

An outline of 50,000 corners takes about 4 s to check.

## What's proved
These are proved of every layout that `lay` returns, with or without `start_with_offcuts`, and of every one from `lay_finding_rip` for the rip that it reports:
- The rows start at the outline's lowest point, less the rip. They have the job's height and bed joint, and go on until the outline's top is in a row or in the bed joint above it.
- Each span's pieces run from its left end to its right, with exactly one joint between each two.
- Every piece has faces all the way from one end to the other, and they stay between its ends and inside its row.
- No part of a row is left bare if it's inside the outline, outside the openings and not in line with one of that row's joints. No face reaches outside the outline.
- No face enters an opening.
- Joints in adjoining rows are at least `min_stagger` apart. The ends of a span don't count as joints.
- Every piece is made from one of the pattern's units. It's as long as that unit, or else shorter than that and at least `min_cut`.
- No leg is narrower than `min_thickness`, if the leg is a rectangle. Strips, and legs that a slope cuts, are only tested.
- The cutting list has each shortened or marked piece exactly once, in an entry as long as the piece's `unit`. It has no other piece and no empty entry. Without reuse, each entry has one piece.
- An entry's pieces lie within its unit, from left to right, and at least `kerf` apart.
- With matched ends, the list puts a piece at its unit's own end on each side where it meets a joint.
- `counts()` lists each length that's needed once, shortest first. `whole` is the number of its pieces that are neither shortened nor marked, and `cut` is the number of its entries in the cutting list.

The sum for an offcut's length is also proved.

These proofs have two limits:
- They take a row's spans as they come. It's only tested that a row is split just where it has a gap, and that no two spans cover the same place. The rules on stagger and matched ends rely on the first, and a right order relies on the second.
- Slopes are rounded. So "bare" and "outside the outline" are judged at the centre of each square of one measure, leaving out the squares that a sloping edge crosses halfway up. They're judged on the shape that a face stores, and not on the `corners()` that you draw. Each of those corners is proved to be less than one measure above or below that shape's border, and to stay in its row and out of the openings.

## What's only tested
The first five of these are tested by measuring the drawn shapes of random jobs.
- The drawn shapes cover the surface once and nothing else, even on shallow slopes and in sharp notches. They may stray from a sloping edge by half a measure along the row and one across it, and only overlap within that.
- No strip is under `min_thickness`, and nor is a leg that a slope cuts.
- A piece which a thin opening splits has no part under `min_cut`.
- The right pieces have marks, and the marks lie where the cutting list puts the piece in its unit.
- A piece which shares no unit comes from the shortest that's long enough, and one of a unit's full length shares none.
- A layout is found at all, and a defeat has the right row, place and reason. These are compared with trying every layout of 1,000 small mixed walls, and of 1,000 bonded ones with and without matched ends. The search isn't exhaustive: one of those bonds needs more than the default `max_backups`, and `gave_up` may name a row that could have been laid.
- `min_thickness` defeats no job needlessly, and only changes a bond near a thin leg. 3,000 notched rows are compared with trying every joint.
- The cutting list is in order and buys no more than the method above, and reuse moves no joint needlessly. Random jobs are compared with a plain version of that method, and with the same jobs without reuse.
- With `start_with_offcuts`, the right piece and units go into the sum for an offcut, rows begin as described, no job is defeated and no bond changes. 2,000 small walls are compared with trying every layout, and 2,000 irregular jobs with the same jobs without it. On other jobs, a row below a dead end may give up an offcut that it could have kept.
- `lay_finding_rip` uses the right rip, or fails with the right defeat. It's compared with calling `lay` for each rip in turn.
- A bond is followed, and only changes near a sliver if moving the nearest joints would do. 3,000 walls with upright ends are compared with trying every place for each row's nearest joints.
- A plank floor is laid whichever sides of a corridor its rooms are on, with a stagger of up to a third of the plank.
- Nothing is laid where two holes overlap, since such an outline is refused.
- The right jobs are refused as `Invalid`, a mix's weights are followed, and a seed repeats its layout.
- Both calls end, and don't panic.
