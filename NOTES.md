# Notes

## Rules that must always hold
These hold for `lay`, and for `lay_finding_rip` with the rip that it reports.
1. Pieces and joints fill each span of each row exactly, with no gap and no overlap. The spans are all of the row that lies inside the outline and outside the openings, and nothing is laid in an opening or a hole. Only the drawn shapes may stray from the outline or overlap, and only within the rounding of a slope.
2. A joint is at least `min_stagger` from every joint in the rows above and below it, even if an opening lies between them.
3. No piece is cut shorter than `min_cut`, and none is longer than the unit that it comes from.
4. No piece has a strip that's lower, or a leg that's narrower, than `min_thickness`.
5. A job that can't be laid within these limits fails and names the row. No limit is relaxed.
6. Whoever buys the counts and saws by the cutting list gets every piece exactly once, with room for every kerf, and has no unit left over.
7. The same job and the same random numbers give the same layout. So `lay` repeats one from `lay_finding_rip`, given the same seed and the rip that was reported.
8. With matched ends, no sawn end meets a joint.
9. Reuse moves no joint and defeats no job, unless a bond with matched ends would have a shortened piece between two joints.
10. A job that's defeated with `start_with_offcuts` has the same defeat without it, given the same random numbers.
11. A sliver changes a bond only nearby, unless the search can't lay it that way.

## Other rules
### Shapes
- An outline may touch or retrace itself. A retraced edge bounds nothing, so pieces are laid straight across it.
- An edge that falls in a bed joint gets no row of its own, and a row that's all opening has no spans.
- A sloping edge is rounded at the level of every corner in its row, so one straight rake may have several marks, within the rounding. A notch that rounding closes isn't cut. Openings are exact.
- Where rounding puts a sloping edge right on a joint or on the side of an opening, a leg is measured from that joint or side.
- A joint may hide a thin place that's no wider than itself, as under a weep hole. A mix puts a joint there. A bond only gives way for legs, so it's defeated unless one of its own joints is there.

### Sawing
- A unit that's shorter than `min_cut` may be laid at its full length, even if it's ripped, notched or raked.
- A shortened piece that shares no unit is sawn on the left if it's the first of several in its span, and otherwise on the right.
- With any end, a piece still gets the unit's own end at its joint if no other piece has already taken that end.
- With matched ends, a piece that's alone in its span uses up neither end of its unit. It moves along to make way for pieces that need the ends.

### Mixes
- The weights of two units of one length add up.
- Where the search keeps getting stuck, it sets the weights aside: it starts a span at any length that fits, and goes on with the longest unit.

### Bonds
- A bond gives way for a flaw, which is a sliver, a thin leg or an overlong piece. A change is near a flaw if it's within two of the longest units along the row, measured from the span's end or else from the joint at fault. That takes in the rows around the flaw, for at least as far up and down, and for at least one repeat of the bond.
- A bond takes the first of these searches that lays it with every change near a flaw. Each has its own `max_backups`, but the second never backs up. They may change:
  1. The joints at fault, and the joint on each side.
  2. Those, and the three joints at each end of every span.
  3. The joint of each span that's nearest to a flaw.
  4. Every joint that's near a flaw.
- If none does, the bond takes the first search's layout if there was one. Otherwise its last resort is to repeat the second with backups, and if that's defeated, its defeat is the job's.
- With matched ends, a bond is first laid as it would be without them. Its joints are then kept for as long as they work, in a further search with its own `max_backups`.

### Defeats
- For a bond, `nothing_fits` means that no pieces fit between the joints that its last resort has to keep, and clear of those that it keeps in the rows above and below. So a smaller `min_stagger` may cure it.
- `bond_too_close` and then `nothing_fits` are looked for in all rows before the search begins, so a defeat may name a row above one that the search couldn't have laid either.
- The search may miss a layout, but must then report `gave_up`. With the default backups, it mustn't miss that of an ordinary plank floor, unless README.md says that it may.
