# Notes

## Rules that must always hold
1. Pieces and joints fill each span of each row exactly, with no gap and no overlap. The spans are all of the row that lies inside the outline and outside the openings.
2. Nothing is laid in an opening, or in a hole of the outline.
3. A joint is at least the required distance from every joint in the rows above and below it.
4. No piece is cut shorter than the minimum, and none is longer than the unit that it comes from.
5. A job that can't be laid within these limits fails and names the row. No limit is relaxed.
6. Whoever buys the counts and saws by the cutting list gets every piece exactly once, with room for every kerf, and has no unit left over.
7. The same job and the same random numbers give the same layout.
8. No piece has a strip that's lower, or a leg that's narrower, than `min_thickness`.
9. A layout from `lay_finding_rip` keeps all of these rules, for the rip that it reports.
10. Only the drawn corners may stray from the outline, by no more than the rounding below. Drawn shapes overlap only within that rounding.
11. With matched ends, no sawn end meets a joint.
12. Reuse moves no joint and defeats no job, unless a bond with matched ends would have a shortened piece between two joints.
13. A job that's laid without `start_with_offcuts` is also laid with it, given the same random numbers.
14. A sliver changes a bond only nearby, unless the search can't lay it that way.

## Other rules
- An outline may touch or retrace itself. A retraced edge bounds nothing, so pieces are laid straight across it. An inner loop that runs the other way is a hole. An outline that goes round any place twice, or round some places one way and others the other way, is refused as `crossed_outline`, and one that encloses nothing as `flat_outline`.
- Rows start at the outline's lowest point. An edge that falls in a bed joint gets no row of its own, and a row that's all opening has no spans.
- Where an opening or a sloping edge takes only part of a row's height, the pieces are notched, ripped or raked to fit, and nothing is left bare.
- The ends of a span aren't joints, and no gap is left there.
- Joints in adjoining rows are kept apart even if an opening lies between them.
- `min_cut` is a length along the row, from tip to tip. A shorter unit may be laid at its full length, even if it's ripped, notched or raked.
- A span that's shorter than the minimum cut, and isn't a whole unit long, defeats its row. That includes the peak of a gable.
- A sloping edge is rounded to whole measures, by up to half of one along the row and one across it. It's rounded at the level of every corner in its row, so one straight rake may have several marks, within the rounding. A notch that rounding closes isn't cut. Openings are exact.
- A joint may hide a thin place that's no wider than itself, as under a weep hole. A mix puts a joint there. A bond only gives way for legs, so it's defeated unless one of its own joints is there.
- Where rounding puts a sloping edge right on a joint or on the side of an opening, a leg is measured from that joint or side.
- A shortened piece that shares no unit comes from the shortest that's long enough. It's sawn on the left if it's the first of several in its span, and otherwise on the right.
- With any end, a piece still gets the unit's own end at its joint if no other piece has already taken that end.
- With matched ends, a piece that's alone in its span uses up neither end of its unit. It moves along to make way for pieces that need the ends.
- A mix's unit of weight 0 isn't one of the pattern's lengths, so nothing is sawn from it.
- A mix starts each span with a piece of random length, from a unit that's chosen by weight, unless one piece covers the span. With `start_with_offcuts`, a row's first span of several pieces starts with the offcut of the row just below, or with the longest unit if there's none, as far as the limits allow. Rules 3, 4, 8 and 13 outrank both.
- A job that's defeated with `start_with_offcuts` has the same defeat as without it.
- A mix's weights only choose among the units that fit, and those of two units of one length add up. Where the search keeps getting stuck, it sets them aside: it starts a span at any length that fits, and goes on with the longest unit.
- A bond gives way for a flaw, which is a sliver, a thin leg or an overlong piece. A change is near a flaw if it's within two of the longest units along the row, measured from the span's end or else from the joint at fault. That takes in the rows around the flaw, for at least as far up and down, and for at least one repeat of the bond.
- A bond takes the first of these searches that lays it with every change near a flaw. Each has its own `max_backups`, but the second never backs up. They may change:
  1. The joints at fault, and the joint on each side.
  2. Those, and the three joints at each end of every span.
  3. The joint of each span that's nearest to a flaw.
  4. Every joint that's near a flaw.
- If none does, the bond takes the first search's layout if there was one, or else repeats the second with backups. That last resort applies to the whole job, and a defeat is its defeat.
- With matched ends, a bond is first laid as it would be without them. Its joints are then kept for as long as they work, in a further search with its own `max_backups`.
- For a bond, `nothing_fits` means that no pieces fit between the joints that its last resort has to keep, and clear of those that it keeps in the rows above and below. So a smaller `min_stagger` may cure it.
- `bond_too_close` and then `nothing_fits` are looked for in all rows before the search begins, so a defeat may name a row above one that the search couldn't have laid either.
- The search needn't be exhaustive, so long as `gave_up` is told apart from the certain reasons. But it has to lay an ordinary plank floor with the default backups, whichever sides of a corridor its rooms are on, if the stagger is at most a third of the plank.
- `lay_finding_rip` tries each rip with the same random numbers, so `lay` repeats its layout from the same seed and the rip that it reports.
- The slow jobs that README.md names are acceptable.
