// A bond fixes most of its joints, and leaves the rest for the search to move, drop or add to. A
// leeway says which. They're usually those near a flaw, such as a sliver beside a door, but
// span_ends also frees some that are far from any.

import random { Rng }
import ./draft {
  Draft, Run, are_gauged, are_planned, is_row_gauged, is_row_planned, is_row_ready, leaves_room,
  row_has_fixed, row_is_open_at,
}
import ./flaws { Flaws }
import ./job { Job }
import ./layout { Defeat }
import ./measures { Coordinate, Distance }
import ./positions { Positions, Range }
import ./rules
import ./stock { Stock }
import ./stretch { Steps, Stretch }
import ./surface { Band }
import ./survey { Survey, are_surveyed }

// In trials on random gables, freeing more joints than this at each end laid almost no more of
// them.
const most_freed = 3

// Which of the bond's joints are left to the search, in the order in which they're tried.
pub type Leeway =
  // Those that leave a bad piece, and the joint on each side of them.
  | own_row
  // Those of own_row, and a few at each end of every span.
  | span_ends
  // In each span around a flaw, the joint that's nearest to it.
  | nearest
  // All those that are near a flaw.
  | nearby

// Unless its ends are matched, any piece of a run may be cut, as when a mason shares out a sliver
// between two bricks.
pub fn steps(stock: Stock) -> Steps {
  claim result.come_from(stock)

  inner = if stock.has_matched_ends { stock.whole_steps() } else { stock.whole_or_cut_steps() }
  Steps { outer: stock.whole_or_cut_steps(), inner }
}

// Fails if the joints that stay fixed are too close to each other, or cut a sliver off a fork.
pub fn drafts(
  surveys: [List<Survey>],
  flaws: Flaws,
  leeway: Leeway,
  stock: Stock,
  min_stagger: Distance,
) -> List<List<Draft>> fails Defeat {
  claim if succeeds {
    every row in result { is_row_ready(row, stock) }
  }

  claim if succeeds {
    every i in 1..result.size { leaves_room(result[i - 1], result[i], min_stagger) }
  }

  claim every bands: List<Band> {
    every job: Job {
      if succeeds and are_surveyed(surveys, bands, job, stock) {
        are_planned(result, bands, stock) and are_gauged(result, bands, job)
      }
    }
  }

  allowed = steps(stock)
  var rows = List.filled_by(surveys.size, row => surveys[row].map(span => {
    draft_of(span, free_joints(span, row, flaws, leeway), stock, allowed)
  }))

  // Runs avoid the fixed joints above them as well as below, since those can't give way.
  fixed = rows.map(row => row.flat_map(draft => draft.fixed))
  for row in 1..rows.size {
    invariant every i in 0..rows.size {
      every x: Coordinate {
        if row_has_fixed(rows[i], x) { fixed[i].has(x) }
      }
    }

    invariant every i in 1..min(row, rows.size) { leaves_room(rows[i - 1], rows[i], min_stagger) }

    if first_clash(fixed[row - 1], fixed[row], min_stagger) is some(joint) {
      fail Defeat { row, left: joint, right: joint + stock.joint, reason: :bond_too_close }
    }

    keep_clear(edit rows[row], Positions.closer_than(min_stagger, fixed[row - 1]))
    keep_clear(edit rows[row - 1], Positions.closer_than(min_stagger, fixed[row]))
  }

  if leeway is :nearest | :nearby
      and first_kept_sliver(surveys, rows, stock.joint) is some(defeat) {
    fail defeat
  }

  if leeway is :nearest { make_way(edit rows, stock, min_stagger) }
  rows
}

// A joint that's wider than two of the longest units isn't near even its own flaw, so a leeway that
// goes by nearness may leave it fixed.
fn first_kept_sliver(surveys: [List<Survey>], rows: [List<Draft>], joint: Distance) -> Defeat? {
  for row, spans in surveys {
    for index, span in spans {
      if span.slivers.is_empty() { continue }
      kept = rows[row][index].fixed.first_where(x => span.slivers.has(x)) else continue
      return Defeat { row, left: kept, right: kept + joint, reason: :nothing_fits }
    }
  }

  none
}

// Going down the rows, this closes the places where a joint would leave nowhere for one above it.
// So the search can go up a wall, moving one joint in each row, and never has to back up.
fn make_way(edit rows: List<List<Draft>>, stock: Stock, min_stagger: Distance) {
  // Matched ends mustn't close any more places, or they could move a joint needlessly.
  allowed = steps(stock.unmatched())
  for row in reverse 0..rows.size {
    var detours = List<Range>(), needed = List<Range>()
    for draft in rows[row] {
      for run in draft.runs {
        places = run.stretch.places(run.preferred.size, allowed, draft.bans)
        usable = Positions.of(places.flat_map(joint => joint.ranges))
        if usable.is_empty() { continue }

        whole = Positions.of([Range { first: run.stretch.from, last: run.stretch.to }])
        detours.extend(whole.without(usable).ranges)
        needed.append(places.filter_map(joint => joint.close_to_all(min_stagger)))
      }
    }

    keep_clear(edit rows[row], Positions.of(detours))
    if row > 0 { keep_clear(edit rows[row - 1], Positions.of(needed)) }
  }
}

// Returns a joint of above that's less than this distance from one of below, if there is one.
pub fn first_clash(below: [Coordinate], above: [Coordinate], distance: Distance) -> Coordinate? {
  claim (result is none) == every a in below {
    every b in above { rules.are_apart(a, b, distance) }
  }

  in_order = below.sorted()
  for joint in above {
    nearest = in_order.partition_point(other => other <= joint - distance)
    if nearest < in_order.size and in_order[nearest] < joint + distance { return joint }
  }

  none
}

expect first_clash([10], [7, 17], 3) is none and first_clash([10], [7, 17], 4) is some(7)

fn keep_clear(edit row: List<Draft>, blocked: Positions) {
  claim every x: Coordinate { row_has_fixed(row, x) == row_has_fixed(old row, x) }
  claim every x: Coordinate {
    if row_is_open_at(row, x) { row_is_open_at(old row, x) and not blocked.holds(x) }
  }

  claim every stock: Stock {
    if is_row_ready(old row, stock) { is_row_ready(row, stock) }
  }

  claim every band: Band {
    every stock: Stock {
      if is_row_planned(old row, band, stock) { is_row_planned(row, band, stock) }
    }
  }

  claim every band: Band {
    every job: Job {
      if is_row_gauged(old row, band, job) { is_row_gauged(row, band, job) }
    }
  }

  for done, edit draft in row {
    invariant every i in 0..done { are_clear(row[i].runs, blocked) }

    for edit run in draft.runs { run.stretch = run.stretch.avoiding(blocked) }
  }
}

spec fn are_clear(runs: [Run], blocked: Positions) -> Bool {
  every run in runs {
    every x: Int { not (run.stretch.is_open_at(x) and blocked.holds(x)) }
  }
}

// Says of each of a span's joints whether it's left to the search.
fn free_joints(span: Survey, row: Size, flaws: Flaws, leeway: Leeway) -> List<Bool> {
  joints = span.joints()
  match leeway {
    :own_row => around_flaws(span, at_each_end: 0)
    :span_ends => around_flaws(span, at_each_end: most_freed)
    :nearest => List.filled_by(joints.size, i => flaws.is_nearest(row, joints, i))
    :nearby => joints.map(joint => flaws.is_near(row, joint))
  }
}

// Frees the joints at fault, the one on each side of those, and this many at each end of the span.
fn around_flaws(span: Survey, at_each_end: Size) -> List<Bool> {
  count = span.joints().size
  var is_free = List.filled_by(count, i => i < at_each_end or i >= count - at_each_end)
  for flaw in span.flaws {
    is_free[max(flaw.joint - 1, 0)..min(flaw.joint + 2, count)].fill(true)
  }

  is_free
}

// Fixes the joints that aren't free. Between each two, there's either one good piece or a run.
fn draft_of(span: Survey, is_free: [Bool], stock: Stock, allowed: Steps) -> Draft {
  proved require allowed.come_from(stock)
  claim result.from == span.stops[0] and result.to == span.stops[span.stops.size - 1]
  claim result.is_planned(stock)
  claim identical(result.bans, span.bans)

  Survey { stops, slivers, bans, .. } = span
  var draft = Draft { from: stops[0], to: stops[0], bans }, from = 0
  for to in 1..stops.size {
    invariant 0 <= from < to and (to < stops.size or from == to - 1)
    invariant draft.from == stops[0] and draft.to == stops[from]
    invariant if from == 0 {
      draft.fixed.is_empty() and draft.runs.is_empty()
    } else {
      draft.is_planned_so_far(stock, stops[stops.size - 1])
    }

    if to < stops.size - 1 and is_free[to - 1] { continue }
    if from > 0 { draft.fixed.push(stops[from]) }
    draft.to = stops[to]

    (starts_span, ends_span) = (from == 0, to == stops.size - 1)
    step = stops[to] - stops[from]
    fits = if starts_span or ends_span { allowed.outer.has(step) } else { allowed.inner.has(step) }
    if to > from + 1 or not fits or bans.forbid(stops[from], stops[to]) {
      stretch = Stretch(stops[from], stops[to], starts_span, ends_span).avoiding(slivers)
      draft.runs.push(Run {
        stretch,
        fixed_before: draft.fixed.size,
        preferred: stops[from + 1..to],
      })
    }

    from = to
  }

  draft
}

// Chooses the joint that follows the one at `at`. It keeps to the bond if it can, and otherwise
// would rather drop a joint than move one.
pub fn choose(run: Run, at: Int, options: Positions, is_flexible: Bool, edit rng: Rng) -> Int {
  claim options.holds(result)

  // The ends of a range come up often, since a tight spot usually needs a joint at its limit.
  if is_flexible and not options.has(run.stretch.to) {
    range = options.ranges[rng.below(options.ranges.size)]
    return [range.first, range.last, options.pick(edit rng)][rng.below(3)]
  }

  wanted = run.preferred.filter(joint => joint > at) + [run.stretch.to]
  wanted.first_where(joint => options.has(joint)) else options.nearest(wanted[0])
}
