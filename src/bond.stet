// A bond fixes nearly every joint. Only those near a piece that it can't supply, such as a sliver
// beside a door, are left for the search to move, drop or add to.

import random { Rng }
import ./bans { Bans }
import ./draft {
  Draft, Run, are_gauged, are_planned, is_row_gauged, is_row_planned, leaves_room, row_has_fixed,
  row_is_open_at,
}
import ./flaws { Flaws }
import ./forks
import ./gauge { Gauge, stop_thin_legs }
import ./job { BondRow, Job }
import ./layout { Defeat }
import ./measures { Coordinate, Distance }
import ./positions { Positions, Range }
import ./rules
import ./stock { Stock }
import ./stretch { Steps, Stretch }
import ./surface { Area, Band }

// In trials on random gables, freeing more joints than this at each end laid almost no more of
// them.
const most_freed = 3

// Which of the bond's joints are left to the search.
pub type Leeway =
  // Those that leave a bad piece, and the joint on each side of them.
  | own_row
  // In each span around a flaw, the joint that's nearest to it.
  | nearest(Flaws)
  // All those that are near a flaw.
  | nearby(Flaws)
  // Those of own_row, and a few at each end of every span.
  | span_ends

// Unless its ends are matched, any piece of a run may be cut, as when a mason shares out a sliver
// between two bricks.
pub fn steps(stock: Stock) -> Steps {
  claim result.come_from(stock)

  inner = if stock.has_matched_ends { stock.whole_steps() } else { stock.whole_or_cut_steps() }
  Steps { outer: stock.whole_or_cut_steps(), inner }
}

// The offsets of the bond's rows are measured from origin.
pub fn drafts(
  bands: [Band],
  bond: [BondRow],
  origin: Coordinate,
  stock: Stock,
  gauge: Gauge,
  min_stagger: Distance,
  leeway: Leeway,
) -> List<List<Draft>> fails Defeat {
  claim if succeeds { are_planned(result, bands, stock) }
  claim if succeeds {
    every i in 1..result.size { leaves_room(result[i - 1], result[i], min_stagger) }
  }

  claim every job: Job {
    if succeeds and gauge.is_for(job) { are_gauged(result, bands, job) }
  }

  allowed = steps(stock)
  var rows = List.filled_by(bands.size, row => bands[row].areas.map(area => {
    draft_of(
      area,
      joints_in(area, bond[row % bond.size], origin, stock.joint),
      stock,
      allowed,
      gauge,
      row,
      leeway,
    )
  }))

  // Runs avoid the fixed joints above them as well as below, since those can't give way.
  fixed = rows.map(row => row.flat_map(draft => draft.fixed))
  for row in 1..rows.size {
    invariant every i in 0..rows.size {
      every x: Coordinate {
        if row_has_fixed(rows[i], x) { fixed[i].has(x) }
      }
    }

    invariant every i in 1..min(row, rows.size) { leaves_room(rows[i - 1], rows[i], min_stagger) }

    if first_clash(fixed[row - 1], fixed[row], min_stagger) is some(joint) {
      fail Defeat { row, left: joint, right: joint + stock.joint, reason: :bond_too_close }
    }

    keep_clear(edit rows[row], Positions.closer_than(min_stagger, fixed[row - 1]))
    keep_clear(edit rows[row - 1], Positions.closer_than(min_stagger, fixed[row]))
  }

  if leeway is :nearest(_) { make_way(edit rows, stock, min_stagger) }
  rows
}

// Going down the rows, this closes the places where a joint would leave nowhere for one above it.
// So the search can go up a wall, moving one joint in each row, and never has to back up.
fn make_way(edit rows: List<List<Draft>>, stock: Stock, min_stagger: Distance) {
  // Matched ends mustn't close any more places, or they could move a joint needlessly.
  allowed = steps(stock.unmatched())
  for row in reverse 0..rows.size {
    var detours = List<Range>(), needed = List<Range>()
    for draft in rows[row] {
      for run in draft.runs {
        places = run.stretch.places(run.preferred.size, allowed, draft.bans)
        usable = Positions.of(places.flat_map(joint => joint.ranges))
        if usable.is_empty() { continue }

        whole = Positions.of([Range { first: run.stretch.from, last: run.stretch.to }])
        detours.extend(whole.without(usable).ranges)
        needed.append(places.filter_map(joint => joint.close_to_all(min_stagger)))
      }
    }

    keep_clear(edit rows[row], Positions.of(detours))
    if row > 0 { keep_clear(edit rows[row - 1], Positions.of(needed)) }
  }
}

// Returns a joint of above that's less than this distance from one of below, if there is one.
pub fn first_clash(below: [Coordinate], above: [Coordinate], distance: Distance) -> Coordinate? {
  claim (result is none) == every a in below {
    every b in above { rules.are_apart(a, b, distance) }
  }

  in_order = below.sorted()
  for joint in above {
    nearest = in_order.partition_point(other => other <= joint - distance)
    if nearest < in_order.size and in_order[nearest] < joint + distance { return joint }
  }

  none
}

expect first_clash([10], [7, 17], 3) is none and first_clash([10], [7, 17], 4) is some(7)

fn keep_clear(edit row: List<Draft>, blocked: Positions) {
  claim every x: Coordinate { row_has_fixed(row, x) == row_has_fixed(old row, x) }
  claim every x: Coordinate {
    if row_is_open_at(row, x) { row_is_open_at(old row, x) and not blocked.holds(x) }
  }

  claim every band: Band {
    every stock: Stock {
      if is_row_planned(old row, band, stock) { is_row_planned(row, band, stock) }
    }
  }

  claim every band: Band {
    every job: Job {
      if is_row_gauged(old row, band, job) { is_row_gauged(row, band, job) }
    }
  }

  for done, edit draft in row {
    invariant every i in 0..done { are_clear(row[i].runs, blocked) }

    for edit run in draft.runs { run.stretch = run.stretch.avoiding(blocked) }
  }
}

spec fn are_clear(runs: [Run], blocked: Positions) -> Bool {
  every run in runs {
    every x: Int { not (run.stretch.is_open_at(x) and blocked.holds(x)) }
  }
}

// Returns the bond's joints that have some of the area on each side.
fn joints_in(area: Area, row: BondRow, origin: Coordinate, joint: Distance) -> List<Int> {
  period = row.lengths.sum(length => length + joint)
  var left: Int = area.left - (area.left - origin - row.offset.floor_mod(period)).floor_mod(period)
  var joints = List<Int>()
  loop {
    for length in row.lengths {
      right = left + length
      left = right + joint
      if left >= area.right { return joints }
      if right > area.left { joints.push(right) }
    }
  }
}

fn draft_of(
  area: Area,
  joints: [Int],
  stock: Stock,
  allowed: Steps,
  gauge: Gauge,
  row: Size,
  leeway: Leeway,
) -> Draft {
  proved require allowed.come_from(stock)
  claim result.from == area.left - stock.joint and result.to == area.right
  claim result.is_planned(stock)
  claim every job: Job {
    if gauge.is_for(job) { stop_thin_legs(result.bans.list, area, job) }
  }

  stops: List<Int> = [area.left - stock.joint] + joints + [Int(area.right)]
  slivers = forks.sliver_joints(area, stock)
  bans = bans_in(area, joints, stock.joint, gauge)

  var is_free = List.filled(stops.size, false), flaws = List<Int>()
  if not allowed.outer.has(stops[1] - stops[0]) { flaws.push(area.left) }
  if not allowed.outer.has(area.right - stops[joints.size]) { flaws.push(area.right) }

  for i in 1..stops.size - 1 {
    fits = allowed.outer.has(stops[i] - stops[i - 1]) and allowed.outer.has(stops[i + 1] - stops[i])
    is_flawed = slivers.has(stops[i]) or is_to_blame(stops, i, bans)
    if is_flawed { flaws.push(stops[i]) }
    if (is_flawed or not fits) and leeway is :own_row | :span_ends {
      is_free[i - 1..=i + 1].fill(true)
    }

    is_free[i] = match leeway {
      :own_row => is_free[i]
      :nearest(all) => all.is_nearest(row, joints, i - 1)
      :nearby(all) => all.is_near(row, stops[i])
      :span_ends => is_free[i] or min(i, stops.size - 1 - i) <= most_freed
    }
  }

  var draft = Draft { from: stops[0], to: stops[0], bans, flaws }, from = 0
  for to in 1..stops.size {
    invariant 0 <= from < to and (to < stops.size or from == to - 1)
    invariant draft.from == stops[0] and draft.to == stops[from]
    invariant if from == 0 {
      draft.fixed.is_empty() and draft.runs.is_empty()
    } else {
      draft.is_planned_so_far(stock, area.right)
    }

    if to < stops.size - 1 and is_free[to] { continue }
    if from > 0 { draft.fixed.push(stops[from]) }
    draft.to = stops[to]

    (starts_span, ends_span) = (from == 0, to == stops.size - 1)
    step = stops[to] - stops[from]
    fits = if starts_span or ends_span { allowed.outer.has(step) } else { allowed.inner.has(step) }
    if to > from + 1 or not fits or bans.forbid(stops[from], stops[to]) {
      stretch = Stretch(stops[from], stops[to], starts_span, ends_span).avoiding(slivers)
      draft.runs.push(Run {
        stretch,
        fixed_before: draft.fixed.size,
        preferred: stops[from + 1..to],
      })
    }

    from = to
  }

  draft
}

// A bond doesn't give way for a thin strip, so only its own joints may hide one.
fn bans_in(area: Area, joints: [Int], joint: Distance, gauge: Gauge) -> Bans {
  claim every job: Job {
    if gauge.is_for(job) { stop_thin_legs(result.list, area, job) }
  }

  strips = gauge.thin_strips(area)
  var bans = gauge.bans_on_thin_legs(area) + gauge.bans_on_entering(area, strips)
  if not strips.is_empty() {
    hidden = Positions.of(joints.map(x => Range { first: x, last: x + joint - 1 }))
    bans.append(gauge.bans_on_passing(area, strips.without(hidden)))
  }

  Bans.of(bans)
}

// Whether a piece beside this stop is banned, and would be however far away its other end was.
fn is_to_blame(stops: [Int], index: Int, bans: Bans) -> Bool {
  if bans.is_empty() { return false }

  (first, joint, last) = (stops[0], stops[index], stops[stops.size - 1])
  bans.between(stops[index - 1], stops[index + 1])
    .any(ban => ban.forbids(first, joint) or ban.forbids(joint, last))
}

// Chooses the joint that follows the one at `at`. It keeps to the bond if it can, and otherwise
// would rather drop a joint than move one.
pub fn choose(run: Run, at: Int, options: Positions, is_flexible: Bool, edit rng: Rng) -> Int {
  claim options.holds(result)

  // The ends of a range come up often, since a tight spot usually needs a joint at its limit.
  if is_flexible and not options.has(run.stretch.to) {
    range = options.ranges[rng.below(options.ranges.size)]
    return [range.first, range.last, options.pick(edit rng)][rng.below(3)]
  }

  wanted = run.preferred.filter(joint => joint > at) + [run.stretch.to]
  wanted.first_where(joint => options.has(joint)) else options.nearest(wanted[0])
}
