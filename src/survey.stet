// Sets a bond out over each span as though it never had to give way, and finds what's wrong with
// the pieces. That's done once for a job, however many searches it takes.

import ./bans { Bans }
import ./forks
import ./gauge { Gauge, stop_thin_legs }
import ./job { BondRow, Job }
import ./measures { Coordinate, Distance }
import ./positions { Positions, Range }
import ./stock { Stock }
import ./surface { Area, Band }

pub data Survey {
  // The bond's joints, between the imaginary ones that are just outside each end of the span.
  stops: List<Int>,
  // Where a joint would cut a sliver off a fork.
  slivers: Positions,
  bans: Bans,
  flaws: List<Flaw>,
} where stops.size >= 2

pub fn Survey.joints(self) -> [Int] { @stops[1..@stops.size - 1] }

// Where the bond would leave a bad piece.
pub data Flaw {
  // An end of the span, or else the joint at fault.
  x: Int,
  // Which of the span's joints is at fault, counting from 0, if it has any.
  joint: Int,
}

pub spec fn Survey.is_of(self, area: Area, stock: Stock) -> Bool {
  @stops[0] == area.left - stock.joint and @stops[@stops.size - 1] == area.right
}

// There's a survey for each area, whose bans keep it from leaving a thin leg.
pub spec fn are_surveyed(rows: [List<Survey>], bands: [Band], job: Job, stock: Stock) -> Bool {
  rows.size == bands.size and every i, row in rows { is_row_surveyed(row, bands[i], job, stock) }
}

pub spec fn is_row_surveyed(row: [Survey], band: Band, job: Job, stock: Stock) -> Bool {
  row.size == band.areas.size and every i, span in row {
    span.is_of(band.areas[i], stock) and stop_thin_legs(span.bans.list, band.areas[i], job)
  }
}

// The offsets of the bond's rows are measured from origin.
pub fn set_out(
  bands: [Band],
  bond: [BondRow],
  origin: Coordinate,
  stock: Stock,
  gauge: Gauge,
) -> List<List<Survey>> {
  claim every job: Job {
    if gauge.is_for(job) { are_surveyed(result, bands, job, stock) }
  }

  end_steps = stock.whole_or_cut_steps()
  List.filled_by(bands.size, row => bands[row].areas.map(area => {
    Survey.of(area, bond[row % bond.size], origin, stock, end_steps, gauge)
  }))
}

fn Survey.of(
  area: Area,
  row: BondRow,
  origin: Coordinate,
  stock: Stock,
  end_steps: Positions,
  gauge: Gauge,
) -> Survey {
  claim result.is_of(area, stock)
  claim every job: Job {
    if gauge.is_for(job) { stop_thin_legs(result.bans.list, area, job) }
  }

  stops = stops_in(area, row, origin, stock.joint)
  joints = stops[1..stops.size - 1]
  slivers = forks.sliver_joints(area, stock)
  bans = bans_in(area, joints, stock.joint, gauge)

  // A bond only shortens the pieces at the ends of a span, so no other can be too short.
  var flaws = List<Flaw>()
  if not end_steps.has(stops[1] - stops[0]) { flaws.push(Flaw { x: area.left, joint: 0 }) }
  if not end_steps.has(area.right - stops[joints.size]) {
    flaws.push(Flaw { x: area.right, joint: joints.size - 1 })
  }

  for joint, x in joints {
    if slivers.has(x) or is_to_blame(stops, joint + 1, bans) { flaws.push(Flaw { x, joint }) }
  }

  Survey { stops, slivers, bans, flaws }
}

// A joint of the bond only counts if it has some of the area on each side.
fn stops_in(area: Area, row: BondRow, origin: Coordinate, joint: Distance) -> List<Int> {
  period = row.lengths.sum(length => length + joint)
  var left: Int = area.left - (area.left - origin - row.offset.floor_mod(period)).floor_mod(period)
  var stops: List<Int> = [area.left - joint]
  loop {
    for length in row.lengths {
      right = left + length
      left = right + joint
      if left >= area.right {
        stops.push(area.right)
        return stops
      }

      if right > area.left { stops.push(right) }
    }
  }
}

// A bond doesn't give way for a thin strip, so only its own joints may hide one.
fn bans_in(area: Area, joints: [Int], joint: Distance, gauge: Gauge) -> Bans {
  claim every job: Job {
    if gauge.is_for(job) { stop_thin_legs(result.list, area, job) }
  }

  strips = gauge.thin_strips(area)
  var bans = gauge.bans_on_thin_legs(area) + gauge.bans_on_entering(area, strips)
  if not strips.is_empty() {
    hidden = Positions.of(joints.map(x => Range { first: x, last: x + joint - 1 }))
    bans.append(gauge.bans_on_passing(area, strips.without(hidden)))
  }

  Bans.of(bans)
}

// Whether a piece beside this stop is banned, and would be however far away its other end was.
fn is_to_blame(stops: [Int], index: Int, bans: Bans) -> Bool {
  if bans.is_empty() { return false }

  (first, joint, last) = (stops[0], stops[index], stops[stops.size - 1])
  bans.between(stops[index - 1], stops[index + 1])
    .any(ban => ban.forbids(first, joint) or ban.forbids(joint, last))
}
