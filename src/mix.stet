// A random mix has whole units all along each span, apart from the pieces at its two ends.

import random { Rng }
import ./bans { Bans }
import ./draft { Draft, Run, are_gauged, are_planned }
import ./forks
import ./gauge { Gauge, stop_thin_legs }
import ./job { Job, Unit }
import ./positions { Positions }
import ./stock { Stock }
import ./stretch { Steps, Stretch }
import ./surface { Area, Band }

pub fn steps(stock: Stock) -> Steps {
  claim result.come_from(stock)

  Steps { outer: stock.whole_or_cut_steps(), inner: stock.whole_steps() }
}

pub fn drafts(bands: [Band], stock: Stock, gauge: Gauge) -> List<List<Draft>> {
  claim are_planned(result, bands, stock)
  claim every row in result {
    every draft in row { draft.fixed.is_empty() }
  }

  claim every job: Job {
    if gauge.is_for(job) { are_gauged(result, bands, job) }
  }

  bands.map(band => band.areas.map(area => draft_of(area, stock, gauge)))
}

fn draft_of(area: Area, stock: Stock, gauge: Gauge) -> Draft {
  claim result.from == area.left - stock.joint and result.to == area.right
  claim result.is_planned(stock) and result.fixed.is_empty()
  claim every job: Job {
    if gauge.is_for(job) { stop_thin_legs(result.bans.list, area, job) }
  }

  stretch = Stretch(area.left - stock.joint, area.right).avoiding(forks.sliver_joints(area, stock))
  strips = gauge.thin_strips(area)
  bans = Bans.of(gauge.bans_on_thin_legs(area) + gauge.bans_on_entering(area, strips))
  Draft { from: stretch.from, to: stretch.to, runs: [Run { stretch }], bans }
}

// Chooses the joint that follows the one at `at`.
pub fn choose(
  units: [Unit],
  joint: Int,
  stretch: Stretch,
  at: Int,
  options: Positions,
  is_flexible: Bool,
  edit rng: Rng,
) -> Int {
  claim options.holds(result)

  // If rows began with a whole unit wherever they could, every second row of planks would match.
  if at == stretch.from {
    return if options.has(stretch.to) { stretch.to } else { options.pick(edit rng) }
  }

  // The longest unit leaves the most room for the joints of the next row.
  if is_flexible and options.last() is some(furthest) { return furthest }

  // Each unit that fits takes over with its share of the weight so far. One that would run past the
  // end is cut there.
  var chosen: Int? = none, total = 0
  for unit in units {
    next = min(at + joint + unit.length, stretch.to)
    if unit.weight == 0 or not options.has(next) { continue }
    total += unit.weight
    if rng.below(total) < unit.weight { chosen = next }
  }

  chosen else panic("every option after the first joint is reached by some unit")
}
