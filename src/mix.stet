// A random mix has whole units all along each span, apart from the pieces at its two ends.

import random { Rng }
import ./bans { Bans }
import ./draft { Draft, Run, are_gauged, are_planned }
import ./forks
import ./gauge { Gauge, stop_thin_legs }
import ./job { Job, Unit }
import ./measures { Length }
import ./positions { Positions, Range }
import ./stock { Stock }
import ./stretch { Steps, Stretch }
import ./surface { Area, Band }

pub fn steps(stock: Stock) -> Steps {
  claim result.come_from(stock)

  Steps { outer: stock.whole_or_cut_steps(), inner: stock.whole_steps() }
}

pub fn drafts(bands: [Band], stock: Stock, gauge: Gauge) -> List<List<Draft>> {
  claim are_planned(result, bands, stock)
  claim every row in result {
    every draft in row { draft.fixed.is_empty() }
  }

  claim every job: Job {
    if gauge.is_for(job) { are_gauged(result, bands, job) }
  }

  bands.map(band => band.areas.map(area => draft_of(area, stock, gauge)))
}

fn draft_of(area: Area, stock: Stock, gauge: Gauge) -> Draft {
  claim result.from == area.left - stock.joint and result.to == area.right
  claim result.is_planned(stock) and result.fixed.is_empty()
  claim every job: Job {
    if gauge.is_for(job) { stop_thin_legs(result.bans.list, area, job) }
  }

  stretch = Stretch(area.left - stock.joint, area.right).avoiding(forks.sliver_joints(area, stock))
  strips = gauge.thin_strips(area)
  bans = Bans.of(gauge.bans_on_thin_legs(area) + gauge.bans_on_entering(area, strips))
  Draft { from: stretch.from, to: stretch.to, runs: [Run { stretch }], bans }
}

// Chooses the joint that follows the one at `at`.
pub fn choose(
  units: [Unit],
  stock: Stock,
  stretch: Stretch,
  at: Int,
  options: Positions,
  is_flexible: Bool,
  edit rng: Rng,
) -> Int {
  claim options.holds(result)

  if at == stretch.from {
    if options.has(stretch.to) { return stretch.to }
    return choose_first(units, stock, at, options, is_flexible, edit rng)
  }

  // The longest unit leaves the most room for the joints of the next row.
  if is_flexible and options.last() is some(furthest) { return furthest }

  // A unit that would run past the end is cut there.
  left = at + stock.joint
  min(left + draw(units, edit rng, unit => options.has(min(left + unit, stretch.to))), stretch.to)
}

// A span's first piece has a random length. If rows began with a whole unit wherever they could,
// every second row of planks would match.
fn choose_first(
  units: [Unit],
  stock: Stock,
  at: Int,
  options: Positions,
  is_flexible: Bool,
  edit rng: Rng,
) -> Int {
  claim options.holds(result)

  // The weights are set aside, since the rows above may only fit if this begins with a scarce unit.
  if is_flexible { return options.pick(edit rng) }

  // Drawing the only length would still use up random numbers, and so change every seed's layout.
  if stock.lengths.size == 1 { return options.pick(edit rng) }

  length = draw(units, edit rng, unit => not ends_of(unit, at, options, stock).is_empty())
  ends_of(length, at, options, stock).pick(edit rng)
}

// Returns the length of one of the units that fit, chosen by their weights.
fn draw(units: [Unit], edit rng: Rng, fits: pure fn(Length) -> Bool) -> Length {
  // Each unit that fits takes over with its share of the weight so far.
  var chosen: Length? = none, total = 0
  for unit in units {
    if unit.weight == 0 or not fits(unit.length) { continue }
    total += unit.weight
    if rng.below(total) < unit.weight { chosen = unit.length }
  }

  chosen else panic("every option is reached by some unit")
}

// Returns the options after the joint at `at` for which this is the shortest unit that's long
// enough.
fn ends_of(unit: Length, at: Int, options: Positions, stock: Stock) -> Positions {
  shorter = stock.lengths[..stock.lengths.partition_point(length => length < unit)]
  left = at + stock.joint
  too_short: Int = shorter.last() else 0
  Positions.of([Range { first: left + too_short + 1, last: left + unit }]).intersection(options)
}
