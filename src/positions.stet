// Sets of positions along a row. They're kept as ranges, so the work depends on how many joints
// there are, and seldom on how fine the caller's unit of measure is.

import random { Rng }
import ./measures { Coordinate }

// The positions from first to last, including both. It's empty if last is less than first.
pub data Range { first: Int, last: Int }

pub fn Range.has(self, position: Int) -> Bool { @first <= position <= @last }

pub fn Range.negated(self) -> Range { Range { first: -@last, last: -@first } }

fn Range.count(self) -> Int { @last - @first + 1 }

// Of two ranges that start together, the longer goes first, since that leaves nothing of the other.
fn Range.goes_before(self, other: Range) -> Bool { (@first, other.last) < (other.first, @last) }

pub type Positions { pub readonly ranges: List<Range> = [] }
  claim every range in @ranges { range.first <= range.last }
  claim every j in 0..@ranges.size {
    every i in 0..j { @ranges[i].last + 1 < @ranges[j].first }
  }

pub spec fn Positions.holds(self, position: Int) -> Bool { is_in_any(@ranges, position) }

pub spec fn is_in_any(ranges: [Range], position: Int) -> Bool {
  any range in ranges { range.first <= position <= range.last }
}

// The ranges may be in any order, and may be empty or overlap.
pub fn Positions.of(ranges: [Range]) -> Positions {
  claim every x: Int { result.holds(x) == is_in_any(ranges, x) }

  var set = Positions {}
  for range in ranges.sorted_by(range => range.first) { set.push(range) }
  set
}

// Returns the positions that are less than this distance from one of the centres.
pub fn Positions.closer_than(distance: Int, centres: [Coordinate]) -> Positions {
  claim every x: Int {
    result.holds(x) == any centre in centres { centre - distance < x < centre + distance }
  }

  Positions.of(centres.map(x => Range { first: x - distance + 1, last: x + distance - 1 }))
}

// Returns the positions that are less than this distance from each of these, or none for an empty
// set.
pub fn Positions.close_to_all(self, distance: Int) -> Range? {
  (lowest, highest) = (try @ranges.first(), try @ranges.last())
  Range { first: highest.last - distance + 1, last: lowest.first + distance - 1 }
}

// No range starts after this position.
spec fn Positions.starts_by(self, position: Int) -> Bool {
  every range in @ranges { range.first <= position }
}

fn Positions.push(edit self, range: Range) {
  proved require range.last < range.first or @starts_by(range.first)
  claim every x: Int {
    @holds(x) == ((old self).holds(x) or range.first <= x <= range.last)
  }

  claim if range.last < range.first { identical(self, old self) } else { @starts_by(range.first) }

  if range.last < range.first { return }

  if @ranges.last() is some(top) and range.first <= top.last + 1 {
    @ranges[@ranges.size - 1].last = max(top.last, range.last)
  } else {
    @ranges.push(range)
  }
}

pub fn Positions.is_empty(self) -> Bool { @ranges.is_empty() }

pub fn Positions.last(self) -> Int? { @ranges.last()?.last }

pub fn Positions.has(self, position: Int) -> Bool {
  claim result == @holds(position)

  @ranges.get(@index_from(position)) is some(range) and range.has(position)
}

// Finds the first range that doesn't end before this position.
fn Positions.index_from(self, position: Int) -> Int {
  claim 0 <= result <= @ranges.size
  claim every i, range in @ranges { (i < result) == (range.last < position) }

  @ranges.partition_point(range => range.last < position)
}

pub fn Positions.without(self, other: Positions) -> Positions {
  claim every x: Int {
    if result.holds(x) { @holds(x) and not other.holds(x) }
  }

  var rest = Positions {}
  for range in @ranges {
    var first = range.first
    for index in other.index_from(first)..other.ranges.size {
      invariant range.first <= first and rest.starts_by(min(first, range.last))
      invariant every i, hole in other.ranges { (i < index) == (hole.last < first) }
      invariant every x: Int {
        if rest.holds(x) { @holds(x) and not other.holds(x) }
      }

      hole = other.ranges[index]
      if hole.first > range.last { break }
      rest.push(Range { first, last: hole.first - 1 })
      first = hole.last + 1
    }

    rest.push(Range { first, last: range.last })
  }

  rest
}

pub fn Positions.intersection(self, other: Positions) -> Positions {
  claim every x: Int {
    if result.holds(x) { @holds(x) and other.holds(x) }
  }

  var both = Positions {}
  for range in @ranges { both.push_shared(range, other) }
  both
}

// Adds the positions that are in both range and other.
fn Positions.push_shared(edit self, range: Range, other: Positions) {
  proved require @starts_by(range.first)
  claim @starts_by(max(range.first, range.last))
  claim every x: Int {
    if @holds(x) {
      (old self).holds(x) or (range.first <= x <= range.last and other.holds(x))
    }
  }

  for part in other.ranges[other.index_from(range.first)..] {
    if part.first > range.last { break }
    @push(Range { first: max(range.first, part.first), last: min(range.last, part.last) })
  }
}

pub fn Positions.shifted(self, distance: Int) -> Positions {
  claim every x: Int { result.holds(x) == @holds(x - distance) }

  Positions {
    ranges: @ranges.map(range => Range {
      first: range.first + distance,
      last: range.last + distance,
    }),
  }
}

// Returns the positions that are one of the steps on from one of these.
pub fn Positions.stepped(self, steps: Positions) -> Positions {
  Positions.of(steps.ranges.flat_map(step => @ranges.map(range => Range {
    first: range.first + step.first,
    last: range.last + step.last,
  })))
}

pub fn Positions.negated(self) -> Positions {
  claim every x: Int { result.holds(x) == @holds(-x) }

  var ranges = @ranges.map(range => range.negated())
  ranges.reverse()
  Positions { ranges }
}

pub fn Positions.nearest(self, target: Int) -> Int {
  claim @holds(result)

  closest = @ranges.map(range => target.clamp(range.first, range.last))
  closest.min_by(position => (position - target).abs())
    else panic("an empty set has no nearest position")
}

// Each position is equally likely.
pub fn Positions.pick(self, edit rng: Rng) -> Int {
  require not @is_empty()
  claim @holds(result)

  var skipped = rng.below(@ranges.sum(range => range.count()))
  for range in @ranges {
    if skipped < range.count() { return range.first + skipped }
    skipped -= range.count()
  }

  panic("the number drawn is less than the count of positions")
}

// Returns the positions that a walk can visit if it begins at one of starts, moves forward any
// number of times by a distance in steps, and never lands outside this set.
pub fn Positions.reachable(self, starts: Positions, steps: Positions) -> Positions {
  require steps.ranges.all(step => step.first > 0)
  claim every x: Int {
    if result.holds(x) { @holds(x) }
  }

  // This merges several streams of ranges by where they begin: the starts, and for each step, the
  // answer so far moved along by that step. Each step has a cursor into the answer.
  var reached = Positions {}, decided = Int.min_value(), cursors = List.filled(steps.ranges.size, 0)
  loop {
    invariant reached.starts_by(decided)

    var best: Range? = starts.ranges.get(starts.index_from(decided + 1))
    for index, step in steps.ranges {
      invariant if best is some(range) { range.last > decided }

      edit cursor = cursors[index]
      while reached.ranges.get(cursor) is some(spent) and spent.last + step.last <= decided {
        cursor += 1
      }

      origin = reached.ranges.get(cursor) else continue
      landing = Range {
        first: max(origin.first + step.first, decided + 1),
        last: origin.last + step.last,
      }

      if best is some(other) and other.goes_before(landing) { continue }
      best = landing
    }

    next = best else return reached
    top = reached.ranges.size - 1
    top_before = reached.last()
    reached.push_shared(Range { first: max(next.first, decided + 1), last: next.last }, self)
    decided = next.last

    // If a range grew after a stream had passed it, that stream has to see it again.
    if top >= 0 and top_before != reached.ranges[top].last {
      for edit cursor in cursors { cursor = min(cursor, top) }
    }
  }
}
