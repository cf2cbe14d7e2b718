// Divides part of a row into pieces. It first finds the joints from which the far end can still be
// reached, so no choice among them leads to a dead end.
//
// A joint's position is that of its left side, where the piece before it ends.

import ./bans { Bans }
import ./positions { Positions, Range }
import ./stock { Stock }

// The distances allowed from one joint to the next, for a span's first and last pieces, and for
// those between them.
pub data Steps { outer: Positions, inner: Positions }

pub spec fn Steps.come_from(self, stock: Stock) -> Bool {
  every step: Int {
    (not @outer.holds(step) or stock.supplies(step - stock.joint))
      and (not @inner.holds(step)
        or (stock.supplies(step - stock.joint) and stock.suits_middle(step - stock.joint)))
  }
}

// The part of a row between two joints that can't move. At the end of a span, that's an imaginary
// joint just outside it. New joints may only go at the open positions.
pub type Stretch {
  pub readonly from: Int,
  pub readonly to: Int,
  pub readonly starts_span: Bool,
  pub readonly ends_span: Bool,
  open: Positions,
}

pub spec fn Stretch.is_open_at(self, x: Int) -> Bool { @open.holds(x) }

pub spec fn Stretch.is_divided_by(self, ends: [Int], stock: Stock) -> Bool {
  ends.size > 0
    and ends[ends.size - 1] == @to
    and stock.supplies_all(@from, ends)
    and @is_suited_by(ends, stock)
    and every i in 0..ends.size - 1 { @is_open_at(ends[i]) }
}

pub spec fn Stretch.is_suited_by(self, ends: [Int], stock: Stock) -> Bool {
  every i, right in ends {
    left = if i == 0 { @from } else { ends[i - 1] }
    @is_outer(left, right) or stock.suits_middle(right - left - stock.joint)
  }
}

// Whether the piece between these joints is the first or last of its span.
spec fn Stretch.is_outer(self, left: Int, right: Int) -> Bool {
  (@starts_span and left == @from) or (@ends_span and right == @to)
}

pub fn Stretch.new(
  from: Int,
  to: Int,
  starts_span: Bool = true,
  ends_span: Bool = true,
) -> Stretch {
  open = Positions.of([Range { first: from + 1, last: to - 1 }])
  Stretch { from, to, starts_span, ends_span, open }
}

pub fn Stretch.avoiding(self, blocked: Positions) -> Stretch {
  claim result.from == @from and result.to == @to
  claim result.starts_span == @starts_span and result.ends_span == @ends_span
  claim every x: Int {
    if result.is_open_at(x) { @is_open_at(x) and not blocked.holds(x) }
  }

  Stretch {
    from: @from,
    to: @to,
    starts_span: @starts_span,
    ends_span: @ends_span,
    open: @open.without(blocked),
  }
}

pub fn Stretch.can_divide(self, steps: Steps, bans: Bans) -> Bool {
  not bans.allowed_after(@from, @options_after(@from, steps, @finishing(steps, bans))).is_empty()
}

// Returns the right ends of pieces that fill the stretch, or none if no pieces do. It begins with
// the first of first_ends that works, if any does. Apart from that, it keeps the leading ends of an
// earlier attempt for as long as they still work.
//
// choose is given the latest joint and the options for the next, and returns one of those. The
// options include the stretch's end if a single piece can reach it.
pub fn Stretch.divide(
  self,
  steps: Steps,
  bans: Bans,
  earlier: [Int],
  choose: fn(Int, Positions) -> Int,
  first_ends: [Int] = [],
) -> List<Int>? {
  claim every stock: Stock {
    if result is some(found) and steps.come_from(stock) { @is_divided_by(found, stock) }
  }

  claim if result is some(found) { bans.allow_ends(@from, found) }

  finishing = @finishing(steps, bans)
  var ends = List<Int>(), at = @from, kept = earlier
  loop {
    invariant at == (ends.last() else @from) and every end in ends { @is_open_at(end) }
    invariant every stock: Stock {
      if steps.come_from(stock) {
        stock.supplies_all(@from, ends) and @is_suited_by(ends, stock)
      }
    }

    options = bans.allowed_after(at, @options_after(at, steps, finishing))
    if options.is_empty() { return none }

    if ends.is_empty()
        and first_ends.first_where(end => options.has(end)) is some(wanted)
        and kept.first() != wanted {
      at = wanted
      kept = kept[..0]
    } else if kept.first() is some(joint) and options.has(joint) {
      at = joint
      kept = kept[1..]
    } else {
      at = choose(at, options)
      kept = kept[..0]
    }

    ends.push(at)
    if at == @to { return ends }
  }
}

// How far pieces can get from the start, whether or not they can finish.
pub fn Stretch.furthest_joint(self, steps: Steps, bans: Bans) -> Int {
  @reachable(steps, bans).last() else @from
}

// Returns where each joint can be, from left to right, if the stretch is to have this many. It only
// applies the bans to the first piece and the last.
pub fn Stretch.places(self, count: Size, steps: Steps, bans: Bans) -> List<Positions> {
  from_start = @landings(count, steps, bans)
  from_end = @mirrored().landings(count, steps, bans.mirrored(@from, @to))
  List.filled_by(count, i => from_start[i].intersection(from_end[count - 1 - i].negated()))
}

// Where each of the first few pieces can end.
fn Stretch.landings(self, count: Size, steps: Steps, bans: Bans) -> List<Positions> {
  var next = bans.allowed_after(@from, @steps_after(@from, steps).shifted(@from))
  List.filled_by(count, _ => {
    ends = next.intersection(@open)
    next = ends.stepped(steps.inner)
    ends
  })
}

// The joints from which the end can be reached, found by walking back from it.
fn Stretch.finishing(self, steps: Steps, bans: Bans) -> Positions {
  claim every x: Int {
    if result.holds(x) { @is_open_at(x) }
  }

  @mirrored().reachable(steps, bans.mirrored(@from, @to)).negated()
}

fn Stretch.mirrored(self) -> Stretch {
  Stretch {
    from: -@to,
    to: -@from,
    starts_span: @ends_span,
    ends_span: @starts_span,
    open: @open.negated(),
  }
}

// The joints that pieces can get to from the start.
fn Stretch.reachable(self, steps: Steps, bans: Bans) -> Positions {
  claim every x: Int {
    if result.holds(x) { @is_open_at(x) }
  }

  var entries = bans.allowed_after(@from, @steps_after(@from, steps).shifted(@from))

  // Most spans have no bans, and this spares them the work below.
  if bans.is_empty() { return @open.reachable(entries, steps.inner) }

  var reached = List<Range>()
  for zone in bans.zones(@from, @to) {
    invariant every x: Int {
      if positions.is_in_any(reached, x) { @is_open_at(x) }
    }

    inside = Positions.of([zone]).intersection(@open).reachable(entries, steps.inner)
    reached.extend(inside.ranges)

    // The bans only limit the pieces that lead out of the zone.
    exits = bans.allowed_after(zone.last, inside.stepped(steps.inner))
    beyond = Positions.of([Range { first: zone.last + 1, last: @to }])
    entries = beyond.intersection(Positions.of(entries.ranges + exits.ranges))
  }

  Positions.of(reached)
}

fn Stretch.options_after(self, at: Int, steps: Steps, finishing: Positions) -> Positions {
  claim every x: Int {
    if result.holds(x) { x == @to or finishing.holds(x) }
  }

  claim every x: Int {
    if result.holds(x) {
      (steps.outer.holds(x - at) and @is_outer(at, x)) or steps.inner.holds(x - at)
    }
  }

  onward = @steps_after(at, steps)
  joints = onward.shifted(at).intersection(finishing)
  can_finish = if @ends_span { steps.outer.has(@to - at) } else { onward.has(@to - at) }
  if not can_finish { return joints }
  Positions.of(joints.ranges + [Range { first: @to, last: @to }])
}

// The steps from the joint at `at` to another that's inside the span.
fn Stretch.steps_after(self, at: Int, steps: Steps) -> read Positions {
  if at == @from and @starts_span { steps.outer } else { steps.inner }
}
