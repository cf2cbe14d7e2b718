import random

type Place = Int where -40 <= it <= 40
type Extra = Int where -1 <= it <= 12
type Stride = Int where 1 <= it <= 15

fn set_of(pairs: [(Place, Extra)]) -> Positions {
  Positions.of(pairs.map(((first, extra)) => Range { first, last: first + extra }))
}

// Builds a set one position at a time, so comparing with it also checks that ranges are merged.
fn set_where(is_member: fn(Int) -> Bool) -> Positions {
  var ranges = List<Range>()
  for position in -60..=60 {
    if not is_member(position) { continue }
    if is_member(position - 1) {
      ranges[ranges.size - 1].last = position
    } else {
      ranges.push(Range { first: position, last: position })
    }
  }

  Positions { ranges }
}

test "a set has just the positions of its ranges" (pairs: List<(Place, Extra)>) {
  set = set_of(pairs)
  expect set == set_where(x => pairs.any(((first, extra)) => first <= x <= first + extra))
  expect set == set_where(x => set.has(x))
}

test "sets combine position by position" (xs: List<(Place, Extra)>, ys: List<(Place, Extra)>) {
  (a, b) = (set_of(xs), set_of(ys))
  expect a.without(b) == set_where(x => a.has(x) and not b.has(x))
  expect a.intersection(b) == set_where(x => a.has(x) and b.has(x))
  expect a.shifted(3) == set_where(x => a.has(x - 3))
  expect a.negated() == set_where(x => a.has(-x))
}

test "a walk reaches what trying each position in turn does" (
  holes: [(Place, Extra); 6],
  origins: [(Place, Extra); 2],
  strides: [(Stride, Bool); 3],
) {
  open = Positions.of([Range { first: -40, last: 60 }]).without(set_of(holes))
  starts = set_of(origins)
  steps =
    Positions.of(strides.map(((first, is_wide)) => Range { first, last: first + Int(is_wide) }))

  var visited = List<Int>()
  for x in -40..=60 {
    if open.has(x) and (starts.has(x) or visited.any(from => steps.has(x - from))) {
      visited.push(x)
    }
  }

  expect open.reachable(starts, steps) == set_where(x => visited.has(x))
}

test "any position of a set may be picked, and no other" {
  set = set_of([(-3, 1), (5, 0), (9, 2)])
  var rng = random.new(1)
  picked = List.filled_by(200, _ => set.pick(edit rng))
  expect set == set_where(x => picked.has(x))
}
