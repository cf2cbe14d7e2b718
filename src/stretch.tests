import random
import ./bans { Ban }
import ./stock { Stock }

type Small = Int where 1 <= it <= 9
type Width = Int where 1 <= it <= 30
type Gap = Int where 0 <= it <= 2

fn steps_of(stock: Stock) -> Steps {
  Steps { outer: stock.whole_or_cut_steps(), inner: stock.whole_steps() }
}

fn may_lay(stock: Stock, left: Int, right: Int, width: Int) -> Bool {
  length = right - left
  may_cut = (left == 0 or right == width) and length >= stock.min_cut
  stock.lengths.any(unit => length == unit or (may_cut and length < unit))
}

fn can_fill(stock: Stock, width: Int, blocked: [Width]) -> Bool {
  var lefts: List<Int> = [0]
  for x in 1..width {
    if not blocked.any(each => each == x) and lefts.any(left => may_lay(stock, left, x, width)) {
      lefts.push(x + stock.joint)
    }
  }

  lefts.any(left => may_lay(stock, left, width, width))
}

test "a stretch is divided whenever it can be, whichever options are chosen" (
  lengths: (Small, Small),
  joint: Gap,
  min_cut: Small,
  width: Width,
  blocked: List<Width>,
  earlier: List<Width>,
  seed: u8,
) {
  stock = Stock { lengths: [lengths.0, lengths.1], joint, min_cut }
  stretch =
    Stretch(-joint, width).avoiding(Positions.of(blocked.map(x => Range { first: x, last: x })))
  var rng = random.new(seed)
  found = stretch.divide(
    steps_of(stock),
    Bans.of([]),
    earlier.map(x => Int(x)),
    (_, options) => options.pick(edit rng),
  )
  expect (found is not none) == can_fill(stock, width, blocked)

  ends = found else return
  expect ends.last() == Int(width)
  var left = 0
  for x in ends[..ends.size - 1] {
    expect may_lay(stock, left, x, width) and not blocked.any(each => each == x)
    left = x + joint
  }

  expect may_lay(stock, left, width, width)
}

test "earlier joints are kept up to the first that no longer works" {
  steps = steps_of(Stock { lengths: [3, 5], joint: 0, min_cut: 1 })
  stretch = Stretch(0, 15).avoiding(Positions.of([Range { first: 8, last: 8 }]))
  ends = stretch.divide(
    steps,
    Bans.of([]),
    [2, 5, 8, 13],
    (_, options) => options.last() else panic("no options"),
  )
  expect ends == [2, 5, 10, 15]
}

test "only a piece at an end of its span takes an outer step" {
  steps = steps_of(Stock { lengths: [5], joint: 0, min_cut: 1 })
  (starts_span, ends_span) = (each(false, true), each(false, true))
  found = [3, 10, 13].map(to => {
    Stretch(0, to, starts_span, ends_span)
        .divide(steps, Bans.of([]), [], (_, options) => options.last() else panic("no options"))
      else []
  })

  expect found == match (starts_span, ends_span) {
    (_, true) => [[3], [5, 10], [5, 10, 13]]
    (true, false) => [[3], [5, 10], [3, 8, 13]]
    (false, false) => [[], [5, 10], []]
  }
}

test "bans rule out just the pieces that they name" {
  set_time_limit(120s)
  var divided = 0
  for seed in 0..3000 {
    var rng = random.new(seed)
    (width, joint) = (rng.between(1, 30), rng.below(3))
    stock = Stock {
      lengths: [rng.between(1, 9), rng.between(1, 9)],
      joint,
      min_cut: rng.between(1, 5),
    }

    list = List.filled_by(rng.below(8), _ => {
      last = rng.between(-4, width)
      first = last + rng.between(1, 4)
      Ban {
        from: Range { first: last - rng.below(9), last },
        to: Range { first, last: first + rng.below(9) },
      }
    })

    var reached: List<Int> = [-joint]
    for x in 1..=width {
      if reached.any(from => may_follow(stock, list, from, x, width)) { reached.push(x) }
    }

    (stretch, steps, bans) = (Stretch(-joint, width), steps_of(stock), Bans.of(list))
    expect reached.last_where(x => x < width) == stretch.furthest_joint(steps, bans)
    expect stretch.can_divide(steps, bans) == reached.has(width)

    found = stretch.divide(steps, bans, [], (_, options) => options.pick(edit rng))
    expect (found is not none) == reached.has(width)
    ends = found else continue
    stops = [-joint] + ends
    for i in 1..stops.size {
      expect may_follow(stock, list, stops[i - 1], stops[i], width)
    }

    divided += 1
  }

  expect 1000 < divided < 2700
}

fn may_follow(stock: Stock, bans: [Ban], from: Int, to: Int, width: Int) -> Bool {
  may_lay(stock, from + stock.joint, to, width) and not bans.any(ban => ban.forbids(from, to))
}
