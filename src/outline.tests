import random
import ./shapes { points, sides }

test "a slice has a face for each arm of the outline, whichever way that's wound" {
  valley = points([(0, 0), (20, 0), (20, 10), (10, 0), (0, 10)])
  outline = if each(false, true) { valley.reversed() } else { valley }
  expect slice(edges(outline), 2, 6).map(face => face.corners())
    == [points([(0, 2), (8, 2), (4, 6), (0, 6)]), points([(12, 2), (20, 2), (20, 6), (16, 6)])]
}

test "part of a face follows its slopes" {
  faces = slice(edges(points([(0, 0), (20, 0), (10, 5)])), 0, 5)
  expect faces[0].between(4, 12)?.corners() == points([(4, 0), (12, 0), (12, 4), (10, 5), (4, 2)])
  expect faces[0].between(-5, 1)?.corners() == points([(0, 0), (1, 0), (1, 1)])
  expect faces[0].between(20, 30) is none
}

test "a bow tie crosses itself, even at the largest size" {
  far = each(5, 1_000_000_000)
  expect crosses_itself(points([(-far, -far), (far, far), (far, -far), (-far, far)]))
  expect not crosses_itself(points([
    (-far, -far),
    (far, -far),
    (far, far),
    (-far, far),
    (-far, -far),
  ]))
}

test "laps are counted exactly, even round the thinnest triangle of the largest size" {
  far = 1_000_000_000
  thin = points([(-far, -far), (far, far - 1), (far - 1, far - 2)])
  expect count_laps(thin) == 1 and count_laps(thin + thin) == 2
  expect count_laps(thin + thin.reversed()) == 0
}

// Counts the sides that pass to the left of a point, less those that pass it going the other way.
fn laps_round(lines: [(Point, Point)], x: F64, y: F64) -> Int {
  lines.sum(((a, b)) => {
    along = (y - F64(a.y)) / F64(b.y - a.y)
    if 0.0 < along < 1.0 and F64(a.x) + along * F64(b.x - a.x) < x { (b.y - a.y).sign() } else { 0 }
  })
}

test "the laps of a scribble are those found by trying points all over it" {
  set_time_limit(120s)
  var seen = Set<Int>()
  for seed in 0..10_000 {
    var rng = random.new(seed)
    corners = List.filled_by(rng.between(3, 9), _ => Point { x: rng.below(3), y: rng.below(3) })
    if crosses_itself(corners) { continue }

    lines = sides(corners)
    laps = List.filled_by(
      400,
      i => laps_round(lines, 0.013 + F64(i % 20) / 10.0, 0.057 + F64(i / 20) / 10.0),
    )
    sorted = (laps + [0]).sorted()
    expect sorted[sorted.size - 1] - sorted[0] == count_laps(corners)
    seen.add(count_laps(corners))
  }

  expect seen.keys().sorted() == [0, 1, 2, 3]
}
