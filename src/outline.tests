import ./shapes { points }

test "a slice has a face for each arm of the outline, whichever way that's wound" {
  valley = points([(0, 0), (20, 0), (20, 10), (10, 0), (0, 10)])
  outline = if each(false, true) { valley.reversed() } else { valley }
  expect slice(edges(outline), 2, 6).map(face => face.corners())
    == [points([(0, 2), (8, 2), (4, 6), (0, 6)]), points([(12, 2), (20, 2), (20, 6), (16, 6)])]
}

test "part of a face follows its slopes" {
  faces = slice(edges(points([(0, 0), (20, 0), (10, 5)])), 0, 5)
  expect faces[0].between(4, 12)?.corners() == points([(4, 0), (12, 0), (12, 4), (10, 5), (4, 2)])
  expect faces[0].between(-5, 1)?.corners() == points([(0, 0), (1, 0), (1, 1)])
  expect faces[0].between(20, 30) is none
}

test "a bow tie crosses itself, even at the largest size" {
  far = each(5, 1_000_000_000)
  expect crosses_itself(points([(-far, -far), (far, far), (far, -far), (-far, far)]))
  expect not crosses_itself(points([
    (-far, -far),
    (far, -far),
    (far, far),
    (-far, far),
    (-far, -far),
  ]))
}

test "laps are counted exactly, even round the thinnest triangle of the largest size" {
  far = 1_000_000_000
  thin = points([(-far, -far), (far, far - 1), (far - 1, far - 2)])
  expect most_laps(thin) == 1 and most_laps(thin + thin) == 2
  expect most_laps(thin + thin.reversed()) == 0
}
