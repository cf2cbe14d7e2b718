import random
import ./shapes { plain_job, points, rect }

fn spans(job: Job) -> List<List<(Int, Int)>> {
  bands(job).map(band => band.areas.map(area => (Int(area.left), Int(area.right))))
}

test "rows are stacked from the lowest point, with a bed joint between them" {
  job = Job { ..plain_job(), outline: rect(0, -5, 50, 20).corners(), joint: 2 }
  expect bands(job).map(band => (band.bottom, band.top)) == [(-5, 5), (7, 17), (19, 29)]
  expect bands(Job { ..job, bed_joint: 3 }).map(band => band.bottom) == [-5, 8]
  expect bands(Job { ..job, first_row_rip: 4 }).map(band => band.bottom) == [-9, 3, 15]
}

test "an opening only splits the rows whose whole height it takes" {
  job = Job {
    ..plain_job(),
    outline: rect(0, 0, 50, 30).corners(),
    openings: [rect(10, 5, 30, 25)],
  }

  expect spans(job) == [[(0, 50)], [(0, 10), (30, 50)], [(0, 50)]]
}

test "openings may overlap, nest, come in any order and reach past the outline" {
  openings = [rect(45, -9, 70, 99), rect(12, 0, 14, 10), rect(10, 0, 20, 10), rect(18, 0, 25, 10)]
  job = Job { ..plain_job(), outline: rect(0, 0, 50, 10).corners(), openings }
  expect spans(job) == [[(0, 10), (25, 45)]]
}

test "two openings that meet at a corner split a row between them" {
  openings = [rect(10, 0, 20, 5), rect(20, 5, 30, 10)]
  job = Job { ..plain_job(), outline: rect(0, 0, 50, 10).corners(), openings }
  expect spans(job) == [[(0, 20), (20, 50)]]
}

test "a partition along a row leaves a span on each side" {
  job = Job { ..plain_job(), outline: rect(0, 0, 50, 10).corners(), openings: [rect(0, 3, 50, 6)] }
  expect spans(job) == [[(0, 50), (0, 50)]]
}

test "a row of a gable reaches as far as its lower side does" {
  job = Job { ..plain_job(), outline: points([(0, 0), (60, 0), (30, 30)]) }
  expect spans(job) == [[(0, 60)], [(10, 50)], [(20, 40)]]
}

test "the seams are those found by trying every pair of faces" (seed: u32) {
  var rng = random.new(seed)
  lean = rng.between(-3, 3)
  teeth = [-1, 1].map(side => List.filled_by(6, i => {
    y = side * rng.between(1, 12)
    Point { x: i * 8 + lean * y, y }
  }))

  openings = List.filled_by(rng.below(6), _ => {
    (left, bottom) = (rng.between(-10, 40), rng.between(-12, 10))
    rect(left, bottom, left + rng.between(1, 15), bottom + rng.between(1, 6))
  })

  faces = faces_between(outline.edges(teeth[0] + teeth[1].reversed()), openings, -12, 12)
  var expected = List<Seam>()
  for upper, above in faces {
    for lower, below in faces {
      if below.seam_with(above) is some(side) { expected.push(Seam { lower, upper, side }) }
    }
  }

  expect seams(faces) == expected
}
