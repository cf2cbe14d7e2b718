import ./job { Job }
import ./measures { Rect }
import ./shapes { plain_job, rect }

fn slivers_around(openings: [Rect]) -> List<Range> {
  job = Job { ..plain_job(), outline: rect(0, 0, 100, 10).corners(), openings }
  area = surface.bands(job)[0].areas[0]
  sliver_joints(area, Stock { lengths: [20], joint: 2, min_cut: 6 }).ranges
}

test "a notch or a hole leaves no part loose" {
  expect slivers_around([rect(30, 4, 60, 10), rect(70, 3, 80, 6), rect(0, 2, 9, 5)]).is_empty()
}

test "a joint keeps away from the tip of a prong" {
  slot = rect(30, 4, 60, 6)
  expect slivers_around([slot, rect(30, 4, 40, 10)]) == [Range { first: 41, last: 45 }]
  expect slivers_around([slot, rect(50, 0, 60, 6)]) == [Range { first: 43, last: 47 }]
}

test "a short prong may be laid with the piece that it grows from" {
  expect slivers_around([rect(30, 4, 43, 6), rect(30, 4, 40, 10)])
    == [Range { first: 41, last: 43 }]
}
