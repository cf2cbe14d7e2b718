import courses { Job, Piece }
import ./helpers/jobs { brick_wall, floor, lay }
import ../src/shapes { points, rect }

fn marks(piece: Piece) -> List<Text> {
  piece.marks.map(mark => "{mark.from.x},{mark.from.y} {mark.to.x},{mark.to.y}").sorted()
}

test "a brick is sawn at the end of its span, and a whole one has no marks" {
  layout = lay(brick_wall(440, 140))
  laid = layout.pieces()
  expect laid.map(marks) == [[], [], ["0,140 0,75"], [], ["440,75 440,140"]]
  expect laid.map(piece => piece.is_cut()) == [false, false, true, false, true]
}

test "the first and last rows are ripped" {
  layout = lay(Job { ..floor(1200, 300), first_row_rip: 50 })
  laid = layout.pieces()
  expect laid.map(marks) == [["0,0 1200,0"], ["1200,300 0,300"]]
}

test "a sill notches one brick, rips the next and leaves the others whole" {
  layout = lay(Job { ..brick_wall(665, 65), openings: [rect(300, 40, 700, 99)] })
  laid = layout.pieces()
  expect laid.map(marks) == [[], ["300,40 300,65", "440,40 300,40"], ["665,40 450,40"]]
  expect laid[0].faces.map(face => face.corners()) == [rect(0, 0, 215, 65).corners()]
}

test "a vent is a hole in one plank, whose end is still a single cut" {
  layout = lay(Job { ..floor(900, 200), openings: [rect(300, 50, 400, 150)] })
  laid = layout.pieces()
  expect laid.map(marks)
    == [["300,150 400,150", "300,50 300,150", "400,150 400,50", "400,50 300,50", "900,0 900,200"]]
}

test "a gable rakes the bricks at each end" {
  outline = points([(0, 0), (440, 0), (375, 65), (65, 65)])
  layout = lay(Job { ..brick_wall(1, 1), outline })
  laid = layout.pieces()
  expect laid.map(marks) == [["65,65 0,0"], ["440,0 375,65"]]
}

test "a brick is whole if rounding closes the tip of a notch in it" {
  outline = points([(0, 0), (665, 0), (665, 440), (0, 440), (0, 300), (226, 10), (0, 200)])
  layout = lay(Job { ..brick_wall(1, 1), outline, min_cut: 1 })
  brick = layout.rows[0].spans[0].pieces[1]
  expect (brick.left, brick.right) == (225, 440) and marks(brick).is_empty()
}
