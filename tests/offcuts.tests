import courses { Count, Job, Layout }
import ./jobs { brick_wall, floor, lay }
import ../src/shapes { rect }

// Each entry reads "unit: row.span.place at offset, …".
fn entries(layout: Layout) -> List<Text> {
  layout.cutting_list.map(unit => {
    cuts =
      unit.cuts.map(cut => "{cut.piece.row}.{cut.piece.span}.{cut.piece.place} at {cut.offset}")
    "{unit.length}: " + cuts.join(", ")
  })
}

test "without reuse, each cut piece has a unit of its own" {
  layout = lay(brick_wall(890, 140))
  expect layout.counts() == [Count { unit: 215, whole: 7, cut: 2 }]
  expect entries(layout) == ["215: 1.0.0 at 113", "215: 1.0.4 at 0"]
  expect layout.cutting_list.map(unit => layout.piece(unit.cuts[0].piece).length()) == [102, 103]
}

test "a piece of full length is listed only if it's sawn" {
  expect entries(lay(floor(1200, 300))) == ["1200: 1.0.0 at 0"]
}

test "a surface that's all opening has nothing to saw" {
  expect lay(Job { ..floor(1200, 300), openings: [rect(0, 0, 1200, 300)] }).cutting_list.is_empty()
}
