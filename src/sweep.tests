import ./face { Side }

type Small = Int where 1 <= it <= 20

test "each piece gets just the faces that it touches, in their order" (
  extents: List<(Small, Small)>,
  steps: List<(Small, Small)>,
) {
  faces = List.filled_by(extents.size, y => {
    side = Side { left: 3 * extents[y].0, right: 3 * extents[y].0 + extents[y].1 }
    Face.trapezoid(y, side, y + 1, side)
  })

  var sweep = Sweep(faces), left = 0
  for (length, joint) in steps {
    right = left + length
    expect sweep.advance(faces, left, right)
      == faces.filter(face => face.bounds.left < right and left < face.bounds.right)
    left = right + joint - 1
  }
}
