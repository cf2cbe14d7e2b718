// Finds the faces that each piece of a span touches, going from left to right. A row is sliced at
// the level of every corner in it, so it can have far too many faces to look through for each
// piece.

import ./face { Face }
import ./measures { Coordinate }

// Faces are named by their positions in a list. The next one to be reached is the last that waits.
pub type Sweep { waiting: List<Size>, reached: List<Size> = [] }

// It still has every face that goes past x.
pub spec fn Sweep.is_ready_at(self, x: Int, faces: [Face]) -> Bool {
  (every i in @waiting { i < faces.size })
    and (every i in @reached { i < faces.size })
    and (every j in 0..@waiting.size {
      every i in 0..j {
        faces[@waiting[i]].bounds.left >= faces[@waiting[j]].bounds.left
      }
    })
    and every i: Size {
      if i < faces.size and faces[i].bounds.right > x { @waiting.has(i) or @reached.has(i) }
    }
}

// Whether found is some of the faces, and has all those that reach in between left and right.
pub spec fn are_found(found: [Face], faces: [Face], left: Int, right: Int) -> Bool {
  (every face in found { faces.has(face) }) and every face in faces {
    if face.bounds.left < right and left < face.bounds.right { found.has(face) }
  }
}

pub fn Sweep.new(faces: [Face]) -> Sweep {
  claim every x: Int { result.is_ready_at(x, faces) }

  var waiting: List<Size> = List.filled_by(faces.size, i => i)
  waiting.sort_by(i => -faces[i].bounds.left)
  Sweep { waiting }
}

// Returns the faces that reach in between left and right, in the order of their list.
pub fn Sweep.advance(edit self, faces: [Face], left: Coordinate, right: Coordinate) -> List<Face> {
  proved require @is_ready_at(left, faces)
  claim every x: Int {
    if x >= left { @is_ready_at(x, faces) }
  }

  claim are_found(result, faces, left, right)

  while @waiting.last() is some(next) and faces[next].bounds.left < right {
    invariant @is_ready_at(left, faces)

    @reached.push(next)
    _ = @waiting.pop()
  }

  @reached.retain(i => faces[i].bounds.right > left)
  @reached.sort()
  @reached.map(i => faces[i])
}
