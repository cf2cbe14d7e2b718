// Where a span forks around something thinner than its row, a piece that ends on the fork falls
// into parts. This keeps joints from where one of those parts would be shorter than the minimum
// cut.

import graph { UnionFind }
import ./positions { Positions, Range }
import ./stock { Stock }
import ./surface { Area }

// Two faces, by their positions in a list, and where along the row they first touch.
data Link { lower: Size, upper: Size, x: Int }

pub fn sliver_joints(area: Area, stock: Stock) -> Positions {
  // Most spans are a single face, and this spares them the work below.
  if area.faces.size == 1 { return Positions.of([]) }

  seams = surface.seams(area.faces)
  ends = short_cuts(
    area.faces.map(face => Int(face.bounds.left)),
    seams.map(seam => Link { lower: seam.lower, upper: seam.upper, x: seam.side.left }),
    stock.min_cut,
  )

  // The prongs that point right are found in a mirror. A joint's far side is what cuts those.
  mirrored_starts = short_cuts(
    area.faces.map(face => -face.bounds.right),
    seams.map(seam => Link { lower: seam.lower, upper: seam.upper, x: -seam.side.right }),
    stock.min_cut,
  )

  Positions.of(ends.ranges + mirrored_starts.negated().shifted(-stock.joint).ranges)
}

// Returns the cuts that would take less than min_cut off a prong that points left. Going from left
// to right, each face begins a prong at its tip, and when two prongs meet, the shorter one ends.
fn short_cuts(take tips: List<Int>, links: [Link], min_cut: Int) -> Positions {
  var prongs = UnionFind.new(), cuts = List<Range>()
  span_end = tips.min()
  for link in links.sorted_by(link => link.x) {
    (a, b) = (tips[prongs.find(link.lower)], tips[prongs.find(link.upper)])
    if not prongs.union(link.lower, link.upper) { continue }
    tips[prongs.find(link.lower)] = min(a, b)

    // A prong that reaches the end of the span is as long as its piece.
    tip = max(a, b)
    if span_end != tip {
      cuts.push(Range { first: tip + 1, last: min(link.x, tip + min_cut - 1) })
    }
  }

  Positions.of(cuts)
}
