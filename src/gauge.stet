// Finds where a piece would be thinner than the job allows.

import ./bans { Ban }
import ./face { Face, Side }
import ./job { Job }
import ./measures { Coordinate, Distance, Length }
import ./positions { Positions, Range }
import ./surface { Area }

pub type Gauge { min_thickness: Distance, row_height: Length, joint: Distance }

pub fn Gauge.new(job: Job) -> Gauge {
  Gauge { min_thickness: job.min_thickness, row_height: job.row_height, joint: job.joint }
}

// An area's faces between two levels, and the columns in which they reach each of those.
data Layer {
  bottom: Coordinate,
  top: Coordinate,
  lower: Positions,
  upper: Positions,
  // The columns in which no slope comes between the two.
  solid: Positions,
}

fn Layer.of(faces: [Face]) -> Layer {
  Layer {
    bottom: faces[0].bounds.bottom,
    top: faces[0].bounds.top,
    lower: columns(faces.filter_map(face => face.bottom_side())),
    upper: columns(faces.filter_map(face => face.top_side())),
    solid: columns(
      faces.filter_map(face => (try face.bottom_side()).shared_with(try face.top_side()))
    ),
  }
}

fn columns(sides: [Side]) -> Positions {
  Positions.of(sides.map(side => Range { first: side.left, last: side.right - 1 }))
}

// Returns the columns in which a piece would have a thin strip. It goes by the shapes that faces
// store, since their drawn corners can make a shallow slope look level.
pub fn Gauge.thin_strips(self, area: Area) -> Positions {
  if @min_thickness == 0 { return Positions.of([]) }

  least = min(@min_thickness, @row_height)
  layers = area.faces.chunks_by(face => face.bounds.bottom).map(Layer.of)
  var found = List<Range>()
  for first, start in layers {
    // These columns begin on a level edge, and are followed up until they end.
    var rising = if first == 0 { start.lower } else { start.lower.without(layers[first - 1].upper) }
    for last in first..layers.size {
      if layers[last].top - start.bottom >= least or rising.is_empty() { break }
      rising = rising.intersection(layers[last].solid)
      ended = if layers.get(last + 1) is some(above) { rising.without(above.lower) } else { rising }
      found.extend(ended.ranges)
    }
  }

  Positions.of(found)
}

// No piece may reach into these columns, so only a joint that covers them can get past.
pub fn Gauge.bans_on_entering(self, area: Area, strips: Positions) -> List<Ban> {
  strips.ranges.map(strip => Ban {
    from: Range { first: area.left - @joint, last: min(strip.last - @joint, strip.first) },
    to: Range { first: strip.first + 1, last: area.right },
  })
}

// Nothing can get past these columns, not even a joint.
pub fn Gauge.bans_on_passing(self, area: Area, strips: Positions) -> List<Ban> {
  strips.ranges.map(strip => Ban {
    from: Range { first: area.left - @joint, last: strip.first },
    to: Range { first: strip.first + 1, last: area.right },
  })
}
