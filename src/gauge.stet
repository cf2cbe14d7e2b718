// Finds where a piece would be thinner than the job allows.

import ./bans { Ban }
import ./face { Face, Side }
import ./job { Job }
import ./measures { Coordinate, Distance, Length, Rect }
import ./outline
import ./positions { Positions, Range }
import ./surface { Area }

pub type Gauge {
  min_thickness: Distance,
  row_height: Length,
  joint: Distance,
  // The upright edges of the outline, and of the openings, by their x.
  walls: Map<Coordinate, List<Upright>> = Map(),
  jambs: Map<Coordinate, List<Upright>> = Map(),
}

data Upright { x: Coordinate, bottom: Coordinate, top: Coordinate }

pub fn Gauge.new(job: Job) -> Gauge {
  Job { min_thickness, row_height, joint, .. } = job
  if min_thickness == 0 { return Gauge { min_thickness, row_height, joint } }

  walls = outline.edges(job.outline).filter(edge => edge.from.x == edge.to.x).map(edge => Upright {
    x: edge.from.x,
    bottom: min(edge.from.y, edge.to.y),
    top: max(edge.from.y, edge.to.y),
  })

  jambs = job.openings.flat_map(opening => [
    Upright { x: opening.left, bottom: opening.bottom, top: opening.top },
    Upright { x: opening.right, bottom: opening.bottom, top: opening.top },
  ])

  Gauge {
    min_thickness,
    row_height,
    joint,
    walls: walls.group_by(wall => wall.x),
    jambs: jambs.group_by(jamb => jamb.x),
  }
}

// An area's faces between two levels, and the columns in which they reach each of those.
data Layer {
  bottom: Coordinate,
  top: Coordinate,
  lower: Positions,
  upper: Positions,
  // The columns in which no slope comes between the two.
  solid: Positions,
}

fn Layer.of(faces: [Face]) -> Layer {
  Layer {
    bottom: faces[0].bounds.bottom,
    top: faces[0].bounds.top,
    lower: columns(faces.filter_map(face => face.bottom_side())),
    upper: columns(faces.filter_map(face => face.top_side())),
    solid: columns(
      faces.filter_map(face => (try face.bottom_side()).shared_with(try face.top_side()))
    ),
  }
}

fn columns(sides: [Side]) -> Positions {
  Positions.of(sides.map(side => Range { first: side.left, last: side.right - 1 }))
}

// Returns the columns in which a piece would have a thin strip. It goes by the shapes that faces
// store, since their drawn corners can make a shallow slope look level.
pub fn Gauge.thin_strips(self, area: Area) -> Positions {
  claim every x: Int {
    if @min_thickness == 0 { not result.holds(x) }
  }

  if @min_thickness == 0 { return Positions.of([]) }

  least = min(@min_thickness, @row_height)
  layers = area.faces.chunks_by(face => face.bounds.bottom).map(Layer.of)
  var found = List<Range>()
  for first, start in layers {
    // These columns begin on a level edge, and are followed up until they end.
    var rising = if first == 0 { start.lower } else { start.lower.without(layers[first - 1].upper) }
    for last in first..layers.size {
      if layers[last].top - start.bottom >= least or rising.is_empty() { break }
      rising = rising.intersection(layers[last].solid)
      ended = if layers.get(last + 1) is some(above) {
        rising.without(above.lower)
      } else {
        copy rising
      }

      found.extend(ended.ranges)
    }
  }

  Positions.of(found)
}

// No piece may reach into these columns, so only a joint that covers them can get past.
pub fn Gauge.bans_on_entering(self, area: Area, strips: Positions) -> List<Ban> {
  strips.ranges.map(strip => Ban {
    from: Range { first: area.left - @joint, last: min(strip.last - @joint, strip.first) },
    to: Range { first: strip.first + 1, last: area.right },
  })
}

// Nothing can get past these columns, not even a joint.
pub fn Gauge.bans_on_passing(self, area: Area, strips: Positions) -> List<Ban> {
  strips.ranges.map(strip => Ban {
    from: Range { first: area.left - @joint, last: strip.first },
    to: Range { first: strip.first + 1, last: area.right },
  })
}

// A leg is a piece's share of a face, where the piece carries on past an upright side of that face.
pub fn Gauge.bans_on_thin_legs(self, area: Area) -> List<Ban> {
  if @min_thickness == 0 { return [] }

  // An edge that goes through several layers gives the same ban in each.
  var bans = Set<Ban>()
  for face in area.faces {
    if @ban_at_left(area, face) is some(ban) { bans.add(ban) }
    if @ban_at_right(area, face) is some(ban) { bans.add(ban) }
  }

  bans.keys()
}

// A piece that begins before this face may not end just inside it.
fn Gauge.ban_at_left(self, area: Area, face: Face) -> Ban? {
  Rect { left, bottom, .. } = face.bounds
  if left == area.left or not @is_upright(left, bottom) { return none }

  reach = @widest_thin_leg(face).partition_point(i => face.has_facing_ends(left, left + i + 1))
  last: Int = if @is_thin_pier(face) { area.right } else { min(left + reach, area.right - 1) }
  Ban {
    from: Range { first: area.left - @joint, last: left - 1 - @joint },
    to: Range { first: left + 1, last },
  }
}

// A piece that ends after this face may not begin just inside it.
fn Gauge.ban_at_right(self, area: Area, face: Face) -> Ban? {
  Rect { right, bottom, .. } = face.bounds
  if right == area.right or not @is_upright(right, bottom) { return none }

  reach = @widest_thin_leg(face).partition_point(i => face.has_facing_ends(right - i - 1, right))
  first: Int = if @is_thin_pier(face) { area.left } else { max(right - reach, area.left + 1) }
  Ban {
    from: Range { first: first - @joint, last: right - 1 - @joint },
    to: Range { first: right + 1, last: area.right },
  }
}

fn Gauge.widest_thin_leg(self, face: Face) -> Int {
  min(@min_thickness - 1, face.bounds.right - face.bounds.left)
}

// Whether even the whole face would be a thin leg.
fn Gauge.is_thin_pier(self, face: Face) -> Bool {
  Rect { left, bottom, right, .. } = face.bounds
  right - left < @min_thickness
    and @is_upright(left, bottom)
    and @is_upright(right, bottom)
    and face.has_facing_ends(left, right)
}

// Whether an upright edge goes up from this point. A face can't tell, since rounding may stand a
// steep slope upright. An edge that the outline retraces bounds nothing.
fn Gauge.is_upright(self, x: Coordinate, y: Coordinate) -> Bool {
  (@jambs.get(x) is some(jambs) and jambs.any(jamb => jamb.bottom <= y < jamb.top))
    or (@walls.get(x) is some(walls) and walls.count(wall => wall.bottom <= y < wall.top) % 2 == 1)
}
