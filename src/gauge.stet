// Finds where a piece would be thinner than the job allows.

import ./bans { Ban, any_forbids }
import ./face { Face, Side }
import ./job { Job }
import ./measures { Coordinate, Distance, Length, Line, Rect }
import ./outline
import ./positions { Positions, Range }
import ./rules
import ./surface { Area }

pub type Gauge {
  min_thickness: Distance,
  row_height: Length,
  joint: Distance,
  edges_by_start: Map<Coordinate, List<Line>> = Map(),
  openings_by_left: Map<Coordinate, List<Rect>> = Map(),
  openings_by_right: Map<Coordinate, List<Rect>> = Map(),
}

pub spec fn Gauge.is_for(self, job: Job) -> Bool {
  @min_thickness == job.min_thickness and @joint == job.joint and every x: Coordinate {
    every y: Coordinate {
      if @min_thickness > 0 and rules.has_upright_at(job, x, y) { @is_upright(x, y) }
    }
  }
}

// The bans rule out every piece of the area that would have a thin leg.
pub spec fn stop_thin_legs(bans: [Ban], area: Area, job: Job) -> Bool {
  every face in area.faces { stop_thin_legs_of(bans, face, area, job) }
}

spec fn stop_thin_legs_of(bans: [Ban], face: Face, area: Area, job: Job) -> Bool {
  every piece: Side {
    if has_thin_leg(piece, face, area, job) {
      any_forbids(bans, piece.left - job.joint, piece.right)
    }
  }
}

spec fn has_thin_leg(piece: Side, face: Face, area: Area, job: Job) -> Bool {
  area.left <= min(piece.left, face.bounds.left)
    and max(piece.right, face.bounds.right) <= area.right
    and rules.is_thin_leg(face, piece.left, piece.right, area.left, area.right, job)
}

pub fn Gauge.new(job: Job) -> Gauge {
  claim result.is_for(job)

  Job { min_thickness, row_height, joint, .. } = job
  if min_thickness == 0 { return Gauge { min_thickness, row_height, joint } }

  Gauge {
    min_thickness,
    row_height,
    joint,
    edges_by_start: grouped_by_start(outline.edges(job.outline)),
    openings_by_left: job.openings.group_by(opening => opening.left),
    openings_by_right: job.openings.group_by(opening => opening.right),
  }
}

fn grouped_by_start(edges: [Line]) -> Map<Coordinate, List<Line>> {
  claim every x: Coordinate {
    every y: Coordinate {
      rules.count_going_up(edges, x, y)
        == if result.get(x) is some(group) { rules.count_going_up(group, x, y) } else { 0 }
    }
  }

  edges.group_by(edge => edge.from.x)
}

// An area's faces between two levels, and the columns in which they reach each of those.
data Layer {
  bottom: Coordinate,
  top: Coordinate,
  lower: Positions,
  upper: Positions,
  // The columns in which no slope comes between the two.
  solid: Positions,
}

fn Layer.of(faces: [Face]) -> Layer {
  Layer {
    bottom: faces[0].bounds.bottom,
    top: faces[0].bounds.top,
    lower: columns(faces.filter_map(face => face.bottom_side())),
    upper: columns(faces.filter_map(face => face.top_side())),
    solid: columns(
      faces.filter_map(face => (try face.bottom_side()).shared_with(try face.top_side()))
    ),
  }
}

fn columns(sides: [Side]) -> Positions {
  Positions.of(sides.map(side => Range { first: side.left, last: side.right - 1 }))
}

// Returns the columns in which a piece would have a thin strip. It goes by the shapes that faces
// store, since their drawn corners can make a shallow slope look level.
pub fn Gauge.thin_strips(self, area: Area) -> Positions {
  claim every x: Int {
    if @min_thickness == 0 { not result.holds(x) }
  }

  if @min_thickness == 0 { return Positions.of([]) }

  least = min(@min_thickness, @row_height)
  layers = area.faces.chunks_by(face => face.bounds.bottom).map(Layer.of)
  var found = List<Range>()
  for first, start in layers {
    // These columns begin on a level edge, and are followed up until they end.
    var rising = if first == 0 { start.lower } else { start.lower.without(layers[first - 1].upper) }
    for last in first..layers.size {
      if layers[last].top - start.bottom >= least or rising.is_empty() { break }
      rising = rising.intersection(layers[last].solid)
      ended = if layers.get(last + 1) is some(above) {
        rising.without(above.lower)
      } else {
        copy rising
      }

      found.extend(ended.ranges)
    }
  }

  Positions.of(found)
}

// No piece may reach into these columns, so only a joint that covers them can get past.
pub fn Gauge.bans_on_entering(self, area: Area, strips: Positions) -> List<Ban> {
  strips.ranges.map(strip => Ban {
    from: Range { first: area.left - @joint, last: min(strip.last - @joint, strip.first) },
    to: Range { first: strip.first + 1, last: area.right },
  })
}

// Nothing can get past these columns, not even a joint.
pub fn Gauge.bans_on_passing(self, area: Area, strips: Positions) -> List<Ban> {
  strips.ranges.map(strip => Ban {
    from: Range { first: area.left - @joint, last: strip.first },
    to: Range { first: strip.first + 1, last: area.right },
  })
}

// A leg is a piece's share of a face, where the piece carries on past an upright side of that face.
pub fn Gauge.bans_on_thin_legs(self, area: Area) -> List<Ban> {
  claim every job: Job {
    if @is_for(job) { stop_thin_legs(result, area, job) }
  }

  if @min_thickness == 0 { return [] }

  // An edge that goes through several layers gives the same ban in each.
  var bans = Set<Ban>()
  for done, face in area.faces {
    invariant every job: Job {
      every earlier in area.faces[..done] {
        if @is_for(job) { stop_thin_legs_of(bans.keys(), earlier, area, job) }
      }
    }

    if @ban_at_left(area, face) is some(ban) { bans.add(ban) }
    if @ban_at_right(area, face) is some(ban) { bans.add(ban) }
  }

  bans.keys()
}

// A piece that begins before this face may not end just inside it.
fn Gauge.ban_at_left(self, area: Area, face: Face) -> Ban? {
  claim every job: Job {
    every piece: Side {
      if @is_for(job) and has_thin_leg(piece, face, area, job) and piece.left < face.bounds.left {
        result is some(ban) and ban.forbids(piece.left - @joint, piece.right)
      }
    }
  }

  Rect { left, bottom, .. } = face.bounds
  if left == area.left or not @is_upright(left, bottom) { return none }

  reach = @widest_thin_leg(face).partition_point(i => face.has_facing_ends(left, left + i + 1))
  last: Int = if @is_thin_pier(face) { area.right } else { min(left + reach, area.right - 1) }
  Ban {
    from: Range { first: area.left - @joint, last: left - 1 - @joint },
    to: Range { first: left + 1, last },
  }
}

// A piece that ends after this face may not begin just inside it.
fn Gauge.ban_at_right(self, area: Area, face: Face) -> Ban? {
  claim every job: Job {
    every piece: Side {
      if @is_for(job) and has_thin_leg(piece, face, area, job) and piece.right > face.bounds.right {
        result is some(ban) and ban.forbids(piece.left - @joint, piece.right)
      }
    }
  }

  Rect { right, bottom, .. } = face.bounds
  if right == area.right or not @is_upright(right, bottom) { return none }

  reach = @widest_thin_leg(face).partition_point(i => face.has_facing_ends(right - i - 1, right))
  first: Int = if @is_thin_pier(face) { area.left } else { max(right - reach, area.left + 1) }
  Ban {
    from: Range { first: first - @joint, last: right - 1 - @joint },
    to: Range { first: right + 1, last: area.right },
  }
}

fn Gauge.widest_thin_leg(self, face: Face) -> Int {
  min(@min_thickness - 1, face.bounds.right - face.bounds.left)
}

// Whether even the whole face would be a thin leg.
fn Gauge.is_thin_pier(self, face: Face) -> Bool {
  Rect { left, bottom, right, .. } = face.bounds
  right - left < @min_thickness
    and @is_upright(left, bottom)
    and @is_upright(right, bottom)
    and face.has_facing_ends(left, right)
}

// Whether an upright edge goes up from this point. A face can't tell, since rounding may stand a
// steep slope upright. An edge that the outline retraces bounds nothing.
fn Gauge.is_upright(self, x: Coordinate, y: Coordinate) -> Bool {
  (@openings_by_left.get(x) is some(ahead) and any_at_level(ahead, y))
    or (@openings_by_right.get(x) is some(behind) and any_at_level(behind, y))
    or (@edges_by_start.get(x) is some(edges) and count_upright(edges, x, y) % 2 == 1)
}

fn any_at_level(openings: [Rect], y: Coordinate) -> Bool {
  openings.any(opening => opening.bottom <= y < opening.top)
}

fn count_upright(edges: [Line], x: Coordinate, y: Coordinate) -> Int {
  claim result == rules.count_going_up(edges, x, y)

  edges.count(edge => edge.from.x == x == edge.to.x and (edge.from.y <= y) != (edge.to.y <= y))
}
