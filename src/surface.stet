// Works out what each row has to cover.

import graph { UnionFind }
import ./cells
import ./face { Face, Side, cover, stay_inside }
import ./job { Job }
import ./measures { Coordinate, Line, Point, Rect }
import ./outline
import ./rules

// The strip of the surface that one row covers. Its areas are in order of their left ends.
pub data Band { bottom: Int, top: Int, areas: List<Area> }

pub spec fn Band.holds_its_faces(self) -> Bool {
  every area in @areas { rules.lie_between(area.faces, @bottom, @top) }
}

pub spec fn Band.covers_surface(self, job: Job) -> Bool {
  every cell: Point {
    if @bottom <= cell.y < @top and rules.is_surface(cell, cells.sides(job.outline), job.openings) {
      any area in @areas { cover(area.faces, cell) }
    }
  }
}

pub spec fn Band.stays_inside(self, edges: [Line]) -> Bool {
  every area in @areas { stay_inside(area.faces, edges) }
}

// A connected part of a band, which becomes a span once it's filled with pieces.
pub data Area { left: Coordinate, right: Coordinate, faces: List<Face> }

pub spec fn Area.is_unbroken(self) -> Bool { rules.reach_across(@faces, @left, @right) }

// Where one face sits on another. They're named by their positions in a list.
pub data Seam { lower: Size, upper: Size, side: Side }

pub fn bands(job: Job) -> List<Band> {
  proved require cells.are_uncrossed(cells.sides(job.outline))
  claim if outline.has_height(job.outline) {
    rules.are_stacked(result.map(band => band.bottom), job)
  }

  claim every band in result {
    band.top == band.bottom + job.row_height and band.holds_its_faces()
  }

  claim every band in result {
    every area in band.areas {
      area.is_unbroken() and rules.are_outside(area.faces, job.openings)
    }
  }

  claim every band in result { band.covers_surface(job) }
  claim every band in result { band.stays_inside(cells.sides(job.outline)) }

  bounds = outline.bounds(job.outline)
  edges = outline.edges(job.outline)
  pitch = job.pitch()
  var found = List<Band>(), bottom: Int = bounds.bottom - job.first_row_rip
  while bottom < bounds.top {
    invariant (found.first()?.bottom else bottom) == bounds.bottom - job.first_row_rip
    invariant every i in 1..found.size { found[i].bottom == found[i - 1].bottom + pitch }

    top = bottom + job.row_height
    faces = faces_between(edges, job.openings, max(bottom, bounds.bottom), min(top, bounds.top))
    found.push(Band { bottom, top, areas: connected_areas(faces) })
    bottom += pitch
  }

  found
}

// The strip is sliced at each corner's level, so an opening takes all of a slice's height or none.
fn faces_between(
  all_edges: [Line],
  all_openings: [Rect],
  bottom: Coordinate,
  top: Coordinate,
) -> List<Face> {
  proved require cells.are_uncrossed(all_edges)
  claim stay_inside(result, all_edges)
  claim rules.are_outside(result, all_openings)
  claim rules.lie_between(result, bottom, top)
  claim every cell: Point {
    if bottom <= cell.y < top and rules.is_surface(cell, all_edges, all_openings) {
      cover(result, cell)
    }
  }

  edges = all_edges.filter(edge => outline.passes_between(edge, bottom, top))
  prove every cell: Point {
    if bottom <= cell.y < top {
      cells.is_enclosed(edges, cell) == cells.is_enclosed(all_edges, cell)
        and cells.is_shut_out(edges, cell) == cells.is_shut_out(all_edges, cell)
    }
  }

  var openings = all_openings.filter(opening => opening.bottom < top and bottom < opening.top)
  openings.sort_by(opening => opening.left)

  levels = levels_between(edges, openings, bottom, top)
  var faces = List<Face>()
  for index in 1..levels.size {
    invariant every cell: Point {
      if bottom <= cell.y < top
          and cell.y < levels[index - 1]
          and rules.is_surface(cell, all_edges, all_openings) {
        cover(faces, cell)
      }
    }

    (low, high) = (levels[index - 1], levels[index])
    faces.append(open_slice(edges, openings, low, high))
  }

  faces
}

// Returns a slice of the outline, less the openings.
fn open_slice(edges: [Line], openings: [Rect], bottom: Coordinate, top: Coordinate) -> List<Face> {
  proved require bottom < top and outline.has_no_corner_between(edges, bottom, top)
  proved require every opening in openings {
    not (bottom < opening.bottom < top or bottom < opening.top < top)
  }

  proved require are_in_order(openings)
  proved require cells.are_uncrossed(edges)
  claim stay_inside(result, edges)
  claim rules.are_outside(result, openings) and rules.lie_between(result, bottom, top)
  claim every cell: Point {
    if bottom <= cell.y < top and rules.is_surface(cell, edges, openings) { cover(result, cell) }
  }

  gaps = openings.filter(opening => opening.bottom < top and bottom < opening.top)
  prove every gap in gaps {
    openings.has(gap) and gap.bottom <= bottom and top <= gap.top
  }

  slice = outline.slice(edges, bottom, top)
  var faces = List<Face>()
  for done, face in slice {
    invariant every cell: Point {
      if cover(slice[..done], cell) and rules.is_surface(cell, edges, openings) {
        cover(faces, cell)
      }
    }

    faces.append(parts_beside(face, gaps))
  }

  faces
}

spec fn are_in_order(openings: [Rect]) -> Bool {
  every j in 0..openings.size {
    every i in 0..j { openings[i].left <= openings[j].left }
  }
}

// Returns bottom, top and the level of each corner between them, from the lowest up.
fn levels_between(
  edges: [Line],
  openings: [Rect],
  bottom: Coordinate,
  top: Coordinate,
) -> List<Coordinate> {
  claim every j in 0..result.size {
    every i in 0..j { result[i] < result[j] }
  }

  claim every level in result { bottom <= level <= top }
  claim if bottom <= top { result.has(bottom) and result.has(top) }
  claim every edge in edges {
    (if bottom <= edge.from.y <= top { result.has(edge.from.y) })
      and if bottom <= edge.to.y <= top { result.has(edge.to.y) }
  }

  claim every opening in openings {
    (if bottom <= opening.bottom <= top { result.has(opening.bottom) })
      and if bottom <= opening.top <= top { result.has(opening.top) }
  }

  var levels: List<Coordinate> = [bottom, top]
  for edge in edges {
    levels.push(edge.from.y)
    levels.push(edge.to.y)
  }

  for opening in openings {
    levels.push(opening.bottom)
    levels.push(opening.top)
  }

  levels.retain(level => bottom <= level <= top)
  levels.sort()
  levels.dedup()
  levels
}

fn parts_beside(face: Face, openings: [Rect]) -> List<Face> {
  proved require are_in_order(openings)
  claim every part in result {
    part.bounds.bottom == face.bounds.bottom and part.bounds.top == face.bounds.top
  }

  claim rules.are_outside(result, openings)
  claim every cell: Point {
    if face.covers(cell) and not openings.any(opening => opening.left <= cell.x < opening.right) {
      cover(result, cell)
    }
  }

  claim every cell: Point {
    if cover(result, cell) { face.covers(cell) }
  }

  var parts = List<Face>(), left = face.bounds.left
  for opening in openings {
    if face.between(left, opening.left) is some(part) { parts.push(part) }
    left = max(left, opening.right)
  }

  if face.between(left, face.bounds.right) is some(part) { parts.push(part) }
  parts
}

fn connected_areas(faces: [Face]) -> List<Area> {
  claim every area in result {
    every face in area.faces { faces.has(face) }
  }

  claim every area in result { area.is_unbroken() }
  claim every face in faces {
    any area in result { area.faces.has(face) }
  }

  // Most rows are a single face, and this spares them the work below.
  if faces is [only] {
    return [Area { left: only.bounds.left, right: only.bounds.right, faces }]
  }

  groups = groups_of(faces)
  var areas = Map<Size, Area>()
  for index, face in faces {
    invariant every _, each in areas {
      every member in each.faces { faces.has(member) }
    }

    invariant every group, each in areas {
      each.faces.size > 0
        and (every member in each.faces {
          each.left <= member.bounds.left and member.bounds.right <= each.right
        })
        and (any i in 0..faces.size { groups[i] == group and faces[i].bounds.left == each.left })
        and any i in 0..faces.size { groups[i] == group and faces[i].bounds.right == each.right }
    }

    invariant every i in 0..index {
      areas.get(groups[i]) is some(own) and own.faces.has(faces[i])
    }

    Rect { left, right, .. } = face.bounds
    edit area = areas.get_or_insert(groups[index], Area { left, right, faces: [] })
    area.left = min(area.left, left)
    area.right = max(area.right, right)
    area.faces.push(face)
  }

  prove every group, area in areas {
    every x in area.left..area.right {
      any k in 0..faces.size { groups[k] == group and rules.has_column(faces[k], x) }
    }
  }

  prove every _, area in areas { area.is_unbroken() }
  areas.values().sorted_by(area => area.left)
}

// Gives each face a number, which it shares with just those that it's connected to.
fn groups_of(faces: [Face]) -> List<Size> {
  claim are_unbroken(faces, result)

  var groups = UnionFind.new()
  for seam in seams(faces) {
    // The two faces at a seam share a column, so joining their groups leaves no gap.
    invariant are_unbroken(faces, List.filled_by(faces.size, i => groups.smallest_in_set(i)))

    _ = groups.union(seam.lower, seam.upper)
  }

  groups.labels(faces.size)
}

// A group has a face at every place between any two of its faces.
spec fn are_unbroken(faces: [Face], groups: [Int]) -> Bool {
  groups.size == faces.size and every i in 0..faces.size {
    every j in 0..faces.size {
      every x in faces[i].bounds.left..faces[j].bounds.right {
        groups[i] != groups[j]
          or any k in 0..faces.size { groups[k] == groups[i] and rules.has_column(faces[k], x) }
      }
    }
  }
}

// Where the top of a face ends, and that face's position in a list.
data Top { y: Coordinate, right: Coordinate, face: Size }

// The faces have to be listed from the lowest up, and then from left to right, as an area's are.
pub fn seams(faces: [Face]) -> List<Seam> {
  claim every seam in result {
    seam.lower < seam.upper < faces.size
      and rules.has_column(faces[seam.lower], seam.side.left)
      and rules.has_column(faces[seam.upper], seam.side.left)
  }

  var found = List<Seam>(), tops = List<Top>()
  for upper, above in faces {
    invariant every top in tops { top.face < upper }

    // The tops are in order, so those that this face sits on come together.
    if above.bottom_side() is some(base) {
      first = tops.partition_point(top => (top.y, top.right) <= (above.bounds.bottom, base.left))
      for top in tops[first..] {
        side = faces[top.face].seam_with(above) else break
        found.push(Seam { lower: top.face, upper, side })
      }
    }

    if above.top_side() is some(side) {
      tops.push(Top { y: above.bounds.top, right: side.right, face: upper })
    }
  }

  found
}
