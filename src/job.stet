// What a caller asks for.

import ./cells
import ./measures { Distance, Length, Point, Rect }
import ./outline

// A unit of a mix. Among the units that fit, its chance of being chosen follows its weight, and one
// of weight 0 is never used.
pub data Unit { length: Length, weight: u32 = 1 }

// A row of a bond, whose units repeat in both directions. One repeat begins offset to the right of
// the outline's leftmost point.
pub data BondRow { lengths: List<Length>, offset: Int = 0 }

// A bond's rows repeat from the lowest up.
pub type Pattern = bond(List<BondRow>) | mix(List<Unit>)

// Whether several pieces may be sawn from one unit.
pub type Reuse =
  // Each cut piece has a unit of its own.
  | no_reuse
  // For brick and stone, where a sawn end may meet a joint.
  | any_end
  // For tongue and groove, where only a unit's own end may meet a joint.
  | matched_ends

pub data Job {
  // The corners of a polygon, in either direction. For a hole, go to it, round it the other way,
  // and back along the same edge. Holes may touch, but not overlap.
  outline: List<Point>,
  // These may overlap each other, or reach past the outline.
  openings: List<Rect> = [],
  // The height of a unit. For shingles, it's the part that shows.
  row_height: Length,
  pattern: Pattern,
  // The least distance along the rows between joints in adjoining rows, from centre to centre.
  min_stagger: Distance,
  // The least length to which a unit may be cut.
  min_cut: Length,
  // The least height of a strip, as under a sill, and the least width of a leg, as beside a notch.
  // Nothing is measured from a sloping edge.
  min_thickness: Distance = 0,
  // The gap between two pieces of a row.
  joint: Distance = 0,
  // The gap between two rows, if it isn't the same as joint.
  bed_joint: Distance? = none,
  // How far below the outline's lowest point the first row begins. It's ripped by this much.
  first_row_rip: Distance = 0,
  // How often the search may back up without getting any further, before it gives up.
  max_backups: Size = 1000,
  reuse: Reuse = :no_reuse,
  // The width that the saw takes out between two pieces of one unit.
  kerf: Distance = 0,
  // Whether a mix starts each row with the offcut of the row below, where the limits allow it.
  start_with_offcuts: Bool = false,
}

// The distance from the bottom of one row to the bottom of the next.
internal fn Job.pitch(self) -> Int { @row_height + (@bed_joint else @joint) }

// A job that makes no sense. Each number is a position in one of the job's lists.
pub type Invalid =
  | flat_outline
  | crossed_outline
  | empty_opening(Size)
  | empty_bond_row(Size)
  | no_units
  | rip_too_deep

Invalid is Shown {
  fn text(self) -> Text {
    match self {
      :flat_outline => "the outline encloses no area"
      :crossed_outline => "the outline crosses itself, or goes round more than once"
      :empty_opening(index) => "opening {index} needs left < right and bottom < top"
      :empty_bond_row(index) => "row {index} of the bond has no units"
      :no_units => "the pattern has no units to lay"
      :rip_too_deep => "first_row_rip has to be less than row_height"
    }
  }
}

internal fn Job.validate(self) fails Invalid {
  claim if succeeds {
    outline.has_height(@outline) and cells.are_uncrossed(cells.sides(@outline))
  }

  claim if succeeds { @first_row_rip < @row_height }

  // Corners that were listed out of order would otherwise leave part of the surface bare.
  if outline.crosses_itself(@outline) { fail :crossed_outline }

  // So would a second lap, which needn't pass through any edge of the first. Where two holes
  // overlap, there's a lap the other way, and that place would be laid.
  laps = outline.count_laps(@outline)
  if laps > 1 { fail :crossed_outline }
  if laps == 0 { fail :flat_outline }

  // A width given in place of right would otherwise get a window bricked up.
  for index, opening in @openings {
    if opening.left >= opening.right or opening.bottom >= opening.top { fail :empty_opening(index) }
  }

  if @pattern is :bond(rows) and rows.find_where(row => row.lengths.is_empty()) is some(index) {
    fail :empty_bond_row(index)
  }

  if @pattern.lengths().is_empty() { fail :no_units }
  if @first_row_rip >= @row_height { fail :rip_too_deep }
}

pub spec fn Pattern.offers(self, length: Int) -> Bool {
  match self {
    :bond(rows) => any row in rows {
      any unit in row.lengths { unit == length }
    }
    :mix(units) => any unit in units { unit.length == length and unit.weight > 0 }
  }
}

// Returns the lengths of the units that the pattern uses, shortest first, and each once.
internal fn Pattern.lengths(self) -> List<Length> {
  claim every length in result { @offers(length) }

  var lengths = match self {
    :bond(rows) => rows.flat_map(row => row.lengths)
    :mix(units) => units.filter(unit => unit.weight > 0).map(unit => unit.length)
  }

  lengths.sort()
  lengths.dedup()
  lengths
}
