// Shares units out among the pieces that have to be sawn.

import ./layout { Cut, PieceId, SawnUnit }
import ./measures { Distance, Length }
import ./rooms { Rooms }

// The end of a unit that belongs at a piece's only joint.
pub type End = left | right | neither

// A piece that has to be sawn, and the shortest unit that's long enough for it.
pub data Need { piece: PieceId, length: Length, unit: Length, end: End }

// Takes the pieces longest first, each from the first opened unit that has room for it and any end
// that it needs.
pub fn pack(take needs: List<Need>, kerf: Distance, has_matched_ends: Bool) -> List<SawnUnit> {
  needs.sort_by_int(need => -need.length)

  // For each end, the room in the units that still have it.
  var rooms = End.all.map(_ => Rooms(needs.size))
  var opened = List<Opened>()
  for need in needs {
    needed: End = if has_matched_ends { need.end } else { :neither }

    // A piece of full length isn't taken from the offcut of a longer unit.
    found = if need.length < need.unit { rooms[Int(needed)].first_with(need.length) } else { none }
    if found is some(index) {
      opened[index].add(need, kerf)
    } else {
      opened.push(Opened(need, kerf))
    }

    index = found else opened.size - 1
    for end in End.all {
      rooms[Int(end)].set(index, if opened[index].has_free(end) { opened[index].room } else { 0 })
    }
  }

  opened.sort_by(unit => unit.first_needed)
  opened.map(unit => unit.sawn(kerf))
}

// A unit's pieces from left to right. They only get their offsets once they're all known.
type Opened {
  length: Length,
  needs: List<Need>,
  // The longest piece that could be added. It's negative if the last kerf runs off the end.
  room: Int,
  first_needed: PieceId,
}

fn Opened.new(need: Need, kerf: Distance) -> Opened {
  room = need.unit - need.length - kerf
  Opened { length: need.unit, needs: [need], room, first_needed: need.piece }
}

fn Opened.has_free(self, end: End) -> Bool {
  match end {
    :left => @needs[0].end != :left
    :right => @needs[@needs.size - 1].end != :right
    :neither => true
  }
}

fn Opened.add(edit self, need: Need, kerf: Distance) {
  at = if need.end == :left and @has_free(:left) {
    0
  } else if @has_free(:right) {
    @needs.size
  } else {
    @needs.size - 1
  }

  @needs.insert(at, need)
  @room -= need.length + kerf
  if need.piece < @first_needed { @first_needed = need.piece }
}

fn Opened.sawn(self, kerf: Distance) -> SawnUnit {
  var cuts = List<Cut>(), offset = 0
  for index, need in @needs {
    if index == @needs.size - 1 and need.end == :right { offset = @length - need.length }
    cuts.push(Cut { piece: need.piece, offset })
    offset += need.length + kerf
  }

  SawnUnit { length: @length, cuts }
}
