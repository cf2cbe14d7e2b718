// Shares units out among the pieces that have to be sawn.

import ./ends { End, end_for }
import ./job { Job }
import ./layout { Cut, PieceId, Row, SawnUnit }
import ./measures { Distance, Length }
import ./space_tree { SpaceTree }
import ./sawing {
  has_joint_on_left, has_joint_on_right, has_own_ends_at_joints, has_room, length_of, times_listed,
  unit_of,
}

// A piece that has to be sawn, and the shortest unit that's long enough for it.
data Need { piece: PieceId, length: Length, unit: Length, end: End }

fn Need.new(rows: [Row], id: PieceId) -> Need {
  claim result.piece == id and result.describes(rows)

  span = rows[id.row].spans[id.span]
  piece = span.pieces[id.place]
  end = end_for(id.place, span.pieces.size)
  Need { piece: id, length: piece.length(), unit: piece.unit, end }
}

spec fn Need.describes(self, rows: [Row]) -> Bool {
  (on_left, on_right) = (has_joint_on_left(@piece), has_joint_on_right(rows, @piece))
  @length == length_of(rows, @piece)
    and @unit == unit_of(rows, @piece)
    and (@end == :left) == (on_left and not on_right)
    and (@end == :right) == (on_right and not on_left)
}

// Every piece has a unit of the pattern that's long enough.
pub spec fn have_units(rows: [Row], job: Job) -> Bool {
  every id: PieceId {
    if sawing.has_piece(rows, id) {
      length_of(rows, id) <= unit_of(rows, id) and job.pattern.offers(unit_of(rows, id))
    }
  }
}

// With matched ends, a piece that needs both of them is of full length.
pub spec fn can_have_their_ends(rows: [Row], job: Job) -> Bool {
  every id: PieceId {
    if job.reuse == :matched_ends and has_joint_on_left(id) and has_joint_on_right(rows, id) {
      length_of(rows, id) == unit_of(rows, id)
    }
  }
}

// A piece of full length keeps its unit, and a shortened one may have any that's longer than it.
pub spec fn may_come_from(rows: [Row], id: PieceId, unit: Int) -> Bool {
  if length_of(rows, id) < unit_of(rows, id) {
    length_of(rows, id) < unit
  } else {
    unit == unit_of(rows, id)
  }
}

pub spec fn is_packed(unit: SawnUnit, rows: [Row], job: Job) -> Bool {
  has_room(unit, rows, job.kerf)
    and job.pattern.offers(unit.length)
    and (job.reuse != :matched_ends or has_own_ends_at_joints(unit, rows))
    and every cut in unit.cuts { may_come_from(rows, cut.piece, unit.length) }
}

// Takes the pieces longest first, each from the first opened unit that has room for it and any end
// that it needs.
pub fn pack(pieces: [PieceId], rows: [Row], job: Job) -> List<SawnUnit> {
  proved require have_units(rows, job) and can_have_their_ends(rows, job)
  claim every id: PieceId {
    times_listed(result, id) == pieces.count(piece => piece == id)
  }

  claim every unit in result { is_packed(unit, rows, job) }

  var needs = pieces.map(id => Need(rows, id))
  needs.sort_by_int(need => -need.length)

  // For each end, the space in the units that still have it.
  var spaces = End.all.map(_ => SpaceTree(needs.size))
  var opened = List<Opened>()
  for done, need in needs {
    invariant every unit in opened { unit.is_sound(rows, job) }
    invariant spaces.size == 3 and every end: End { are_spaces_of(spaces[Int(end)], opened, end) }
    invariant every id: PieceId {
      times_packed(opened, id) == needs[..done].count(each => each.piece == id)
    }

    needed: End = if job.reuse == :matched_ends { need.end } else { :neither }

    // A piece of full length isn't taken from the offcut of a longer unit.
    found = if need.length < need.unit { spaces[Int(needed)].first_with(need.length) } else { none }
    if found is some(index) {
      opened[index].add(need, job.kerf)
    } else {
      opened.push(Opened(need, job.kerf))
    }

    index = found else opened.size - 1
    spaces[Int(End.left)].set(index, opened[index].space_at(:left))
    spaces[Int(End.right)].set(index, opened[index].space_at(:right))
    spaces[Int(End.neither)].set(index, opened[index].space_at(:neither))
  }

  opened.sort_by(unit => unit.first_needed)
  var list = List<SawnUnit>()
  for done, unit in opened {
    invariant every id: PieceId { times_listed(list, id) == times_packed(opened[..done], id) }

    list.push(unit.sawn(job.kerf))
  }

  list
}

spec fn times_packed(opened: [Opened], id: PieceId) -> Int {
  opened.sum(unit => unit.needs.count(each => each.piece == id))
}

spec fn are_spaces_of(spaces: SpaceTree, opened: [Opened], end: End) -> Bool {
  every i: Size {
    spaces.of(i) == if i < opened.size { opened[i].space_at(end) } else { 0 }
  }
}

// A unit's pieces from left to right. They only get their offsets once they're all known.
type Opened {
  length: Length,
  needs: List<Need>,
  // The longest piece that could be added. It's negative if the last kerf runs off the end.
  space: Int,
  first_needed: PieceId,
}

spec fn taken_by(needs: [Need], kerf: Int) -> Int { needs.sum(need => need.length + kerf) }

spec fn are_at_their_ends(needs: [Need]) -> Bool {
  every i, need in needs {
    (need.end != :left or i == 0) and (need.end != :right or i == needs.size - 1)
  }
}

spec fn Opened.is_sound(self, rows: [Row], job: Job) -> Bool {
  @needs.size > 0
    and -job.kerf <= @space < @length
    and @space == @length - taken_by(@needs, job.kerf)
    and job.pattern.offers(@length)
    and (job.reuse != :matched_ends or are_at_their_ends(@needs))
    and every need in @needs {
      need.describes(rows) and may_come_from(rows, need.piece, @length)
    }
}

fn Opened.new(need: Need, kerf: Distance) -> Opened {
  space = need.unit - need.length - kerf
  Opened { length: need.unit, needs: [need], space, first_needed: need.piece }
}

fn Opened.has_free(self, end: End) -> Bool {
  match end {
    :left => @needs.first()?.end != :left
    :right => @needs.last()?.end != :right
    :neither => true
  }
}

fn Opened.space_at(self, end: End) -> Int {
  if @has_free(end) { @space } else { 0 }
}

fn Opened.add(edit self, need: Need, kerf: Distance) {
  proved require need.length <= @space and need.length < need.unit
  claim every id: PieceId {
    @needs.count(each => each.piece == id)
      == (old @needs).count(each => each.piece == id) + if need.piece == id { 1 } else { 0 }
  }

  claim every rows: List<Row> {
    every job: Job {
      if (old self).is_sound(rows, job)
          and need.describes(rows)
          and kerf == job.kerf
          and (job.reuse != :matched_ends or (old self).has_free(need.end)) {
        @is_sound(rows, job)
      }
    }
  }

  at = if need.end == :left and @has_free(:left) {
    0
  } else if @has_free(:right) {
    @needs.size
  } else {
    @needs.size - 1
  }

  @needs.insert(at, need)
  @space -= need.length + kerf
  if need.piece < @first_needed { @first_needed = need.piece }
}

fn Opened.sawn(self, kerf: Distance) -> SawnUnit {
  claim every id: PieceId {
    result.cuts.count(cut => cut.piece == id) == @needs.count(each => each.piece == id)
  }

  claim every rows: List<Row> {
    every job: Job {
      if @is_sound(rows, job) and can_have_their_ends(rows, job) and kerf == job.kerf {
        is_packed(result, rows, job)
      }
    }
  }

  var cuts = List<Cut>(), taken = 0
  for index, need in @needs {
    invariant cuts.size == index and taken == taken_by(@needs[..index], kerf)

    invariant every i, cut in cuts {
      cut.piece == @needs[i].piece
        and cut.offset
          == if i == @needs.size - 1 and @needs[i].end == :right {
            @length - @needs[i].length
          } else {
            taken_by(@needs[..i], kerf)
          }
    }

    has_right_end = index == @needs.size - 1 and need.end == :right
    offset = if has_right_end { @length - need.length } else { taken }
    cuts.push(Cut { piece: need.piece, offset })
    taken += need.length + kerf
  }

  SawnUnit { length: @length, cuts }
}
