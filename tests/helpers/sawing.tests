// Buys a layout's counts, and saws by its cutting list. It's written from README.md and NOTES.md.

import courses { Job, Layout, PieceId }
import ./jobs { unit_lengths }

// Returns every piece in laying order, with how far from its unit's left end it begins.
pub fn offsets(layout: Layout) -> Map<PieceId, Int> {
  var found = Map<PieceId, Int>()
  for row, spans in layout.rows.map(each => each.spans) {
    for span in 0..spans.size {
      for place in 0..spans[span].pieces.size { found[PieceId { row, span, place }] = 0 }
    }
  }

  for unit in layout.cutting_list {
    for cut in unit.cuts { found[cut.piece] = cut.offset }
  }

  found
}

pub fn check_cutting_list(job: Job, layout: Layout) {
  var bought = Map.of(layout.counts(), count => (Int(count.unit), count.total()))
  var sawn = Set<PieceId>()
  for unit in layout.cutting_list {
    expect unit_lengths(job).has(unit.length)
    expect unit.cuts.size == 1 or job.reuse != :no_reuse
    bought[unit.length] -= 1

    var uncut_from = 0
    for cut in unit.cuts {
      piece = layout.piece(cut.piece)
      expect piece.unit == unit.length
      expect uncut_from <= cut.offset and cut.offset + piece.length() <= unit.length
      uncut_from = cut.offset + piece.length() + job.kerf
      if unit_lengths(job).has(piece.length()) { expect piece.length() == unit.length }
      expect not sawn.has(cut.piece)
      sawn.add(cut.piece)
    }

    if unit.cuts is [only] {
      piece = layout.piece(only.piece)
      expect unit_lengths(job).all(other => other < piece.length() or other >= unit.length)
      is_first_of_several = only.piece.place == 0 and has_joint_on_right(layout, only.piece)
      expect only.offset == if is_first_of_several { unit.length - piece.length() } else { 0 }
    }
  }

  for id, offset in offsets(layout) {
    piece = layout.piece(id)
    if job.reuse == :matched_ends {
      expect id.place == 0 or offset == 0
      expect not has_joint_on_right(layout, id) or offset + piece.length() == piece.unit
    }

    expect sawn.has(id) == not piece.marks.is_empty()
    if not sawn.has(id) { bought[piece.length()] -= 1 }
  }

  expect bought.all((_, left_over) => left_over == 0)
  expect layout.cutting_list
    .map(unit => unit.cuts.map(cut => order_of(cut.piece)).sorted()[0])
    .is_sorted()
}

pub fn has_joint_on_right(layout: Layout, id: PieceId) -> Bool {
  id.place < layout.rows[id.row].spans[id.span].pieces.size - 1
}

fn order_of(id: PieceId) -> (Int, Int, Int) { (id.row, id.span, id.place) }
