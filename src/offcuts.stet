// Starts as many of a mix's rows with their offcuts as it can, after the usual search has given up.

import random { Rng }
import ./draft {
  Draft, are_staggered, have_same_plan, is_row_laid, joints_below, joints_of, leaves_room,
}
import ./fitter { Fitter }
import ./job { Job }
import ./positions { Positions }
import ./starts
import ./stock { Stock }

// How to lay a row again, when the one above it is stuck.
type Remedy =
  // Draw its pieces again, but still try to start it with its offcut.
  | redraw
  // Draw its first piece at random too.
  | drop_offcut
  // Lay it clear of the usual row above, which can then be laid as well.
  | rejoin

// How many backups each of the first two remedies gets at one dead end. Redrawing gets few, since
// it changes nothing if the offcut settles every joint, as it does with planks of one length. A
// random first piece has far more places to try. Any numbers would lay the job, but seeds depend on
// these.
const redraw_tries = 8
const drop_offcut_tries = 32

// Rejoining comes last, since it may have to change lower rows too.
fn remedy_after(backups: Int) -> Remedy {
  if backups <= redraw_tries { return :redraw }
  if backups <= redraw_tries + drop_offcut_tries { :drop_offcut } else { :rejoin }
}

// Lays a mix with offcuts, given its usual layout without them. This can't be defeated, since it
// can always back up to a row that rejoins that layout, and then never has to back up as far again.
pub fn work_in_offcuts(
  usual: [List<Draft>],
  job: Job,
  stock: Stock,
  edit rng: Rng,
) -> List<List<Draft>> {
  proved require every drafts in usual { is_row_laid(drafts, stock) }
  proved require every i in 1..usual.size { leaves_room(usual[i - 1], usual[i], job.min_stagger) }
  claim result.size == usual.size
    and every i in 0..result.size { have_same_plan(result[i], usual[i]) }
  claim every drafts in result { is_row_laid(drafts, stock) }
  claim every i in 1..result.size { are_staggered(result[i - 1], result[i], job.min_stagger) }

  fitter = Fitter(job.pattern, stock)
  var rows = copy usual, row = 0, furthest = 0, backups = 0
  var remedy: Remedy? = none
  while row < rows.size {
    invariant 0 <= row <= rows.size and rows.size == usual.size
    invariant every i in 0..rows.size { have_same_plan(rows[i], usual[i]) }
    invariant every i in 0..row { is_row_laid(rows[i], stock) }

    // Only the rows below are known to be staggered. Those above still have earlier joints.
    invariant every i in 1..row { are_staggered(rows[i - 1], rows[i], job.min_stagger) }

    var joints = joints_below(rows, row)
    var first_ends = starts.first_ends(rows, row, job, stock)
    if remedy == :redraw or remedy == :drop_offcut {
      for edit draft in rows[row] { draft.take_up() }
    }

    if remedy == :drop_offcut { first_ends.clear() }
    if remedy == :rejoin { joints.append(joints_of(usual[row + 1])) }

    blocked = Positions.closer_than(job.min_stagger, joints)
    if fitter.lay_row(edit rows[row], blocked, first_ends, :nowhere, edit rng) is none {
      prove is_row_laid(rows[row], stock)
      prove row == 0 or are_staggered(rows[row - 1], rows[row], job.min_stagger)
      row += 1
      remedy = none
      if row > furthest { backups = 0 }
      furthest = max(furthest, row)
    } else {
      if row == 0 { panic("row 0 can always be laid as usual") }
      row -= 1
      backups += 1
      remedy = remedy_after(backups)
    }
  }

  rows
}
