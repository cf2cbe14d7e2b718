// Starts a row of a mix with what's left of the unit that ended the row below, as a fitter does.

import ./draft { Draft }
import ./job { Job }
import ./measures { Distance }
import ./stock { Stock }

// Returns where the job would like this row's first piece to end, best first. The job's limits may
// rule out any of them. The row below has to be laid.
pub fn first_ends(rows: [List<Draft>], row: Size, job: Job, stock: Stock) -> List<Int> {
  if not job.start_with_offcuts or job.pattern is :bond(_) { return [] }

  span = rows[row].first() else return []
  left = span.from + stock.joint
  longest = stock.longest()
  if row > 0
      and rows[row - 1].last() is some(below)
      and offcut_of(last_length(below, stock.joint), stock, job.kerf) is some(offcut) {
    return [span.to, left + offcut, left + longest]
  }

  [span.to, left + longest]
}

// A mix has one run in each span.
fn last_length(span: Draft, joint: Distance) -> Int {
  ends = span.runs[0].ends
  last_joint = if ends.size > 1 { ends[ends.size - 2] } else { span.from }
  span.to - last_joint - joint
}

fn offcut_of(length: Int, stock: Stock, kerf: Distance) -> Int? {
  // A fitter really has it: with the piece and the kerf, it makes up the shortest unit that serves.
  claim if result is some(offcut) {
    offcut > 0
      and (any unit in stock.lengths { unit == length + kerf + offcut })
      and every unit in stock.lengths { not length <= unit < length + kerf + offcut }
  }

  claim (result is none) == any unit in stock.lengths { length <= unit <= length + kerf }

  unit = stock.unit_for(length) else panic("no piece is longer than the longest unit")
  rest = unit - length - kerf
  if rest > 0 { rest } else { none }
}
