// The joints of a span, while they're being decided.

import ./bans { Bans }
import ./gauge { stop_thin_legs }
import ./job { Job }
import ./measures { Coordinate }
import ./rules
import ./stock { Stock }
import ./stretch { Stretch }
import ./surface { Band }

// The pattern has settled the fixed joints, and has left the runs to the search. from and to are
// imaginary joints, just outside each end of the span.
pub data Draft {
  from: Int,
  to: Int,
  fixed: List<Coordinate> = [],
  runs: List<Run> = [],
  bans: Bans = Bans.of([]),
}

pub data Run {
  stretch: Stretch,
  // How many of the draft's fixed joints lie to its left.
  fixed_before: Size = 0,
  // Where a bond would have put its joints.
  preferred: List<Int> = [],
  // The right ends of the pieces that were last chosen.
  ends: List<Int> = [],
}

// Whether two spans share some columns, counting their imaginary joints.
pub fn Draft.overlaps(self, other: Draft) -> Bool { @from < other.to and other.from < @to }

// Forgets the joints that the search has chosen.
pub fn Draft.take_up(edit self) {
  claim @has_plan_of(old self)

  for edit run in @runs { run.ends.clear() }
}

// Returns the joints from left to right.
pub fn Draft.joints(self) -> List<Coordinate> {
  proved require @is_in_order()
  claim every x: Coordinate { result.has(x) == @has_joint(x) }
  claim every stock: Stock {
    if @is_laid(stock) {
      stock.fills(@from, result, @to) and stock.suits_all(@from, result, @to, @to)
    }
  }

  claim every stock: Stock {
    if @is_laid(stock) { @bans.allow_joints(@from, result, @to) }
  }

  var joints = List<Coordinate>(), next = 0
  for gap in 0..@fixed.size + 1 {
    invariant every i, run in @runs { (i < next) == (run.fixed_before < gap) }
    invariant every x: Coordinate {
      joints.has(x)
        == (@fixed[..max(gap - 1, 0)].has(x) or any run in @runs[..next] { run.has_joint(x) })
    }

    invariant every stock: Stock {
      if gap > 0 and @is_laid(stock) {
        stock.fills(@from, joints, @stop(gap))
          and stock.suits_all(@from, joints, @stop(gap), @to)
          and @bans.allow_joints(@from, joints, @stop(gap))
      }
    }

    if gap > 0 { joints.push(@fixed[gap - 1]) }
    if @runs.get(next) is some(run) and run.fixed_before == gap {
      for i in 0..run.ends.size - 1 {
        invariant every stock: Stock {
          if @is_laid(stock) {
            stock.fills(@from, joints, run.ends[i])
              and stock.suits_all(@from, joints, run.ends[i], @to)
              and @bans.allow_joints(@from, joints, run.ends[i])
          }
        }

        joints.push(run.ends[i])
      }

      next += 1
    }
  }

  joints
}

pub fn joints_of(drafts: [Draft]) -> List<Coordinate> {
  proved require every draft in drafts { draft.is_in_order() }
  claim every x: Coordinate { result.has(x) == row_has_joint(drafts, x) }

  drafts.flat_map(draft => draft.joints())
}

pub fn joints_below(rows: [List<Draft>], row: Size) -> List<Coordinate> {
  proved require row < rows.size
  proved require row == 0 or every draft in rows[row - 1] { draft.is_in_order() }
  claim every x: Coordinate {
    result.has(x) == (row > 0 and row_has_joint(rows[row - 1], x))
  }

  if row == 0 { [] } else { joints_of(rows[row - 1]) }
}

pub spec fn Draft.is_in_order(self) -> Bool {
  every j, run in @runs {
    run.fixed_before <= @fixed.size and every i in 0..j { @runs[i].fixed_before < run.fixed_before }
  }
}

// The stops are from, the fixed joints, and to.
pub spec fn Draft.stop(self, index: Int) -> Int {
  if index <= 0 { @from } else if index <= @fixed.size { @fixed[index - 1] } else { @to }
}

// Between each two stops there's either a run, or room for one piece.
pub spec fn Draft.is_planned(self, stock: Stock) -> Bool { @is_planned_so_far(stock, @to) }

// The same, while the draft may stop short of its span's end.
pub spec fn Draft.is_planned_so_far(self, stock: Stock, span_end: Int) -> Bool {
  @is_in_order()
    and (every run in @runs {
      run.stretch.from == @stop(run.fixed_before)
        and run.stretch.to == @stop(run.fixed_before + 1)
        and (not run.stretch.starts_span or run.fixed_before == 0)
        and (not run.stretch.ends_span or run.stretch.to == span_end)
    })
    and every gap in 0..=@fixed.size {
      (stock.supplies(@stop(gap + 1) - @stop(gap) - stock.joint)
          and stock.suits(@from, @stop(gap), @stop(gap + 1), span_end)
          and not @bans.rule_out(@stop(gap), @stop(gap + 1)))
        or any run in @runs { run.fixed_before == gap }
    }
}

pub spec fn Draft.is_laid(self, stock: Stock) -> Bool {
  @is_planned(stock) and every run in @runs {
    run.stretch.is_divided_by(run.ends, stock) and @bans.allow_ends(run.stretch.from, run.ends)
  }
}

pub spec fn Draft.has_joint(self, x: Int) -> Bool {
  (any joint in @fixed { joint == x }) or any run in @runs { run.has_joint(x) }
}

pub spec fn Run.has_joint(self, x: Int) -> Bool {
  any i in 0..@ends.size - 1 { @ends[i] == x }
}

pub spec fn is_row_ready(row: [Draft], stock: Stock) -> Bool {
  every draft in row { draft.is_planned(stock) }
}

// There's a draft for each area, and it's ready for the search.
pub spec fn are_planned(rows: [List<Draft>], bands: [Band], stock: Stock) -> Bool {
  rows.size == bands.size and every i, row in rows { is_row_planned(row, bands[i], stock) }
}

pub spec fn is_row_planned(row: [Draft], band: Band, stock: Stock) -> Bool {
  row.size == band.areas.size and every i, draft in row {
    draft.from == band.areas[i].left - stock.joint
      and draft.to == band.areas[i].right
      and draft.is_planned(stock)
  }
}

// Each draft's bans keep it from leaving a thin leg in its area.
pub spec fn are_gauged(rows: [List<Draft>], bands: [Band], job: Job) -> Bool {
  rows.size == bands.size and every i, row in rows { is_row_gauged(row, bands[i], job) }
}

pub spec fn is_row_gauged(row: [Draft], band: Band, job: Job) -> Bool {
  row.size == band.areas.size
    and every i, draft in row { stop_thin_legs(draft.bans.list, band.areas[i], job) }
}

// The bands' joints have all been chosen, within the job's limits.
pub spec fn are_settled(rows: [List<Draft>], bands: [Band], job: Job, stock: Stock) -> Bool {
  are_planned(rows, bands, stock)
    and are_gauged(rows, bands, job)
    and (every row in rows { is_row_laid(row, stock) })
    and every i in 1..rows.size { are_staggered(rows[i - 1], rows[i], job.min_stagger) }
}

pub spec fn is_row_laid(row: [Draft], stock: Stock) -> Bool {
  every draft in row { draft.is_laid(stock) }
}

pub spec fn row_has_joint(row: [Draft], x: Int) -> Bool {
  any draft in row { draft.has_joint(x) }
}

pub spec fn row_has_fixed(row: [Draft], x: Coordinate) -> Bool {
  any draft in row { draft.fixed.has(x) }
}

pub spec fn row_is_open_at(row: [Draft], x: Int) -> Bool {
  any draft in row {
    any run in draft.runs { run.stretch.is_open_at(x) }
  }
}

// The fixed joints above are clear of the row below, however its runs are laid.
pub spec fn leaves_room(below: [Draft], above: [Draft], distance: Int) -> Bool {
  every a: Coordinate {
    every b: Coordinate {
      if (row_has_fixed(below, a) or row_is_open_at(below, a)) and row_has_fixed(above, b) {
        rules.are_apart(a, b, distance)
      }
    }
  }
}

pub spec fn are_staggered(below: [Draft], above: [Draft], distance: Int) -> Bool {
  every a: Coordinate {
    every b: Coordinate {
      if row_has_joint(below, a) and row_has_joint(above, b) { rules.are_apart(a, b, distance) }
    }
  }
}

// Two rows differ at most in the ends that were chosen for their runs.
pub spec fn have_same_plan(a: [Draft], b: [Draft]) -> Bool {
  a.size == b.size and every i in 0..a.size { a[i].has_plan_of(b[i]) }
}

pub spec fn Draft.has_plan_of(self, other: Draft) -> Bool {
  @from == other.from
    and @to == other.to
    and @fixed == other.fixed
    and identical(@bans, other.bans)
    and @runs.size == other.runs.size
    and every i in 0..@runs.size {
      @runs[i].fixed_before == other.runs[i].fixed_before
        and identical(@runs[i].stretch, other.runs[i].stretch)
    }
}
