// Where a bond leaves a piece that can't be laid, and what counts as near to such a place.

import ./draft { Draft }
import ./job { Job }
import ./stock { Stock }
import ./survey { Survey }

// The rows are taken in tiers. A tier is at least as high as the reach, and holds a whole repeat of
// the bond, so a straight wall that has a sliver has one in every tier.
pub type Flaws {
  // How far along the rows a flaw may change the bond, which is two of the longest units.
  reach: Int,
  joint_width: Int,
  rows_in_tier: Int,
  // For each tier, its own flaws and those of the tiers above and below it, from left to right.
  by_tier: List<List<Int>>,
}

pub fn Flaws.of(rows: [List<Survey>], rows_in_repeat: Size, job: Job, stock: Stock) -> Flaws {
  reach = 2 * stock.longest()
  rows_in_tier = max(reach.ceil_div(job.pitch()), rows_in_repeat)
  by_tier = List.filled_by(rows.size.ceil_div(rows_in_tier), tier => {
    around = rows[max(tier - 1, 0) * rows_in_tier..min((tier + 2) * rows_in_tier, rows.size)]
    var found = Set<Int>()
    for spans in around {
      for span in spans {
        for flaw in span.flaws { found.add(flaw.x) }
      }
    }

    found.keys().sorted()
  })

  Flaws { reach, joint_width: job.joint, rows_in_tier, by_tier }
}

// Whether all of this joint is within reach of some flaw.
pub fn Flaws.is_near(self, row: Size, joint: Int) -> Bool { @is_nearest(row, [joint], 0) }

// Whether one of a span's joints is within reach of a flaw that none of the others is nearer to.
pub fn Flaws.is_nearest(self, row: Size, joints: [Int], index: Size) -> Bool {
  joint = joints[index]
  var first = joint + @joint_width - @reach, last = joint + @reach
  if joints.get(index - 1) is some(before) { first = max(first, (before + joint).ceil_div(2)) }
  if joints.get(index + 1) is some(after) { last = min(last, (joint + after).floor_div(2)) }

  flaws = @by_tier[row / @rows_in_tier]
  flaws.get(flaws.partition_point(x => x < first)) is some(flaw) and flaw <= last
}

// Whether each joint that the search has moved, dropped or added is near a flaw.
pub fn Flaws.account_for(self, rows: [List<Draft>]) -> Bool {
  for row, drafts in rows {
    for draft in drafts {
      for run in draft.runs {
        joints = run.ends[..run.ends.size - 1]
        if @any_strays(row, joints, run.preferred) or @any_strays(row, run.preferred, joints) {
          return false
        }
      }
    }
  }

  true
}

fn Flaws.any_strays(self, row: Size, joints: [Int], others: [Int]) -> Bool {
  joints.any(joint => not others.has(joint) and not @is_near(row, joint))
}
