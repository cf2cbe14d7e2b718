// Takes a job through each stage, from its outline to its pieces.

import random { Rng }
import ./bond
import ./check
import ./job { Invalid, Job }
import ./layout { Defeat, Layout, Row }
import ./mix
import ./outline
import ./pieces
import ./search
import ./stock { Stock }
import ./surface

pub fn lay(job: Job, edit rng: Rng) -> Layout fails Invalid | Defeat {
  job.validate()
  stock = Stock { lengths: job.pattern.lengths(), joint: job.joint, min_cut: job.min_cut }
  bands = surface.bands(job)

  var (drafts, steps) = match job.pattern {
    :bond(bond_rows) => {
      origin = outline.bounds(job.outline).left
      (bond.drafts(bands, bond_rows, origin, stock, job.min_stagger), bond.steps(stock))
    }
    :mix(_) => (mix.drafts(bands, stock), mix.steps(stock))
  }

  search.choose_joints(edit drafts, job, steps, edit rng)

  var rows = List<Row>()
  for row, band in bands {
    spans = List.filled_by(band.areas.size, index => {
      pieces.fill(band, band.areas[index], drafts[row][index].joints(), stock)
    })

    rows.push(Row { bottom: band.bottom, top: band.top, spans })
  }

  if not check.lengths_are_fair(rows, job.min_cut) { panic("the search broke min_cut") }
  if not check.joints_are_staggered(rows, job.min_stagger) { panic("the search broke min_stagger") }
  Layout { rows }
}
