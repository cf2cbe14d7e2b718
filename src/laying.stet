// Takes a job through each stage, from its outline to its pieces.

import random { Rng }
import ./bond
import ./check
import ./draft { Draft }
import ./job { Invalid, Job }
import ./layout { Defeat, Layout, Row }
import ./mix
import ./outline
import ./pieces
import ./search
import ./stock { Stock }
import ./surface { Band }

pub fn lay(job: Job, edit rng: Rng) -> Layout fails Invalid | Defeat {
  job.validate()
  stock = Stock { lengths: job.pattern.lengths(), joint: job.joint, min_cut: job.min_cut }
  bands = surface.bands(job)
  drafts = find_joints(job, bands, stock, edit rng)

  var rows = List<Row>()
  for row, band in bands {
    spans = List.filled_by(band.areas.size, index => {
      pieces.fill(band, band.areas[index], drafts[row][index].joints(), stock)
    })

    rows.push(Row { bottom: band.bottom, top: band.top, spans })
  }

  if not check.lengths_are_fair(rows, job.min_cut) { panic("the search broke min_cut") }
  if not check.joints_are_staggered(rows, job.min_stagger) { panic("the search broke min_stagger") }
  Layout { rows }
}

fn find_joints(job: Job, bands: [Band], stock: Stock, edit rng: Rng) -> List<List<Draft>> {
  match job.pattern {
    :mix(_) => search.choose_joints(mix.drafts(bands, stock), job, mix.steps(stock), edit rng)
    :bond(rows) => {
      origin = outline.bounds(job.outline).left
      strict = bond.drafts(bands, rows, origin, stock, job.min_stagger, freed: 0)
      search.choose_joints(strict, job, bond.steps(stock), edit rng) catch Defeat(_) {
        // A sliver's neighbours may have to move too, as they often do along a gable.
        loose = bond.drafts(bands, rows, origin, stock, job.min_stagger, freed: bond.most_freed)
        search.choose_joints(loose, job, bond.steps(stock), edit rng)
      }
    }
  }
}
