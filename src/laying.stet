// Takes a job through each stage, from its outline to its pieces.

import random { Rng }
import ./bond
import ./check
import ./draft { Draft, are_planned, is_row_laid, is_row_planned }
import ./job { Invalid, Job }
import ./layout { Defeat, Layout, Row }
import ./mix
import ./outline
import ./pieces
import ./search
import ./stock { Stock }
import ./surface { Band }

pub fn lay(job: Job, edit rng: Rng) -> Layout fails Invalid | Defeat {
  job.validate()
  stock = Stock { lengths: job.pattern.lengths(), joint: job.joint, min_cut: job.min_cut }
  bands = surface.bands(job)
  drafts = find_joints(job, bands, stock, edit rng)

  var rows = List<Row>()
  for row, band in bands {
    spans = List.filled_by(band.areas.size, index => {
      pieces.fill(band, band.areas[index], drafts[row][index].joints(), stock)
    })

    rows.push(Row { bottom: band.bottom, top: band.top, spans })
  }

  if not check.joints_are_staggered(rows, job.min_stagger) { panic("the search broke min_stagger") }
  Layout { rows }
}

fn find_joints(job: Job, bands: [Band], stock: Stock, edit rng: Rng) -> List<List<Draft>> {
  claim if succeeds {
    are_planned(result, bands, stock) and every row in result { is_row_laid(row, stock) }
  }

  match job.pattern {
    :mix(_) => search.choose_joints(mix.drafts(bands, stock), job, stock, edit rng)
    :bond(rows) => {
      origin = outline.bounds(job.outline).left
      strict = bond.drafts(bands, rows, origin, stock, job.min_stagger, freed: 0)
      search.choose_joints(strict, job, stock, edit rng) catch Defeat(_) {
        // A sliver's neighbours may have to move too, as they often do along a gable.
        loose = bond.drafts(bands, rows, origin, stock, job.min_stagger, freed: bond.most_freed)
        search.choose_joints(loose, job, stock, edit rng)
      }
    }
  }
}
