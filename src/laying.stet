// Takes a job through each stage, from its outline to its pieces.

import random { Rng }
import ./bond_tries
import ./cells
import ./cutting
import ./draft { Draft, are_settled, is_row_gauged, is_row_laid, is_row_planned, row_has_joint }
import ./gauge { Gauge }
import ./job { Invalid, Job }
import ./layout { Defeat, Layout, RippedLayout, Row }
import ./mix_tries
import ./outline
import ./pieces
import ./rules
import ./stock { Stock }
import ./surface { Band }
import ./measures { Line, Rect }

pub fn lay(job: Job, edit rng: Rng) -> Layout fails Invalid | Defeat {
  job.validate()
  lay_valid(job, edit rng)
}

const most_rips = 256

pub fn lay_finding_rip(job: Job, edit rng: Rng) -> RippedLayout fails Invalid | Defeat {
  claim if succeeds {
    result.first_row_rip < job.row_height
      and rules.are_kept(result.layout, Job { ..job, first_row_rip: result.first_row_rip })
  }

  // A large outline is slow to check, so that's only done once.
  job.validate()

  // Every rip gets the same random numbers, so that lay can repeat the layout.
  unused = copy rng
  layout = lay_valid(job, edit rng) catch Defeat(defeat) {
    count = min(job.row_height, most_rips)
    var ripped = copy job
    for i in 0..count {
      ripped.first_row_rip = i * job.row_height / count
      if ripped.first_row_rip == job.first_row_rip { continue }

      var numbers = copy unused
      other = lay_valid(ripped, edit numbers) catch Defeat(_) { continue }
      rng = numbers
      return RippedLayout { layout: other, first_row_rip: ripped.first_row_rip }
    }

    fail defeat
  }

  RippedLayout { layout, first_row_rip: job.first_row_rip }
}

fn lay_valid(job: Job, edit rng: Rng) -> Layout fails Defeat {
  proved require outline.has_height(job.outline) and cells.are_uncrossed(cells.sides(job.outline))
  claim if succeeds { rules.are_kept(result, job) }

  stock = Stock {
    lengths: job.pattern.lengths(),
    joint: job.joint,
    min_cut: job.min_cut,
    has_matched_ends: job.reuse == :matched_ends,
  }

  bands = surface.bands(job)
  drafts = find_joints(job, bands, stock, edit rng)
  cutting.plan(List.filled_by(bands.size, row => fill_row(bands[row], drafts[row], stock)), job)
}

fn fill_row(band: Band, drafts: [Draft], stock: Stock) -> Row {
  proved require is_row_planned(drafts, band, stock) and is_row_laid(drafts, stock)
  proved require every area in band.areas { area.is_unbroken() }
  claim result.bottom == band.bottom and result.top == band.top
  claim if band.holds_its_faces() { rules.holds_its_faces(result) }
  claim every edges: List<Line> {
    if band.stays_inside(edges) { rules.stays_inside(result, edges) }
  }

  claim every job: Job {
    if band.covers_surface(job) { rules.leaves_nothing_bare(result, job) }
  }

  claim every span in result.spans {
    every i in 0..span.pieces.size - 1 { row_has_joint(drafts, span.pieces[i].right) }
  }

  claim every span in result.spans {
    rules.is_filled(span, stock.joint)
      and rules.has_fair_lengths(span, stock.min_cut)
      and every piece in span.pieces { stock.lengths.has(piece.unit) }
  }

  claim every span in result.spans { not stock.has_matched_ends or rules.has_full_middles(span) }
  claim every openings: List<Rect> {
    if band.areas.all(area => rules.are_outside(area.faces, openings)) {
      every span in result.spans { rules.avoids_openings(span, openings) }
    }
  }

  claim every job: Job {
    if is_row_gauged(drafts, band, job) and job.joint == stock.joint {
      every span in result.spans { rules.has_no_thin_leg(span, job) }
    }
  }

  spans = List.filled_by(band.areas.size, index => {
    pieces.fill(band, band.areas[index], drafts[index].joints(), stock)
  })

  Row { bottom: band.bottom, top: band.top, spans }
}

fn find_joints(job: Job, bands: [Band], stock: Stock, edit rng: Rng) -> List<List<Draft>> {
  claim if succeeds { are_settled(result, bands, job, stock) }

  gauge = Gauge(job)
  match job.pattern {
    :mix(_) => mix_tries.find_joints(job, bands, stock, gauge, edit rng)
    :bond(rows) => bond_tries.find_joints(rows, job, bands, stock, gauge, edit rng)
  }
}
