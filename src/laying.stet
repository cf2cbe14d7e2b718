// Takes a job through each stage, from its outline to its pieces.

import random { Rng }
import ./bond { Leeway }
import ./cells
import ./cutting
import ./draft {
  Draft, are_gauged, are_planned, are_staggered, have_same_plan, is_row_gauged, is_row_laid,
  is_row_planned, leaves_room, row_has_joint,
}
import ./flaws { Flaws }
import ./gauge { Gauge }
import ./job { BondRow, Invalid, Job }
import ./layout { Defeat, Layout, RippedLayout, Row }
import ./mix
import ./outline
import ./pieces
import ./rules
import ./search
import ./stock { Stock }
import ./surface { Band }
import ./measures { Distance, Line, Rect }

pub fn lay(job: Job, edit rng: Rng) -> Layout fails Invalid | Defeat {
  job.validate()
  lay_valid(job, edit rng)
}

const most_rips = 256

pub fn lay_finding_rip(job: Job, edit rng: Rng) -> RippedLayout fails Invalid | Defeat {
  claim if succeeds {
    result.first_row_rip < job.row_height
      and rules.are_kept(result.layout, Job { ..job, first_row_rip: result.first_row_rip })
  }

  // A large outline is slow to check, so that's only done once.
  job.validate()

  // Every rip gets the same random numbers, so that lay can repeat the layout.
  unused = copy rng
  layout = lay_valid(job, edit rng) catch Defeat(defeat) {
    count = min(job.row_height, most_rips)
    var ripped = copy job
    for i in 0..count {
      ripped.first_row_rip = i * job.row_height / count
      if ripped.first_row_rip == job.first_row_rip { continue }

      var numbers = copy unused
      other = lay_valid(ripped, edit numbers) catch Defeat(_) { continue }
      rng = numbers
      return RippedLayout { layout: other, first_row_rip: ripped.first_row_rip }
    }

    fail defeat
  }

  RippedLayout { layout, first_row_rip: job.first_row_rip }
}

fn lay_valid(job: Job, edit rng: Rng) -> Layout fails Defeat {
  proved require outline.has_height(job.outline) and cells.are_uncrossed(cells.sides(job.outline))
  claim if succeeds { rules.are_kept(result, job) }

  stock = Stock {
    lengths: job.pattern.lengths(),
    joint: job.joint,
    min_cut: job.min_cut,
    has_matched_ends: job.reuse == :matched_ends,
  }

  bands = surface.bands(job)
  drafts = find_joints(job, bands, stock, edit rng)
  cutting.plan(List.filled_by(bands.size, row => fill_row(bands[row], drafts[row], stock)), job)
}

fn fill_row(band: Band, drafts: [Draft], stock: Stock) -> Row {
  proved require is_row_planned(drafts, band, stock) and is_row_laid(drafts, stock)
  proved require every area in band.areas { area.is_unbroken() }
  claim result.bottom == band.bottom and result.top == band.top
  claim if band.holds_its_faces() { rules.holds_its_faces(result) }
  claim every edges: List<Line> {
    if band.stays_inside(edges) { rules.stays_inside(result, edges) }
  }

  claim every job: Job {
    if band.covers_surface(job) { rules.leaves_nothing_bare(result, job) }
  }

  claim every span in result.spans {
    every i in 0..span.pieces.size - 1 { row_has_joint(drafts, span.pieces[i].right) }
  }

  claim every span in result.spans {
    rules.is_filled(span, stock.joint)
      and rules.has_fair_lengths(span, stock.min_cut)
      and every piece in span.pieces { stock.lengths.has(piece.unit) }
  }

  claim every span in result.spans { not stock.has_matched_ends or rules.has_full_middles(span) }
  claim every openings: List<Rect> {
    if band.areas.all(area => rules.are_outside(area.faces, openings)) {
      every span in result.spans { rules.avoids_openings(span, openings) }
    }
  }

  claim every job: Job {
    if is_row_gauged(drafts, band, job) and job.joint == stock.joint {
      every span in result.spans { rules.has_no_thin_leg(span, job) }
    }
  }

  spans = List.filled_by(band.areas.size, index => {
    pieces.fill(band, band.areas[index], drafts[index].joints(), stock)
  })

  Row { bottom: band.bottom, top: band.top, spans }
}

fn find_joints(job: Job, bands: [Band], stock: Stock, edit rng: Rng) -> List<List<Draft>> {
  claim if succeeds {
    are_planned(result, bands, stock) and every row in result { is_row_laid(row, stock) }
  }

  claim if succeeds {
    every i in 1..result.size { are_staggered(result[i - 1], result[i], job.min_stagger) }
  }

  claim if succeeds { are_gauged(result, bands, job) }

  gauge = Gauge(job)
  match job.pattern {
    :mix(_) => {
      unused = copy rng
      search.choose_joints(
        mix.drafts(bands, stock, gauge),
        job,
        stock,
        edit rng,
      ) catch Defeat(defeat) {
        if not job.start_with_offcuts or defeat.reason != :gave_up { fail defeat }

        // Offcuts may lead to a dead end, so this repeats the very search that's made without them.
        rng = unused
        plain = Job { ..job, start_with_offcuts: false }
        usual = search.choose_joints(mix.drafts(bands, stock, gauge), plain, stock, edit rng)
        search.work_in_offcuts(usual, job, stock, edit rng)
      }
    }
    :bond(rows) => find_bond_joints(rows, job, bands, stock, gauge, edit rng)
  }
}

// Gives a bond more and more leeway, until it's laid with every change near one of its flaws.
fn find_bond_joints(
  pattern: [BondRow],
  job: Job,
  bands: [Band],
  stock: Stock,
  gauge: Gauge,
  edit rng: Rng,
) -> List<List<Draft>> fails Defeat {
  proved require gauge.is_for(job)
  claim if succeeds {
    are_planned(result, bands, stock) and every row in result { is_row_laid(row, stock) }
  }

  claim if succeeds {
    every i in 1..result.size { are_staggered(result[i - 1], result[i], job.min_stagger) }
  }

  claim if succeeds { are_gauged(result, bands, job) }

  origin = outline.bounds(job.outline).left
  strict = bond.drafts(bands, pattern, origin, stock, gauge, job.min_stagger, :own_row)
  flaws = Flaws.of(strict, pattern.size, job, stock)
  unused = copy rng
  var first: Attempt? = none, is_curable = true
  {
    attempt = choose_bond_joints(strict, job, stock, flaws, is_last_try: false, edit rng)
    if attempt.stays_near { return attempt.rows }
    first = attempt
  } catch Defeat(defeat) {
    is_curable = can_fill(bands[defeat.row], stock, gauge)
  }

  // Until it backs up, a search only changes the joints that it has to. So the widest leeway is
  // tried next, but without backups, which would change the bond at random.
  hasty = Job { ..job, max_backups: 0 }
  leeways: List<Leeway> = if is_curable {
    [:span_ends, :nearest(flaws), :nearby(flaws)]
  } else {
    []
  }

  for leeway in leeways {
    // Each gets the same random numbers, however many were used in matching the ends.
    var numbers = copy unused
    limits = if leeway is :span_ends { hasty } else { job }
    attempt = {
      rows = bond.drafts(bands, pattern, origin, stock, gauge, job.min_stagger, leeway)
      choose_bond_joints(rows, limits, stock, flaws, is_last_try: false, edit numbers)
    } catch Defeat(_) {
      continue
    }

    if attempt.stays_near {
      rng = numbers
      return attempt.rows
    }
  }

  if take first is some(attempt) { return attempt.rows }

  // As a last resort, the bond may change at the far end of a span, as matched ends often need.
  loose = bond.drafts(bands, pattern, origin, stock, gauge, job.min_stagger, :span_ends)
  choose_bond_joints(loose, job, stock, flaws, is_last_try: true, edit rng).rows
}

// Whether a bond could fill each span if any joint might move. If not, no leeway is worth trying.
fn can_fill(band: Band, stock: Stock, gauge: Gauge) -> Bool {
  steps = bond.steps(stock)
  spans = mix.drafts([band], stock, gauge)[0]
  spans.all(span => span.runs.all(run => run.stretch.can_divide(steps, span.bans)))
}

// A bond's joints, and whether it has only changed near its flaws.
data Attempt { rows: List<List<Draft>>, stays_near: Bool }

// A search keeps earlier joints for as long as they work. So if the bond is first laid as though
// its ends weren't matched, joints only move if a piece between two of them would be shortened.
fn choose_bond_joints(
  take rows: List<List<Draft>>,
  job: Job,
  stock: Stock,
  flaws: Flaws,
  is_last_try: Bool,
  edit rng: Rng,
) -> Attempt fails Defeat {
  proved require every drafts in rows {
    every draft in drafts { draft.is_planned(stock) }
  }

  proved require every i in 1..rows.size { leaves_room(rows[i - 1], rows[i], job.min_stagger) }
  claim if succeeds {
    result.rows.size == (old rows).size
      and every i in 0..result.rows.size { have_same_plan(result.rows[i], (old rows)[i]) }
  }

  claim if succeeds {
    every drafts in result.rows { is_row_laid(drafts, stock) }
  }

  claim if succeeds {
    every i in 1..result.rows.size {
      are_staggered(result.rows[i - 1], result.rows[i], job.min_stagger)
    }
  }

  var was_near = true
  if stock.has_matched_ends {
    unmatched = Stock { ..stock, has_matched_ends: false }
    {
      rows = search.choose_joints(copy rows, job, unmatched, edit rng)

      // Where that strays, the job takes another leeway without matched ends, so it must with them.
      was_near = flaws.account_for(rows)
    } catch Defeat(defeat) {
      // On the last try, matched ends may defeat a lower row, and that's the one to name.
      if not is_last_try { fail defeat }
    }
  }

  laid = search.choose_joints(rows, job, stock, edit rng)
  Attempt { stays_near: was_near and flaws.account_for(laid), rows: laid }
}
