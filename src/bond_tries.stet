// Decides which searches to try for a bond, and which of their layouts to take. NOTES.md gives the
// same order.

import random { Rng }
import ./bond { Leeway }
import ./draft { Draft, are_settled, are_staggered, have_same_plan, is_row_laid, leaves_room }
import ./flaws { Flaws }
import ./gauge { Gauge }
import ./job { BondRow, Job }
import ./layout { Defeat }
import ./mix
import ./outline
import ./search
import ./stock { Stock }
import ./surface { Band }
import ./survey

// Gives a bond more and more leeway, until it's laid with every change near one of its flaws.
pub fn find_joints(
  pattern: [BondRow],
  job: Job,
  bands: [Band],
  stock: Stock,
  gauge: Gauge,
  edit rng: Rng,
) -> List<List<Draft>> fails Defeat {
  proved require gauge.is_for(job)
  claim if succeeds { are_settled(result, bands, job, stock) }

  origin = outline.bounds(job.outline).left
  surveys = survey.set_out(bands, pattern, origin, stock, gauge)
  flaws = Flaws.of(surveys, pattern.size, job, stock)
  strict = bond.drafts(surveys, flaws, :own_row, stock, job.min_stagger)
  unused = copy rng
  var first: Attempt? = none, is_curable = true
  {
    attempt = choose_bond_joints(strict, job, stock, flaws, is_last_try: false, edit rng)
    if attempt.stays_near { return attempt.rows }
    first = attempt
  } catch Defeat(defeat) {
    is_curable = can_fill(bands[defeat.row], stock, gauge)
  }

  // Until it backs up, a search only changes the joints that it has to. So the widest leeway is
  // tried next, but without backups, which would change the bond at random.
  hasty = Job { ..job, max_backups: 0 }
  leeways: List<Leeway> = if is_curable { [:span_ends, :nearest, :nearby] } else { [] }

  for leeway in leeways {
    // Each gets the same random numbers, however many were used in matching the ends.
    var numbers = copy unused
    limits = if leeway is :span_ends { hasty } else { job }
    attempt = {
      rows = bond.drafts(surveys, flaws, leeway, stock, job.min_stagger)
      choose_bond_joints(rows, limits, stock, flaws, is_last_try: false, edit numbers)
    } catch Defeat(_) {
      continue
    }

    if attempt.stays_near {
      rng = numbers
      return attempt.rows
    }
  }

  if take first is some(attempt) { return attempt.rows }

  // As a last resort, the bond may change at the far end of a span, as matched ends often need.
  loose = bond.drafts(surveys, flaws, :span_ends, stock, job.min_stagger)
  choose_bond_joints(loose, job, stock, flaws, is_last_try: true, edit rng).rows
}

// Whether a bond could fill each span if any joint might move. If not, no leeway is worth trying.
fn can_fill(band: Band, stock: Stock, gauge: Gauge) -> Bool {
  steps = bond.steps(stock)
  spans = mix.drafts([band], stock, gauge)[0]
  spans.all(span => span.runs.all(run => run.stretch.can_divide(steps, span.bans)))
}

// A bond's joints, and whether it has only changed near its flaws.
data Attempt { rows: List<List<Draft>>, stays_near: Bool }

// A search keeps earlier joints for as long as they work. So if the bond is first laid as though
// its ends weren't matched, joints only move if a piece between two of them would be shortened.
fn choose_bond_joints(
  take rows: List<List<Draft>>,
  job: Job,
  stock: Stock,
  flaws: Flaws,
  is_last_try: Bool,
  edit rng: Rng,
) -> Attempt fails Defeat {
  proved require every drafts in rows {
    every draft in drafts { draft.is_planned(stock) }
  }

  proved require every i in 1..rows.size { leaves_room(rows[i - 1], rows[i], job.min_stagger) }
  claim if succeeds {
    result.rows.size == (old rows).size
      and every i in 0..result.rows.size { have_same_plan(result.rows[i], (old rows)[i]) }
  }

  claim if succeeds {
    every drafts in result.rows { is_row_laid(drafts, stock) }
  }

  claim if succeeds {
    every i in 1..result.rows.size {
      are_staggered(result.rows[i - 1], result.rows[i], job.min_stagger)
    }
  }

  var was_near = true
  if stock.has_matched_ends {
    unmatched = stock.unmatched()
    {
      rows = search.choose_joints(copy rows, job, unmatched, edit rng)

      // Where that strays, the job takes another leeway without matched ends, so it must with them.
      was_near = flaws.account_for(rows)
    } catch Defeat(defeat) {
      // On the last try, matched ends may defeat a lower row, and that's the one to name.
      if not is_last_try { fail defeat }
    }
  }

  laid = search.choose_joints(rows, job, stock, edit rng)
  Attempt { stays_near: was_near and flaws.account_for(laid), rows: laid }
}
