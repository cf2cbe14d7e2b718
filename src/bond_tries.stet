// Decides which searches to try for a bond, and which of their layouts to take. NOTES.md gives the
// same order.

import random { Rng }
import ./bond { Leeway }
import ./draft { Draft, are_settled }
import ./flaws { Flaws }
import ./gauge { Gauge }
import ./job { BondRow, Job }
import ./layout { Defeat }
import ./mix
import ./outline
import ./search
import ./stock { Stock }
import ./surface { Band }
import ./survey { Survey, are_surveyed }

// Tries each leeway in turn, until one lays the bond with every change near a flaw. If none does,
// it takes the first one's layout, and if there wasn't one, that of the last resort.
pub fn find_joints(
  pattern: [BondRow],
  job: Job,
  bands: [Band],
  stock: Stock,
  gauge: Gauge,
  edit rng: Rng,
) -> List<List<Draft>> fails Defeat {
  proved require gauge.is_for(job)
  claim if succeeds { are_settled(result, bands, job, stock) }

  origin = outline.bounds(job.outline).left
  surveys = survey.set_out(bands, pattern, origin, stock, gauge)
  flaws = Flaws.of(surveys, pattern.size, job, stock)
  unused = copy rng

  first = attempt(:own_row, surveys, flaws, job, stock, edit rng)
  if first is :defeated(defeat) and defeat.reason == :bond_too_close { fail defeat }

  if is_worth_more_leeway(first, bands, stock, gauge) {
    for leeway in [Leeway.span_ends, :nearest, :nearby] {
      // Each gets the same random numbers, however many were used in matching the ends.
      var numbers = copy unused
      if attempt(leeway, surveys, flaws, job, stock, edit numbers) is :stayed_near(rows) {
        rng = numbers
        return rows
      }
    }
  }

  match take first {
    :stayed_near(rows) | :strayed(rows) => rows
    :defeated(_) => last_resort(surveys, flaws, job, stock, edit rng)
  }
}

// A layout stays near if every joint that it changes is near a flaw.
type Outcome = stayed_near(List<List<Draft>>) | strayed(List<List<Draft>>) | defeated(Defeat)

// A search keeps earlier joints for as long as they work. So if the bond is first laid as though
// its ends weren't matched, joints only move if a piece between two of them would be shortened.
fn attempt(
  leeway: Leeway,
  surveys: [List<Survey>],
  flaws: Flaws,
  job: Job,
  stock: Stock,
  edit rng: Rng,
) -> Outcome {
  claim if result is :stayed_near(rows) | :strayed(rows) { settles(rows, surveys, job, stock) }

  // Until it backs up, a search only changes the joints that it has to. So the widest leeway can be
  // tried early, but without backups, which would change the bond at random.
  max_backups: Size = if leeway == :span_ends { 0 } else { job.max_backups }
  {
    var rows = bond.drafts(surveys, flaws, leeway, stock, job.min_stagger), is_near = true
    if stock.has_matched_ends {
      rows = search.choose_joints(rows, job, stock.unmatched(), max_backups, edit rng)

      // Where that strays, the job takes another leeway without matched ends, so it must with them.
      is_near = flaws.account_for(rows)
    }

    rows = search.choose_joints(rows, job, stock, max_backups, edit rng)
    if is_near and flaws.account_for(rows) { :stayed_near(rows) } else { :strayed(rows) }
  } catch Defeat(defeat) {
    :defeated(defeat)
  }
}

// The bond may change at the far end of a span, as matched ends often need.
fn last_resort(
  surveys: [List<Survey>],
  flaws: Flaws,
  job: Job,
  stock: Stock,
  edit rng: Rng,
) -> List<List<Draft>> fails Defeat {
  claim if succeeds { settles(result, surveys, job, stock) }

  var rows = bond.drafts(surveys, flaws, :span_ends, stock, job.min_stagger)
  if stock.has_matched_ends {
    // If this is defeated, matched ends may defeat a lower row, and that's the one to name.
    rows = search.choose_joints(
      copy rows,
      job,
      stock.unmatched(),
      job.max_backups,
      edit rng,
    ) catch Defeat(_) {
      rows
    }
  }

  search.choose_joints(rows, job, stock, job.max_backups, edit rng)
}

spec fn settles(rows: [List<Draft>], surveys: [List<Survey>], job: Job, stock: Stock) -> Bool {
  every bands: List<Band> {
    if are_surveyed(surveys, bands, job, stock) { are_settled(rows, bands, job, stock) }
  }
}

fn is_worth_more_leeway(first: Outcome, bands: [Band], stock: Stock, gauge: Gauge) -> Bool {
  match first {
    :stayed_near(_) => false
    :strayed(_) => true
    :defeated(defeat) => can_fill(bands[defeat.row], stock, gauge)
  }
}

// Whether a bond could fill each span if all of its joints were free, which is more than any leeway
// allows. A mix's drafts serve for that, since they fix no joint, and the steps are still a bond's.
fn can_fill(band: Band, stock: Stock, gauge: Gauge) -> Bool {
  steps = bond.steps(stock)
  spans = mix.drafts([band], stock, gauge)[0]
  spans.all(span => span.runs.all(run => run.stretch.can_divide(steps, span.bans)))
}
