// Lays one row or one span, clear of the joints beside it. The searches decide which to lay next.

import random { Rng }
import ./bans { Bans }
import ./bond
import ./draft { Draft, Run, have_same_plan }
import ./job { Pattern }
import ./mix
import ./positions { Positions }
import ./stock { Stock }
import ./stretch { Steps }

pub type Fitter { pattern: read Pattern, stock: read Stock, pub readonly steps: Steps }

pub fn Fitter.new(pattern: Pattern, stock: Stock) -> Fitter {
  claim result.steps.come_from(stock)

  steps = match pattern {
    :bond(_) => bond.steps(stock)
    :mix(_) => mix.steps(stock)
  }

  Fitter { pattern, stock, steps }
}

// Where in a row the pattern should set aside its usual preferences, since they've already failed.
// The job's limits hold either way.
pub type Flexibility = nowhere | left_of(Int) | everywhere

fn Flexibility.reaches(self, x: Int) -> Bool {
  match self {
    :nowhere => false
    :left_of(right) => x < right
    :everywhere => true
  }
}

// The part of a run that no pieces could get through.
pub data Snag { left: Int, right: Int }

// Returns where it got stuck, or none if the whole row was laid. The row's first piece ends at the
// first of first_ends that works, if any does.
pub fn Fitter.lay_row(
  self,
  edit drafts: [Draft],
  blocked: Positions,
  first_ends: [Int],
  flexibility: Flexibility,
  edit rng: Rng,
) -> Snag? {
  claim have_same_plan(drafts, old drafts)
  claim if result is none {
    every draft in drafts { are_laid(draft.runs, @steps, draft.bans, blocked) }
  }

  for done, edit draft in drafts {
    wanted = if done == 0 { first_ends } else { first_ends[..0] }
    if @lay_span(edit draft, blocked, wanted, flexibility, edit rng) is some(snag) { return snag }
  }

  none
}

// The same for one span. Its runs keep their earlier joints for as long as those still work.
pub fn Fitter.lay_span(
  self,
  edit draft: Draft,
  blocked: Positions,
  first_ends: [Int],
  flexibility: Flexibility,
  edit rng: Rng,
) -> Snag? {
  claim draft.has_plan_of(old draft)
  claim if result is none { are_laid(draft.runs, @steps, draft.bans, blocked) }

  for index, edit run in draft.runs {
    invariant are_laid(draft.runs[..index], @steps, draft.bans, blocked)

    stretch = run.stretch.avoiding(blocked)
    wanted = if index == 0 { first_ends } else { first_ends[..0] }
    ends = stretch.divide(@steps, draft.bans, run.ends, (at, options) => {
      is_flexible = flexibility.reaches(at)
      match @pattern {
        :bond(_) => bond.choose(run, at, options, is_flexible, edit rng)
        :mix(units) => mix.choose(units, @stock, stretch, at, options, is_flexible, edit rng)
      }
    }, first_ends: wanted)

    run.ends = ends else {
      left = max(stretch.furthest_joint(@steps, draft.bans), stretch.from + @stock.joint)
      return Snag { left, right: stretch.to }
    }
  }

  none
}

pub spec fn are_laid(runs: [Run], steps: Steps, bans: Bans, blocked: Positions) -> Bool {
  every run in runs {
    bans.allow_ends(run.stretch.from, run.ends)
      and (every i in 0..run.ends.size - 1 { not blocked.holds(run.ends[i]) })
      and every stock: Stock {
        if steps.come_from(stock) { run.stretch.is_divided_by(run.ends, stock) }
      }
  }
}
