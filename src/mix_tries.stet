// Decides which searches to try for a mix. It only takes more than one if starting the rows with
// offcuts leads to a dead end.

import random { Rng }
import ./draft { Draft, are_settled }
import ./gauge { Gauge }
import ./job { Job }
import ./layout { Defeat }
import ./mix
import ./offcuts { work_in_offcuts }
import ./search
import ./stock { Stock }
import ./surface { Band }

pub fn find_joints(
  job: Job,
  bands: [Band],
  stock: Stock,
  gauge: Gauge,
  edit rng: Rng,
) -> List<List<Draft>> fails Defeat {
  proved require gauge.is_for(job)
  claim if succeeds { are_settled(result, bands, job, stock) }

  unused = copy rng
  drafts = mix.drafts(bands, stock, gauge)
  search.choose_joints(drafts, job, stock, job.max_backups, edit rng) catch Defeat(defeat) {
    if not job.start_with_offcuts or defeat.reason != :gave_up { fail defeat }

    // Offcuts mustn't defeat a job, so this repeats the very search that's made without them.
    rng = unused
    plain = Job { ..job, start_with_offcuts: false }
    usual =
      search.choose_joints(mix.drafts(bands, stock, gauge), plain, stock, job.max_backups, edit rng)
    work_in_offcuts(usual, job, stock, edit rng)
  }
}
