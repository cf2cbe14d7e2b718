// Lays irregular jobs, and measures the shapes that a caller would draw.

import courses { Defeat, Invalid, Job, Layout, Point }
import random { Rng }
import ./helpers/geometry { measure_all_marks, measure_layout }
import ./helpers/jobs { lay }
import ./helpers/random_jobs { jagged_job, job_with_hole, random_job }

test "irregular jobs keep every rule" {
  set_time_limit(120s)
  var laid = 0
  for seed in 0..300 { laid += Int(measure(seed, random_job)) }
  expect laid > 100
}

test "a job from any seed keeps every rule" (seed: u32) { _ = measure(seed, random_job) }

test "jobs with a hole in the outline keep every rule" {
  set_time_limit(120s)
  var laid = 0
  for seed in 0..300 { laid += Int(measure(seed, job_with_hole)) }
  expect laid > 100
}

test "pieces are marked where they have to be sawn, however sharp the outline's notches are" {
  set_time_limit(120s)
  var laid = 0
  for seed in 0..300 {
    var rng = random.new(seed)
    layout = lay(jagged_job(edit rng), seed) catch Defeat(_) { continue }
    measure_all_marks(layout)
    laid += 1
  }

  expect laid > 100
}

test "the same surface is laid the same way, whichever edges its outline retraces" {
  set_time_limit(120s)
  var laid = 0
  for seed in 0..1000 {
    var rng = random.new(seed)
    job = random_job(edit rng)

    // The detour ends at a corner's level, and not past it, so that no slope is rounded
    // differently.
    (at, toward) = (rng.below(job.outline.size), job.outline[rng.below(job.outline.size)])
    tip = [toward, Point { ..toward, x: 0 }, Point { x: 0, y: 0 }][rng.below(3)]
    outline = job.outline[..=at] + [tip] + job.outline[at..]
    with_detour = outcome(Job { ..job, outline }, seed) catch Invalid(_) { continue }
    expect with_detour == outcome(job, seed)
    laid += Int(with_detour is :laid(_))
  }

  expect laid > 300
}

type Outcome = laid(Layout) | defeated(Defeat)

fn outcome(job: Job, seed: Int) -> Outcome {
  layout = lay(job, seed) catch Defeat(defeat) { return :defeated(defeat) }
  :laid(layout)
}

// Returns false if the job couldn't be laid.
fn measure(seed: Int, make_job: fn(edit Rng) -> Job) -> Bool {
  var rng = random.new(seed)
  job = make_job(edit rng)
  layout = lay(job, seed) catch Defeat(_) { return false }
  measure_layout(job, layout, edit rng)
  true
}
