// Counts which units begin the spans of random mixes. It's written from README.md.

import courses { Defeat, Job, Unit }
import random { Rng }
import ./helpers/jobs { lay, unit_lengths }
import ./helpers/patterns { may_lay }
import ../src/shapes { rect }

const row_count = 1000

test "a span's first piece follows the weights of the units that can give one, at any length" {
  set_time_limit(120s)
  var shared = 0, left_out = 0
  for seed in 0..300 {
    var rng = random.new(seed)
    (units, width) = (random_units(edit rng), rng.between(13, 30))
    job = Job {
      outline: rect(0, 0, 2 * width + 5, row_count).corners(),
      openings: [rect(width, 0, width + 5, row_count)],
      row_height: 1,
      bed_joint: 0,
      joint: rng.below(3),
      pattern: :mix(units),
      min_stagger: 0,
      min_cut: rng.between(1, 12),
    }

    layout = lay(job, seed) catch Defeat { reason: :nothing_fits, .. } { continue }
    firsts = layout.rows.flat_map(row => row.spans.map(span => span.pieces[0].length()))
    lengths = Set.of(unit_lengths(job).map(length => Int(length))).keys()
    fitting = List.filled_by(12, i => i + 1).filter(first => can_begin(job, lengths, width, first))
    able = Set.of(fitting.map(first => owner(lengths, first)))
    total = units.filter(unit => able.has(unit.length)).sum(unit => Int(unit.weight))
    for length in able {
      weight = units.filter(unit => unit.length == length).sum(unit => Int(unit.weight))
      (found, share) =
        (firsts.filter(first => owner(lengths, first) == length), F64(weight) / F64(total))

      // This allows four standard deviations.
      expected = share * F64(firsts.size)
      expect (F64(found.size) - expected).abs() <= 4.0 * (expected * (1.0 - share)).sqrt()
      if found.size > 150 {
        expect Set.of(found) == Set.of(fitting.filter(first => owner(lengths, first) == length))
      }
    }

    shared += Int(able.size > 1)
    left_out += Int(able.size < lengths.size)
  }

  expect shared > 50 and left_out > 25
}

// Some lengths are listed twice, and some have no weight.
fn random_units(edit rng: Rng) -> List<Unit> {
  List.filled_by(rng.between(2, 5), i => Unit {
    length: rng.between(2, 12),
    weight: if i == 2 { 0 } else { u32(rng.between(1, 20)) },
  })
}

fn owner(lengths: [Int], piece: Int) -> Int {
  lengths.filter(length => length >= piece).min() else panic("a piece is too long")
}

fn can_begin(job: Job, lengths: [Int], width: Int, first: Int) -> Bool {
  var lefts: List<Int> = [first + job.joint]
  for left in 0..width {
    if lefts.has(left) {
      lefts.extend(lengths.map(length => left + length + job.joint))
    }
  }

  may_lay(job, first, may_cut: true)
    and lefts.any(left => may_lay(job, width - left, may_cut: true))
}
