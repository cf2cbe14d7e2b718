import courses { Count, Job, Unit }
import random
import ./helpers/jobs { brick_wall, either_reuse, laminate_floor, lay }
import ./helpers/reading { entries, lengths }
import ../src/shapes { rect }

fn planks(width: Int, height: Int) -> Job {
  Job { ..laminate_floor(width, height), kerf: 3, start_with_offcuts: true }
}

fn rows_of(job: Job, seed: Int) -> List<List<Int>> { lay(job, seed).rows.map(lengths) }

const three_rows: List<List<Int>> = [[1285, 1285, 850], [432, 1285, 1285, 418], [864, 1285, 1271]]

test "each row starts with the offcut from below, and shares its unit" (seed: u32) {
  layout = lay(Job { ..planks(3420, 576), reuse: either_reuse() }, seed)
  expect layout.rows.map(lengths) == three_rows
  expect layout.counts() == [Count { unit: 1285, whole: 5, cut: 3 }]
  expect entries(layout)
    == ["1285: 0.0.2 at 0, 1.0.0 at 853", "1285: 1.0.3 at 0, 2.0.0 at 421", "1285: 2.0.2 at 0"]
}

test "without reuse, rows start at the same lengths" (seed: u32) {
  layout = lay(planks(3420, 576), seed)
  expect layout.rows.map(lengths) == three_rows
  expect layout.counts() == [Count { unit: 1285, whole: 5, cut: 5 }]
}

test "with no kerf, the offcut is all the rest of the unit" (seed: u32) {
  expect rows_of(Job { ..planks(3420, 576), kerf: 0 }, seed)
    == [[1285, 1285, 850], [435, 1285, 1285, 415], [870, 1285, 1265]]
}

test "rows start with offcuts when the rip is found too" (seed: u32) {
  var rng = random.new(seed)
  found = courses.lay_finding_rip(Job { ..planks(3420, 400), min_thickness: 50 }, edit rng)
  expect found.first_row_rip == 34 and found.layout.rows.map(lengths) == three_rows
}

test "a joint takes nothing from the offcut" (seed: u32) {
  job = Job {
    ..planks(1220, 290),
    pattern: :mix([Unit { length: 450 }]),
    row_height: 140,
    joint: 10,
    min_stagger: 75,
    min_cut: 100,
    kerf: 5,
  }

  expect rows_of(job, seed) == [[450, 450, 300], [145, 450, 450, 145]]
}

test "row 0 starts with the longest unit, and its offcut is from the shortest that serves" (
  seed: u32,
) {
  units: List<Unit> = [Unit { length: 600 }, Unit { length: 1000 }]
  unused: List<Unit> = [Unit { length: 500, weight: 0 }, Unit { length: 1100, weight: 0 }]
  pattern: courses.Pattern = :mix(each(units, units.reversed() + unused))
  job = Job { ..planks(1350, 200), pattern, row_height: 100, min_stagger: 100, min_cut: 100 }
  rows = rows_of(job, seed)
  expect rows[0] == [1000, 350] and rows[1][0] == 247
}

test "the offcut comes from a row's last span" (seed: u32) {
  expect rows_of(Job { ..planks(4600, 384), openings: [rect(3420, 0, 3800, 384)] }, seed)
    == [[1285, 1285, 850, 800], [482, 1285, 1285, 368, 800]]
}

test "a row that's all opening passes no offcut on" (seed: u32) {
  expect rows_of(Job { ..planks(3420, 576), openings: [rect(0, 192, 3420, 384)] }, seed)
    == [[1285, 1285, 850], [], [1285, 1285, 850]]
}

test "one piece still covers a first span, and only its own offcut goes up" (seed: u32) {
  expect rows_of(planks(1000, 576), seed) == [[1000], [1000], [1000]]
  expect rows_of(Job { ..planks(3420, 576), openings: [rect(900, 192, 3420, 384)] }, seed)
    == [[1285, 1285, 850], [900], [382, 1285, 1285, 468]]
}

test "a row's later spans still start at random" {
  job = Job { ..planks(8000, 192), openings: [rect(400, 0, 500, 192)] }
  expect Set.of(List.filled_by(20, seed => rows_of(job, seed)[0][1])).size > 10
}

test "a bond doesn't start with offcuts" (seed: u32) {
  job = Job {
    ..brick_wall(3000, 2090),
    openings: [rect(920, 700, 2100, 1640)],
    pattern: courses.flemish_bond(215, 102),
    min_stagger: 40,
  }

  expect lay(Job { ..job, start_with_offcuts: true }, seed) == lay(job, seed)
}

test "an offcut that's under the minimum cut gives way to a whole unit" (seed: u32) {
  job = Job { ..planks(3420, 384), min_stagger: 0 }
  expect rows_of(Job { ..job, kerf: 135 }, seed)[1] == [300, 1285, 1285, 550]
  expect rows_of(Job { ..job, kerf: 136 }, seed)[1] == [1285, 1285, 850]
}

test "an offcut isn't used if it would break the stagger" (seed: u32) {
  expect rows_of(Job { ..planks(3420, 384), min_stagger: 432 }, seed)[1][0] == 432
  expect 433 <= rows_of(Job { ..planks(3420, 384), min_stagger: 433 }, seed)[1][0] <= 852
}

test "a row doesn't start with a length that would leave a sliver at its end" (seed: u32) {
  expect rows_of(planks(2870, 192), seed) == [[1285, 1285, 300]]
  expect 300 <= rows_of(planks(2869, 192), seed)[0][0] <= 1284
  expect rows_of(Job { ..planks(3420, 384), min_cut: 418 }, seed)[1][0] == 432
  expect rows_of(Job { ..planks(3420, 384), min_cut: 419 }, seed)[1].all(length => length >= 419)
}

test "an offcut isn't used if it would leave a thin leg" (seed: u32) {
  job = Job { ..planks(3420, 384), openings: [rect(482, 300, 600, 384)] }
  expect rows_of(Job { ..job, min_thickness: 50 }, seed)[1][0] == 432
  expect rows_of(Job { ..job, min_thickness: 51 }, seed)[1][0] != 432
}

// After a row that starts with a whole plank, every joint that keeps the stagger leaves a sliver.
fn dead_end(height: Int) -> Job {
  Job { ..planks(3270, height), min_stagger: 600, min_cut: 200 }
}

test "row 0 doesn't start with a whole unit if no row could follow it" {
  seed = each(0..20)
  expect rows_of(dead_end(192), seed) == [[1285, 1285, 700]]
  expect rows_of(dead_end(384), seed)[0][0] < 1285
}

fn repeating_floor(height: Int) -> Job {
  Job { ..planks(3200, height), pattern: :mix([Unit { length: 1200 }]), kerf: 0 }
}

const repeat: List<List<Int>> = [[1200, 1200, 800], [400, 1200, 1200, 400], [800, 1200, 1200]]

test "only rows near a dead end give way, however many there are" {
  set_time_limit(120s)

  // Every 30th row needs a joint between 950 and 1450, so the row below can't have one at 1200.
  openings = List
    .filled_by(300, i => (30 * i + 28) * 192)
    .flat_map(y => [rect(0, y, 250, y + 192), rect(2150, y, 3200, y + 192)])
  rows = rows_of(Job { ..repeating_floor(9000 * 192), openings, min_cut: 400 }, each(0..3))
  for row in 0..27 { expect rows[row] == repeat[row % 3] }
  expect rows[27][0] <= 1150

  for row in 30..rows.size {
    offcut = 1200 - rows[row - 1][rows[row - 1].size - 1]
    last = (3200 - offcut) % 1200
    if row % 30 < 27 and offcut >= 400 and not (0 < last < 400) { expect rows[row][0] == offcut }
  }
}

test "every row below a dead end gives way if the stagger ties them together" {
  openings = [rect(0, 21 * 192, 250, 22 * 192), rect(2150, 21 * 192, 3600, 22 * 192)]
  outline = rect(0, 0, 3600, 22 * 192).corners()
  job = Job { ..repeating_floor(1), outline, openings, min_cut: 400, min_stagger: 600 }
  seed = each(0..10)
  expect rows_of(Job { ..job, openings: [] }, seed)[20] == [1200, 1200, 1200]
  expect rows_of(job, seed)[0] == [600, 1200, 1200, 600]
}

test "a tall floor repeats three rows" {
  set_time_limit(120s)
  layout = lay(Job { ..repeating_floor(17_280_000), reuse: :matched_ends })
  for index, row in layout.rows { expect lengths(row) == repeat[index % 3] }
  expect layout.counts() == [Count { unit: 1200, whole: 180_000, cut: 60_000 }]
}
