// Decides how much to take up when the search is stuck, and when to stop trying.
//
// Undoing only the latest choice would take forever on a long row, where the joint at fault may be
// hundreds of choices back. So the search takes up what's near the place where it got stuck.

import random { Rng }
import ./fitter { Flexibility }
import ./layout { Defeat }
import ./measures

// A wider margin than this would take up nothing more.
const longest_run = 3 * measures.limit

// A row, and the part of a run that the search couldn't get through.
pub data Place { row: Size, left: Int, right: Int }

Place is Ordered

// What to lay again: the runs that reach between left and right, in these rows.
pub data Patch {
  first_row: Size,
  last_row: Size,
  left: Int,
  right: Int,
  // Whether the pattern should set aside its usual preferences here.
  is_flexible: Bool,
}

pub fn Patch.flexibility_in(self, row: Size) -> Flexibility {
  if @is_flexible and row <= @last_row { :left_of(@right) } else { :nowhere }
}

pub type Retreat {
  patience: Size,
  // How far along the rows one joint can affect the next.
  reach: Int,
  furthest: Place? = none,
  backups_since_furthest: Size = 0,
  // The backups so far, by row and by x in multiples of reach.
  backups_at: Map<(Int, Int), Int> = Map(),
}

pub fn Retreat.new(patience: Size, reach: Int) -> Retreat { Retreat { patience, reach } }

// When its patience runs out, it blames the furthest place, which the search never got past.
pub fn Retreat.back_up(edit self, stuck: Place, edit rng: Rng) -> Patch fails Defeat {
  claim if succeeds { result.first_row <= stuck.row }

  furthest = if @furthest is some(place) and stuck < place { place } else { stuck }
  if @furthest != furthest { @backups_since_furthest = 0 }
  @furthest = furthest

  if @backups_since_furthest >= @patience {
    fail Defeat { row: furthest.row, left: furthest.left, right: furthest.right, reason: :gave_up }
  }

  @backups_since_furthest += 1

  edit backups = @backups_at.get_or_insert((stuck.row, stuck.left.floor_div(@reach)), 0)
  backups += 1
  depth = luby(backups)

  // The width grows faster than the depth, since with one length of unit, a joint can only move if
  // its row is taken up all the way to the first piece.
  margin = Int(min(i128(depth) * depth * @reach, longest_run))
  Patch {
    is_flexible: backups > 1 and rng.chance(0.5),
    first_row: max(stuck.row - depth, 0),
    last_row: stuck.row,
    left: stuck.left - margin,
    right: stuck.left + margin,
  }
}

// After this many, a place that stays stuck has had a patch 8 rows deep, since Luby's sequence
// first gets there on the 15th backup. Seeds depend on this number.
const backups_before_turning = 16

// Whether the latest backup may lay rows from the top down. That can change a lot, so it waits
// until patches have had no effect, and then takes turns with them.
pub fn Retreat.may_turn_round(self) -> Bool {
  @backups_since_furthest > backups_before_turning and @backups_since_furthest % 2 == 1
}

// Luby's sequence goes 1, 1, 2, 1, 1, 2, 4, and so on. It gives equal effort to backups of each
// depth, since there's no telling which depth is needed.
fn luby(count: Int) -> Int {
  var rest = count
  loop {
    var power = 1
    while 2 * power <= rest { power *= 2 }
    if rest == 2 * power - 1 { return power }
    rest -= power - 1
  }
}

expect List.filled_by(15, i => luby(i + 1)) == [1, 1, 2, 1, 1, 2, 4, 1, 1, 2, 1, 1, 2, 4, 8]
