// Pairs of joints that may not follow each other, because of the piece that they'd leave.

import ./measures { Coordinate }
import ./positions { Positions, Range }

// A joint in `from` may not be followed by one in `to`.
pub data Ban { from: Range, to: Range } where from.last < to.first

pub fn Ban.forbids(self, from: Int, to: Int) -> Bool { @from.has(from) and @to.has(to) }

pub type Bans { pub readonly list: List<Ban> }
  claim every j in 0..@list.size {
    every i in 0..j { @list[i].from.last <= @list[j].from.last }
  }

pub spec fn Bans.rule_out(self, from: Int, to: Int) -> Bool { any_forbids(@list, from, to) }

pub spec fn any_forbids(bans: [Ban], from: Int, to: Int) -> Bool {
  any ban in bans {
    ban.from.first <= from <= ban.from.last and ban.to.first <= to <= ban.to.last
  }
}

// Whether they allow the pieces that follow a joint at from, and have these right ends.
pub spec fn Bans.allow_ends(self, from: Int, ends: [Int]) -> Bool {
  every i in 0..ends.size {
    not @rule_out(if i == 0 { from } else { ends[i - 1] }, ends[i])
  }
}

// Whether they allow every piece that these joints leave between the joints at from and to.
pub spec fn Bans.allow_joints(self, from: Int, joints: [Coordinate], to: Int) -> Bool {
  every i in 0..=joints.size {
    left: Int = if i == 0 { from } else { joints[i - 1] }
    right: Int = if i == joints.size { to } else { joints[i] }
    not @rule_out(left, right)
  }
}

pub fn Bans.of(bans: [Ban]) -> Bans {
  claim every from: Int {
    every to: Int { result.rule_out(from, to) == any_forbids(bans, from, to) }
  }

  Bans { list: bans.sorted_by(ban => ban.from.last) }
}

pub fn Bans.is_empty(self) -> Bool { @list.is_empty() }

// Returns the only bans that can apply to a piece between these two joints.
pub fn Bans.between(self, from: Int, to: Int) -> [Ban] {
  claim every end: Int {
    if end <= to { any_forbids(result, from, end) == @rule_out(from, end) }
  }

  rest = @list[@list.partition_point(ban => ban.from.last < from)..]
  rest[..rest.partition_point(ban => ban.from.last < to)]
}

pub fn Bans.forbid(self, from: Int, to: Int) -> Bool {
  claim result == @rule_out(from, to)

  not @is_empty() and @between(from, to).any(ban => ban.forbids(from, to))
}

// Returns those of the landings that may follow a joint at `from`.
pub fn Bans.allowed_after(self, from: Int, take landings: Positions) -> Positions {
  claim every to: Int {
    if result.holds(to) { (old landings).holds(to) and not @rule_out(from, to) }
  }

  if @is_empty() { return landings }

  nearby = @between(from, landings.last() else from)
  landings.without(Positions.of(nearby.filter(ban => ban.from.has(from)).map(ban => ban.to)))
}

// Returns the bans between two joints, for a walk from right to left through negated positions.
pub fn Bans.mirrored(self, from: Int, to: Int) -> Bans {
  Bans.of(@between(from, to).map(ban => Ban { from: ban.to.negated(), to: ban.from.negated() }))
}

// Divides the positions between two joints into zones, in each of which the same bans apply to the
// next joint. No ban forbids a piece that stays within a zone.
pub fn Bans.zones(self, from: Int, to: Int) -> List<Range> {
  var borders =
    [from + 1, to] + @between(from, to).flat_map(ban => [ban.from.first, ban.from.last + 1])
  borders.retain(border => border > from)
  borders.sort()
  borders.dedup()
  List.filled_by(borders.size - 1, i => Range { first: borders[i], last: borders[i + 1] - 1 })
}
