// Finds the first unit that has space for a piece. A job can open far too many units to look
// through for each piece.

// A binary tree, whose root is node 1 and whose leaves are the units. Each node has the most space
// that's in any unit below it.
pub type SpaceTree { nodes: List<Int> }
  claim @nodes.size >= 2 and @nodes.size % 2 == 0
  claim every node in 1..@nodes.size / 2 { is_most_below(@nodes, node) }

spec fn is_most_below(nodes: [Int], node: Int) -> Bool {
  nodes.get(node) == max(nodes.get(2 * node) else 0, nodes.get(2 * node + 1) else 0)
}

pub spec fn SpaceTree.of(self, unit: Size) -> Int { @nodes.get(@nodes.size / 2 + unit) else 0 }

// None of the units has any space yet.
pub fn SpaceTree.new(count: Size) -> SpaceTree {
  claim every unit: Size { result.of(unit) == 0 }

  var leaves = 1
  while leaves < count { leaves *= 2 }
  SpaceTree { nodes: List.filled(2 * leaves, 0) }
}

fn SpaceTree.leaves(self) -> Int { @nodes.size / 2 }

pub fn SpaceTree.set(edit self, unit: Size, space: Int) {
  claim every other: Size {
    @of(other) == if other == unit { space } else { (old self).of(other) }
  }

  var node = @leaves() + unit
  @nodes[node] = space
  while node > 1 {
    invariant every other in 1..@nodes.size / 2 {
      other == node / 2 or is_most_below(@nodes, other)
    }

    node /= 2
    @nodes[node] = max(@nodes[2 * node], @nodes[2 * node + 1])
  }
}

pub fn SpaceTree.first_with(self, space: Int) -> Size? {
  claim if result is some(unit) { @of(unit) >= space }

  if @nodes[1] < space { return none }

  var node = 1
  while node < @leaves() {
    node = if @nodes[2 * node] >= space { 2 * node } else { 2 * node + 1 }
  }

  node - @leaves()
}
