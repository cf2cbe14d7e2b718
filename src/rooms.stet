// Finds the first unit that has room for a piece. A job can open far too many units to look through
// for each piece.

// A binary tree, whose root is node 1 and whose leaves are the units. Each node has the most room
// that's in any unit below it.
pub type Rooms { nodes: List<Int> }

// None of the units has any room yet.
pub fn Rooms.new(count: Size) -> Rooms {
  var leaves = 1
  while leaves < count { leaves *= 2 }
  Rooms { nodes: List.filled(2 * leaves, 0) }
}

fn Rooms.leaves(self) -> Int { @nodes.size / 2 }

pub fn Rooms.set(edit self, unit: Size, room: Int) {
  var node = @leaves() + unit
  @nodes[node] = room
  while node > 1 {
    node /= 2
    @nodes[node] = max(@nodes[2 * node], @nodes[2 * node + 1])
  }
}

pub fn Rooms.first_with(self, room: Int) -> Size? {
  if @nodes[1] < room { return none }

  var node = 1
  while node < @leaves() {
    node = if @nodes[2 * node] >= room { 2 * node } else { 2 * node + 1 }
  }

  node - @leaves()
}
