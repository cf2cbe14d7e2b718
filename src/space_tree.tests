type Small = Int where 1 <= it <= 9

test "it finds what a search from the start would" (count: Small, changes: List<(u8, i8)>) {
  var spaces = SpaceTree(count), plain = List.filled(count, 0)
  for (unit, space) in changes {
    spaces.set(unit % count, space % 10)
    plain[unit % count] = space % 10
    for needed in 1..=10 {
      expect spaces.first_with(needed) == plain.find_where(left => left >= needed)
    }
  }
}
