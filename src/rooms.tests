type Small = Int where 1 <= it <= 9

test "it finds what a search from the start would" (count: Small, changes: List<(u8, i8)>) {
  var rooms = Rooms(count), plain = List.filled(count, 0)
  for (unit, room) in changes {
    rooms.set(unit % count, room % 10)
    plain[unit % count] = room % 10
    for needed in 1..=10 {
      expect rooms.first_with(needed) == plain.find_where(left => left >= needed)
    }
  }
}
