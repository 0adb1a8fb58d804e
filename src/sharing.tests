expect shares(0, []) == []
expect shares(1_001, [6_000, 1_000, 0]) == [501, 500, 0]
expect shares(3_500, [5_499, 500, 0]) == [3_000, 500, 0]
expect shares(1, [0, 5, 5]) == [0, 1, 0]
expect shares(2 * max_amount, [max_amount, max_amount]) == [max_amount, max_amount]

type Rooms = List<u8> where it.size <= max_parts

test "the shares are what a dollar at a time would give" (rooms: Rooms, pick: u16) {
  need = Int(pick) % (rooms.sum(room => Int(room)) + 1)
  var added = List.filled(rooms.size, 0), left = need
  while left > 0 {
    for i, room in rooms {
      if left == 0 or added[i] == room { continue }
      added[i] += 1
      left -= 1
    }
  }

  expect shares(need, rooms.map(room => Room(room))).map(share => Int(share)) == added
}
