// How the parts' maximums share what their side needs.
import ../share/listing { max_parts }
import ../share/money { max_amount }

// How far a part's bid can still rise.
pub type Room = Int where 0 <= it <= max_amount

// What each adds, if in each round every part that still has room adds a dollar, from the first
// listed. It can be millions of dollars, so this works out the full rounds at once, and then plays
// the last.
pub fn shares(need: Int, rooms: [Room]) -> List<Room> {
  require rooms.size <= max_parts and 0 <= need <= rooms.sum()
  claim result.size == rooms.size and every i, share in result { share <= rooms[i] }
  claim result.sum() == need

  // Nobody adds more than one who still has room, apart from a dollar for being listed earlier.
  claim every i, share in result {
    every j, other in result {
      other == rooms[j] or share <= other + if i < j { 1 } else { 0 }
    }
  }

  rounds = full_rounds(need, rooms)
  var left = need - raised_in(rounds, rooms)
  var added = List<Room>()
  for at, room in rooms {
    invariant added.size == at and left >= 0
    invariant added.sum() + left + raised_in(rounds, rooms[at..]) == need
    invariant left + raised_in(rounds, rooms[at..]) <= raised_in(rounds + 1, rooms[at..])
    invariant every i, share in added {
      share == min(rooms[i], rounds + 1)
        or (share == rounds
          and share < rooms[i]
          and left == 0
          and every j in i..at { added[j] <= rounds })
    }

    if room > rounds and left > 0 {
      added.push(rounds + 1)
      left -= 1
    } else {
      added.push(min(room, rounds))
    }
  }

  added
}

fn raised_in(rounds: Int, rooms: [Room]) -> Int {
  proved require rounds >= 0 and rooms.size <= max_parts
  claim never panics

  rooms.sum(room => min(room, rounds))
}

// A number of rounds that doesn't raise too much, where one more would raise enough.
fn full_rounds(need: Int, rooms: [Room]) -> Int {
  proved require rooms.size <= max_parts and 0 <= need <= rooms.sum()
  claim 0 <= result < max_amount
  claim raised_in(result, rooms) <= need <= raised_in(result + 1, rooms)

  var low = 0, high = max_amount
  while high - low > 1 {
    invariant 0 <= low < high <= max_amount
    invariant raised_in(low, rooms) <= need <= raised_in(high, rooms)

    middle = (low + high) / 2
    if raised_in(middle, rooms) <= need { low = middle } else { high = middle }
  }

  low
}
