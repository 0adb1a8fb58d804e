// How the parts' maximums share what their side needs.
import ../share/listing { max_parts }
import ../share/money { max_amount }

// How far a part's bid can still rise.
pub type Room = Int where 0 <= it <= max_amount

// What each adds if they take turns, from the first, to add a dollar while they have room. It can
// be millions of dollars, so this works out the full rounds at once, and then plays the last.
pub fn shares(need: Int, rooms: [Room]) -> List<Room> {
  require rooms.size <= max_parts and 0 <= need <= rooms.sum()
  claim result.size == rooms.size and every i, share in result { share <= rooms[i] }

  rounds = full_rounds(need, rooms)
  var left = need - raised_in(rounds, rooms)
  var added = List<Room>()
  for room in rooms {
    if room > rounds and left > 0 {
      added.push(rounds + 1)
      left -= 1
    } else {
      added.push(min(room, rounds))
    }
  }

  added
}

fn raised_in(rounds: Int, rooms: [Room]) -> Int { rooms.sum(room => min(room, rounds)) }

// A number of rounds that doesn't raise too much, where one more would raise enough.
fn full_rounds(need: Int, rooms: [Room]) -> Int {
  var low = 0, high = max_amount
  while high - low > 1 {
    middle = (low + high) / 2
    if raised_in(middle, rooms) <= need { low = middle } else { high = middle }
  }

  low
}
