// How much one account may add in a day. Anyone can join, and once the rows have filled the
// server's memory, nobody can bid or close.
import calls
import time
import server/backend { Tx }
import ./state { State }

// A cell counts when its draft is first saved, and nothing is given back when a row is removed.
pub table Addition | per_day: Int {
  cells            | 200
  bids             | 5_000
  questions        | 100
}

// The day is the latest, in UTC, on which the account added one.
pub data Tally { day: time.Date, count: Int }

// Call this in any change that adds one of these rows.
pub fn spend(edit db: State, tx: Tx, kind: Addition) {
  key: (Text, Text) = (tx.user_id, kind.name)
  today = time.date(tx.now)
  used = if db.tallies.get(key) is some(tally) and tally.day == today { tally.count } else { 0 }
  if used >= kind.per_day {
    most: Text = "{kind.per_day.with_commas()} {kind.name}"
    fail calls.invalid("One account can add {most} a day. Try again after midnight UTC.")
  }

  db.tallies.put(key, Tally { day: today, count: used + 1 })
}
