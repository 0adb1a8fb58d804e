// How much one account may add in a day. Anyone can join, and once the rows have filled the
// server's memory, nobody can bid or close.
import calls
import time
import server/backend { Tx }
import ./state { State }

// A cell counts when its draft is first saved, and nothing is given back when a row is removed.
pub table Addition | per_day: Int {
  cells            | 200
  bids             | 5_000
  questions        | 100
}

// The day is the latest, in UTC, on which the account added one.
pub data Tally { day: time.Date, count: Int }

// Call this in any change that adds one of these rows.
pub fn spend(edit db: State, tx: Tx, kind: Addition) {
  check_some_left(db, tx, kind)
  charge(edit db, tx, kind, 1)
}

// This goes past the allowance if need be, so it's only for automatic bids.
pub fn charge(edit db: State, tx: Tx, kind: Addition, added: Int) {
  if added == 0 { return }
  count = used_today(db, tx, kind) + added
  db.tallies.put((tx.user_id, kind.name), Tally { day: time.date(tx.now), count })
}

pub fn check_some_left(db: State, tx: Tx, kind: Addition) {
  if used_today(db, tx, kind) >= kind.per_day {
    fail calls.invalid("{limit_on(kind)}. Try again after midnight UTC.")
  }
}

// This doesn't ask whether any bids would follow, since the answer would tell of a maximum.
pub fn check_may_strike(db: State, tx: Tx) {
  if used_today(db, tx, :bids) >= Addition.bids.per_day {
    until = "You can't strike out a bid or bar a bidder until midnight UTC."
    fail calls.invalid("{limit_on(:bids)}, and you have none left. {until}")
  }
}

fn limit_on(kind: Addition) -> Text {
  "One account can add {kind.per_day.with_commas()} {kind.name} a day"
}

fn used_today(db: State, tx: Tx, kind: Addition) -> Int {
  tally = db.tallies.get((tx.user_id, kind.name)) else return 0
  if tally.day == time.date(tx.now) { tally.count } else { 0 }
}
