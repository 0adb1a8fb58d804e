// How much one account may add in a day. Anyone can join, and once the rows have filled the
// server's memory, nobody can bid or close.
import time

// A cell counts when its draft is first saved, and nothing is given back when a row is removed.
pub table Addition | per_day: Int {
  cells            | 200
  bids             | 5_000
  questions        | 100
}

// The day is the latest, in UTC, on which the account added one.
pub data Tally { day: time.Date, count: Int }
