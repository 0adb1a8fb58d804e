// How the tables may grow. `State.rules` holds every change to this.
import time
import ./allowances { Addition }
import ./sale { Bid }
import ./state { State }

// Each row that a change adds is counted against its user's day, and that count never goes down.
pub fn growth_is_allowed(before: State, after: State, user_id: Str, today: time.Date) -> Bool {
  after.tallies.all_changes(before.tallies, ((id, _), _, _) => id == user_id)
    and is_counted(before, after, user_id, today, :cells)
    and is_counted(before, after, user_id, today, :bids)
    and is_counted(before, after, user_id, today, :questions)
}

fn is_counted(before: State, after: State, user_id: Str, today: time.Date, kind: Addition) -> Bool {
  was = tally(before, user_id, today, kind)
  now = tally(after, user_id, today, kind)
  added = row_count(after, kind) - row_count(before, kind)
  if added <= 0 { return now == was }
  i128(now) - i128(was) == i128(added)
    and was < kind.per_day
    and i128(was) + added_by_hand(before, after, kind) <= i128(kind.per_day)
}

// The user has used all of that day's bids. Claims are held to this, so it has the limit again.
pub spec fn has_no_bids_left(db: State, user_id: Text, now: Moment) -> Bool {
  db.tallies.row((user_id, "bids")) is some(saved)
    and saved.day == time.date(now)
    and saved.count >= 5_000
}

// Only automatic bids go past an allowance.
fn added_by_hand(before: State, after: State, kind: Addition) -> i128 {
  if kind is :bids { return after.bids.total_change(before.bids, one_if_by_hand) }
  i128(row_count(after, kind) - row_count(before, kind))
}

pub fn one_if_by_hand(bid: Bid) -> Int {
  if bid.origin is :by_hand { 1 } else { 0 }
}

fn tally(db: State, user_id: Str, today: time.Date, kind: Addition) -> Int {
  if db.tallies.get((user_id, kind.name)) is some(saved) and saved.day == today {
    saved.count
  } else {
    0
  }
}

fn row_count(db: State, kind: Addition) -> Int {
  match kind {
    :cells => db.drafts.size() + db.sales.size()
    :bids => db.bids.size()
    :questions => db.questions.size()
  }
}
