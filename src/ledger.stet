// How a sale's counts and best bids agree with its saved bids. `State.invariants` proves that this
// is true after every change, and tests it of the rows that another release has saved.
import ../share/contest { Lot }
import ./sale { Bid, Sale }
import ./state { State }

pub spec fn is_sound(db: State) -> Bool {
  bids_are_counted(db)
    and counts_skip_nothing(db)
    and best_bids_are_saved(db)
    and bidders_keep_their_numbers(db)
    and bids_rise(db)
}

pub proof fn new_server_is_sound() { claim is_sound(State {}) }

spec fn bids_are_counted(db: State) -> Bool {
  every id: Text, number: Int {
    if db.bids.row((id, number)) is some(bid) {
      bid.number == number and db.sales.row(id) is some(sale) and is_counted(bid, sale)
    }
  }
}

// It's within its sale's counts, it's for something that's on sale, and unless it's struck out, it
// doesn't beat the best and its bidder isn't barred.
fn is_counted(bid: Bid, sale: Sale) -> Bool {
  if bid.lot is :part(position) and position >= sale.listing.parts.size { return false }
  1 <= bid.number <= sale.bid_count
    and 1 <= bid.bidder_number <= sale.bidder_count
    and (bid.is_struck or bid.amount <= (sale.best_bids.get(bid.lot)?.amount else 0))
    and (bid.is_struck or not sale.barred_ids.has(bid.bidder_id))
}

// Every number up to a count belongs to a bid or a bidder, so neither count is too high.
spec fn counts_skip_nothing(db: State) -> Bool {
  every id: Text {
    if db.sales.row(id) is some(sale) {
      sale.bid_count >= 0
        and sale.bidder_count >= 0
        and every number in 1..=sale.bid_count { db.bids.row((id, number)) is not none }
        and every bidder in 1..=sale.bidder_count { has_bidder(db, id, bidder) }
    }
  }
}

spec fn has_bidder(db: State, id: Text, bidder: Int) -> Bool {
  any number: Int { db.bids.row((id, number))?.bidder_number == bidder }
}

spec fn best_bids_are_saved(db: State) -> Bool {
  every id: Text, lot: Lot {
    if db.sales.row(id) is some(sale) and sale.best_bids.get(lot) is some(best) {
      best.lot == lot and db.bids.row((id, best.number)) == best and not best.is_struck
    }
  }
}

// "Bidder 2" is one person throughout a sale, and that person has no other number in it.
spec fn bidders_keep_their_numbers(db: State) -> Bool {
  every id: Text, m: Int, n: Int {
    if db.bids.row((id, m)) is some(one) and db.bids.row((id, n)) is some(other) {
      (one.bidder_id == other.bidder_id) == (one.bidder_number == other.bidder_number)
    }
  }
}

// Of a lot's bids that aren't struck out, each beats those before it. So it has just one highest,
// and its amount is enough to tell that from the others.
spec fn bids_rise(db: State) -> Bool {
  every id: Text { bids_rise_in(db, id) }
}

spec fn bids_rise_in(db: State, id: Text) -> Bool {
  every m: Int, n: Int {
    if m < n and db.bids.row((id, m)) is some(first) and db.bids.row((id, n)) is some(second) {
      may_follow(first, second)
    }
  }
}

spec fn may_follow(first: Bid, second: Bid) -> Bool {
  first.is_struck or second.is_struck or first.lot != second.lot or first.amount < second.amount
}

// A seller closes on the counts that they were shown. No bid is removed, and one only changes by a
// strike that's counted. So if both counts are the same, none has come in or been struck out.
pub proof fn same_counts_mean_same_bids(shown: State, now: State, id: Text) {
  require is_sound(shown) and is_sound(now)

  spec same_strikes = shown.sales.row(id)?.strike_count == now.sales.row(id)?.strike_count

  require every n: Int {
    if shown.bids.row((id, n)) is some(bid) { now.bids.row((id, n)) == bid or not same_strikes }
  }

  require same_strikes and shown.sales.row(id)?.bid_count == now.sales.row(id)?.bid_count

  claim every n: Int { now.bids.row((id, n)) == shown.bids.row((id, n)) }
}

// ## Testing the rows that are already saved
// The bids may take up half of the memory, so these copy only one sale's at a time.

pub fn passes_audit(db: State) -> Bool {
  claim if result { is_sound(db) }

  audit_bids(db)
    and audit_counts(db)
    and audit_best_bids(db)
    and audit_bidders(db)
    and audit_rises(db)
}

fn audit_bids(db: State) -> Bool {
  claim result == bids_are_counted(db)

  for row in db.bids.all() {
    invariant every id: Text, number: Int {
      if db.bids.row((id, number)) is some(bid) and not _rest.rows_left().has((id, number)) {
        bid.number == number and db.sales.row(id) is some(sale) and is_counted(bid, sale)
      }
    }

    ((id, number), bid) = (row.key(), row.value())
    sale = db.sales.get(id) else return false
    if bid.number != number or not is_counted(bid, sale) { return false }
  }

  true
}

fn audit_counts(db: State) -> Bool {
  claim if result { counts_skip_nothing(db) }

  db.sales.all().keys().all(id => {
    db.sales.get(id) is some(sale)
      and has_bids(db, id, sale.bid_count)
      and has_bidders(db, id, sale.bidder_count)
  })
}

fn has_bids(db: State, id: Text, count: Int) -> Bool {
  count >= 0 and every number in 1..=count { db.bids.has((id, number)) }
}

fn has_bidders(db: State, id: Text, count: Int) -> Bool {
  claim if result {
    count >= 0 and every bidder in 1..=count { has_bidder(db, id, bidder) }
  }

  a_bid_by = Map.of(db.bids.all().under(id).values(), bid => (bid.bidder_number, bid.number))
  for bidder in 1..=count {
    invariant every earlier in 1..bidder { has_bidder(db, id, earlier) }

    number = a_bid_by.get(bidder) else return false
    if db.bids.get((id, number))?.bidder_number != bidder { return false }
  }

  count >= 0
}

fn audit_best_bids(db: State) -> Bool {
  claim result == best_bids_are_saved(db)

  db.sales.all().keys().all(id => {
    db.sales.get(id) is some(sale) and sale.best_bids.all((lot, best) => {
      best.lot == lot and db.bids.get((id, best.number)) == best and not best.is_struck
    })
  })
}

fn audit_bidders(db: State) -> Bool {
  claim if result and bids_are_counted(db) { bidders_keep_their_numbers(db) }

  db.sales.all().keys().all(id => has_one_number_each(db, id))
}

fn has_one_number_each(db: State, id: Text) -> Bool {
  claim if result {
    every m: Int, n: Int {
      if db.bids.row((id, m)) is some(one) and db.bids.row((id, n)) is some(other) {
        (one.bidder_id == other.bidder_id) == (one.bidder_number == other.bidder_number)
      }
    }
  }

  bids = db.bids.all().under(id).values()
  number_of = Map.of(bids, bid => (bid.bidder_id, bid.bidder_number))
  holder_of = Map.of(bids, bid => (bid.bidder_number, bid.bidder_id))
  bids.all(bid => {
    number_of.get(bid.bidder_id) == bid.bidder_number
      and holder_of.get(bid.bidder_number) == bid.bidder_id
  })
}

fn audit_rises(db: State) -> Bool {
  claim if result and bids_are_counted(db) { bids_rise(db) }

  db.sales.all().keys().all(id => has_rising_bids(db, id))
}

fn has_rising_bids(db: State, id: Text) -> Bool {
  claim if result and bids_are_counted(db) { bids_rise_in(db, id) }

  count = db.sales.read(id, sale => sale.bid_count) else return false
  var highest = Map<Lot, Int>()
  for number in 1..=count {
    invariant every n in 1..number {
      if db.bids.row((id, n)) is some(second) {
        (second.is_struck or second.amount <= (highest.get(second.lot) else 0))
          and every m in 1..n {
            if db.bids.row((id, m)) is some(first) { may_follow(first, second) }
          }
      }
    }

    bid = db.bids.get((id, number)) else return false
    if bid.is_struck { continue }
    if bid.amount <= (highest.get(bid.lot) else 0) { return false }
    highest[bid.lot] = bid.amount
  }

  true
}

// ## Lemmas

// The bidder keeps the number that they have in this sale, or else gets the next one.
pub spec fn is_rightly_numbered(db: State, id: Str, sale: Sale, bid: Bid) -> Bool {
  (any n: Int {
    db.bids.row((id, n)) is some(own)
      and own.bidder_id == bid.bidder_id
      and own.bidder_number == bid.bidder_number
  })
    or (bid.bidder_number == sale.bidder_count + 1
      and every n: Int { db.bids.row((id, n))?.bidder_id != bid.bidder_id })
}

pub proof fn adding_a_bid(before: State, after: State, id: Text, was: Sale, now: Sale, bid: Bid) {
  require is_sound(before)
  require identical(before.sales.row(id), some(was)) and identical(after.sales.row(id), some(now))
  require after.sales.differs_only_at(before.sales, id)
  require after.bids.differs_only_at(before.bids, (id, bid.number))
    and after.bids.row((id, bid.number)) == bid
  require bid.number == was.bid_count + 1 and is_rightly_numbered(before, id, was, bid)
  require now.bid_count == bid.number
    and now.bidder_count == max(was.bidder_count, bid.bidder_number)
  require now.listing.parts.size == was.listing.parts.size
  require identical(now.barred_ids, was.barred_ids) and not was.barred_ids.has(bid.bidder_id)
  require every lot: Lot {
    now.best_bids.get(lot) == if lot == bid.lot { some(bid) } else { was.best_bids.get(lot) }
  }

  require not bid.is_struck and bid.amount > (was.best_bids.get(bid.lot)?.amount else 0)
  require if bid.lot is :part(position) { position < was.listing.parts.size }
  claim bids_are_counted(after)
  claim counts_skip_nothing(after)
  claim best_bids_are_saved(after)
  claim bidders_keep_their_numbers(after)
  claim bids_rise(after)
}

// Each is one of the sale's bids for that lot, and isn't struck out.
pub spec fn are_among(db: State, id: Text, best_bids: Map<Lot, Bid>) -> Bool {
  every lot: Lot {
    if best_bids.get(lot) is some(best) {
      best.lot == lot and not best.is_struck and any n: Int { db.bids.row((id, n)) == best }
    }
  }
}

pub spec fn are_unbeaten(db: State, id: Text, best_bids: Map<Lot, Bid>) -> Bool {
  every n: Int {
    if db.bids.row((id, n)) is some(bid) and not bid.is_struck {
      bid.amount <= (best_bids.get(bid.lot)?.amount else 0)
    }
  }
}

pub proof fn striking_bids(before: State, after: State, id: Text) {
  require is_sound(before)
  require after.sales.differs_only_at(before.sales, id)
  require every sale_id: Text, n: Int {
    after.bids.row((sale_id, n)) == before.bids.row((sale_id, n))
      or (sale_id == id
        and before.bids.row((id, n)) is some(bid)
        and after.bids.row((id, n)) == Bid { ..bid, is_struck: true })
  }

  require before.sales.row(id) is some(was)
    and after.sales.row(id) is some(now)
    and (now.bid_count, now.bidder_count) == (was.bid_count, was.bidder_count)
    and now.listing.parts.size == was.listing.parts.size
    and are_among(after, id, now.best_bids)
    and are_unbeaten(after, id, now.best_bids)
    and every n: Int {
      if after.bids.row((id, n)) is some(bid) and now.barred_ids.has(bid.bidder_id) {
        bid.is_struck
      }
    }

  claim bids_are_counted(after)
  claim counts_skip_nothing(after)
  claim best_bids_are_saved(after)
  claim bidders_keep_their_numbers(after)
  claim bids_rise(after)
}
