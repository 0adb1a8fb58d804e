// How a sale and its bids may change. `State.rules` holds every change to these. They share no
// code with the mutations, so that one slip can't get past both.
import server/members { Members }
import ../share/contest { Lot }
import ./part_names
import ./roles { Role }
import ./sale { Bid, Maximums, Sale }
import ./state { Question, State }

// Tests each sale that was edited, leaving out those that were added or removed.
fn all_edits(before: State, after: State, rule: fn(Sale, Sale) -> Bool) -> Bool {
  after.sales.all_changes(before.sales, (_, old_sale, new_sale) => {
    (some(was), some(now)) = (old_sale, new_sale) else return true
    rule(was, now)
  })
}

// Tests each bid that was added, with its sale as it was just before.
fn all_new_bids(before: State, after: State, rule: fn(Bid, Sale) -> Bool) -> Bool {
  after.bids.all_changes(before.bids, ((sale_id, _), old_bid, new_bid) => {
    (none, some(bid)) = (old_bid, new_bid) else return true
    before.sales.get(sale_id) is some(sale) and rule(bid, sale)
  })
}

pub fn listings_are_fixed(before: State, after: State) -> Bool {
  all_edits(
    before,
    after,
    (was, now) => now.listing == was.listing
      and now.photos == was.photos
      and now.seller_id == was.seller_id,
  )
}

pub fn new_sales_name_lots_apart(before: State, after: State) -> Bool {
  after.sales.all_changes(before.sales, (_, old_sale, new_sale) => {
    (none, some(opened)) = (old_sale, new_sale) else return true
    part_names.are_distinct(opened.listing)
  })
}

pub fn removals_are_allowed(before: State, after: State, user_id: Str) -> Bool {
  after.sales.all_changes(before.sales, (_, old_sale, new_sale) => {
    (some(was), none) = (old_sale, new_sale) else return true
    was.seller_id == user_id and was.bid_count == 0
  })
}

pub fn bids_are_own(before: State, after: State, user_id: Str) -> Bool {
  all_new_bids(before, after, (bid, sale) => {
    bid.bidder_id != sale.seller_id and (bid.bidder_id == user_id or bid.origin is :automatic(_))
  })
}

pub fn automatic_bids_are_within_maximums(before: State, after: State) -> Bool {
  after.bids.all_changes(before.bids, ((sale_id, _), old_bid, new_bid) => {
    (none, some(bid)) = (old_bid, new_bid) else return true
    bid.origin is :by_hand
      or bid.amount <= (after.maximums.get((sale_id, bid.bidder_id))?.get(bid.lot)?.amount else 0)
  })
}

pub fn staff_place_no_bids(before: State, after: State, rank: Int, accounts: Members) -> Bool {
  all_new_bids(before, after, (bid, _) => {
    if bid.origin is :by_hand { return rank < Role.staff.rank() }
    accounts.get(bid.bidder_id) is some(buyer) and buyer.role < Role.staff.rank()
  })
}

// A change can strike out the best bid, or add several for a lot. That each new one then beats all
// the others before it is part of `ledger.is_sound`.
pub fn bids_beat_the_best(before: State, after: State) -> Bool {
  after.bids.all_changes(before.bids, ((sale_id, _), old_bid, new_bid) => {
    (none, some(bid)) = (old_bid, new_bid) else return true
    sale = before.sales.get(sale_id) else return false
    best = sale.best_bids.get(bid.lot) else return true
    bid.amount > best.amount or after.bids.get((sale_id, best.number))?.is_struck == true
  })
}

// A bid that was saved without becoming the best would let a lower one follow it. It can only have
// given way to a later and higher one in the same change.
pub fn bids_become_the_best(before: State, after: State) -> Bool {
  after.bids.all_changes(before.bids, ((sale_id, _), old_bid, new_bid) => {
    (none, some(bid)) = (old_bid, new_bid) else return true
    after.sales.get(sale_id) is some(sale)
      and sale.best_bids.get(bid.lot) is some(best)
      and (best == bid or (best.number > bid.number and best.amount > bid.amount))
      and not bid.is_struck
  })
}

pub fn best_bids_only_rise(before: State, after: State) -> Bool {
  after.sales.all_changes(before.sales, (id, old_sale, new_sale) => {
    (some(was), some(now)) = (old_sale, new_sale) else return true
    was.best_bids.all((lot, best) => {
      if after.bids.get((id, best.number))?.is_struck == true { return true }
      now.best_bids.get(lot) is some(next) and (next == best or next.amount > best.amount)
    })
  })
}

// A sale keeps a copy of each lot's best bid. Without this, a change could get round the rules
// about new bids by writing only the copy.
pub fn best_bids_were_placed(before: State, after: State) -> Bool {
  after.sales.all_changes(before.sales, (id, _, new_sale) => {
    now = new_sale else return true
    now.best_bids.all((lot, best) => {
      after.bids.get((id, best.number)) == best and best.lot == lot and not best.is_struck
    })
  })
}

// Tests each maximum that was set or changed, with its row and that row's key.
fn all_new_maximums(
  before: State,
  after: State,
  rule: fn((Text, Text), Maximums, Lot) -> Bool,
) -> Bool {
  after.maximums.all_changes(before.maximums, (key, old_row, new_row) => {
    now = new_row else return true
    now.all((lot, maximum) => old_row?.get(lot) == maximum or rule(key, now, lot))
  })
}

pub fn maximums_are_set_by_bidders(
  before: State,
  after: State,
  user_id: Str,
  rank: Int,
  accounts: Members,
) -> Bool {
  all_new_maximums(before, after, ((sale_id, buyer_id), _, _) => {
    buyer_id == user_id
      and rank < Role.staff.rank()
      and before.sales.get(sale_id) is some(sale)
      and sale.closed_at is none
      and sale.seller_id != buyer_id
      and not sale.barred_ids.has(buyer_id)
      and accounts.get(sale.seller_id)?.disabled != true
  })
}

pub fn maximums_take_one_side(before: State, after: State) -> Bool {
  all_new_maximums(
    before,
    after,
    (_, own, lot) => own.all((other, _) => (other is :whole) == (lot is :whole)),
  )
}

pub fn bids_are_only_struck(before: State, after: State) -> Bool {
  after.bids.all_changes(before.bids, (_, old_bid, new_bid) => {
    was = old_bid else return true
    new_bid == Bid { ..was, is_struck: true }
  })
}

pub fn strikes_are_the_sellers(before: State, after: State, user_id: Str) -> Bool {
  after.bids.all_changes(before.bids, ((sale_id, _), old_bid, _) => {
    if old_bid is none { return true }
    before.sales.read(sale_id, sale => sale.seller_id == user_id and sale.closed_at is none) == true
  })
}

// That the sale is open follows from `closed_sales_are_final`.
pub fn bars_are_the_sellers(before: State, after: State, user_id: Str) -> Bool {
  all_edits(before, after, (was, now) => {
    was.barred_ids.all(id => now.barred_ids.has(id))
      and (was.seller_id == user_id or now.barred_ids == was.barred_ids)
  })
}

pub fn the_barred_place_no_bids(before: State, after: State) -> Bool {
  all_new_bids(before, after, (bid, sale) => not sale.barred_ids.has(bid.bidder_id))
}

// A seller closes on the count that they were shown, so it has to rise with each strike.
pub fn strikes_are_counted(before: State, after: State) -> Bool {
  all_edits(before, after, (was, now) => now.strike_count >= was.strike_count)
    and after.bids.all_changes(before.bids, ((sale_id, _), old_bid, _) => {
      old_bid is none or strike_count(after, sale_id) > strike_count(before, sale_id)
    })
}

fn strike_count(db: State, sale_id: Text) -> Int {
  db.sales.read(sale_id, sale => sale.strike_count) else 0
}

pub fn bids_come_before_closing(before: State, after: State) -> Bool {
  all_new_bids(before, after, (_, sale) => sale.closed_at is none)
}

// This goes by the account itself, and not by anything that the app keeps about it.
pub fn paused_sales_take_nothing(before: State, after: State, accounts: Members) -> Bool {
  all_new_bids(before, after, (_, sale) => accounts.get(sale.seller_id)?.disabled != true)
    and after.questions.all_changes(before.questions, ((sale_id, _), was, _) => {
      (none, some(sale)) = (was, before.sales.get(sale_id)) else return true
      accounts.get(sale.seller_id)?.disabled != true
    })
}

// Nobody is mailed while they're disabled, so a warning that was counted then would never come.
pub fn the_disabled_keep_their_warnings(before: State, after: State, accounts: Members) -> Bool {
  after.warned.all_changes(before.warned, ((_, person_id), _, mark) => {
    mark is none or accounts.get(person_id)?.disabled != true
  })
}

pub fn closed_sales_are_final(before: State, after: State) -> Bool {
  after.sales.all_old_rows(before.sales, sale => sale.closed_at is none)
}

pub fn closed_by_seller(before: State, after: State, user_id: Str) -> Bool {
  all_edits(before, after, (was, now) => now.closed_at == was.closed_at or was.seller_id == user_id)
}

// A question can only go when its sale does.
pub fn answers_are_the_sellers(before: State, after: State, user_id: Str) -> Bool {
  after.questions.all_changes(before.questions, ((sale_id, _), was, now) => {
    is_seller = before.sales.get(sale_id)?.seller_id == user_id
    match (was, now) {
      (none, some(added)) => added.asker_id == user_id and added.answer is none
      (some(asked), some(edited)) => is_seller and asked == Question { ..edited, answer: none }
      (_, none) => not after.sales.has(sale_id)
    }
  })
}

pub fn questions_come_before_closing(before: State, after: State) -> Bool {
  after.questions.all_changes(before.questions, ((sale_id, _), was, now) => {
    question = now else return true
    sale = before.sales.get(sale_id) else return false
    sale.closed_at is none and (was is not none or question.asker_id != sale.seller_id)
  })
}
