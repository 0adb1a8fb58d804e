// Saving a bid, and the automatic bids that follow it. The mutations in bids.stet, maximums.stet
// and strikes.stet share these steps.
import server/backend { Tx }
import ../share/contest { Lot }
import ../share/money { Amount }
import ./access
import ./allowance_rules { one_if_by_hand }
import ./allowances
import ./automatic_bids { Offer }
import ./bid_mail
import ./ledger
import ./roles { Role }
import ./sale { Bid, Origin, Sale }
import ./state { State }

// Makes this offer the best bid for its lot, or says why it can't be.
pub fn add_bid(edit db: State, sale_id: Text, offer: Offer, origin: Origin, now: Moment) {
  proved require db.sales.row(sale_id) is some(saved) and not saved.barred_ids.has(offer.buyer_id)
  claim if succeeds and ledger.is_sound(old db) { ledger.is_sound(db) }

  spec before = db
  var sale = saved_sale(db, sale_id)
  spec earlier = sale
  bid = Bid {
    number: sale.bid_count + 1,
    lot: offer.lot,
    amount: offer.amount,
    bidder_id: offer.buyer_id,
    bidder_number: bidder_number(db, sale_id, offer.buyer_id) else (sale.bidder_count + 1),
    at: now,
    is_struck: false,
    origin,
  }

  sale.accept(bid)
  spec later = sale
  spec added = bid
  db.sales.put(sale_id, sale)
  db.bids.insert((sale_id, bid.number), bid)
  prove if ledger.is_sound(before) { ledger.is_sound(db) } by {
    ledger.adding_a_bid(before, db, sale_id, earlier, later, added)
  }
}

pub fn saved_sale(db: State, sale_id: Text) -> Sale {
  db.sales.get(sale_id) else panic("the caller has found this sale")
}

fn bidder_number(db: State, sale_id: Text, bidder_id: Text) -> Int? {
  claim if result is some(found) {
    any n: Int {
      db.bids.row((sale_id, n)) is some(own)
        and own.bidder_id == bidder_id
        and own.bidder_number == found
    }
  } else {
    every n: Int { db.bids.row((sale_id, n))?.bidder_id != bidder_id }
  }

  for row in db.bids.all_with_key(it => it.bidder_and_sale, (bidder_id, sale_id)) {
    return row.value().bidder_number
  }

  none
}

// Places the automatic bids that are due, and counts them against the user's day. Call this after
// each bid, new maximum, strike or bar.
pub fn let_maximums_bid(edit db: State, tx: Tx, sale_id: Text) {
  count_before = saved_sale(db, sale_id).bid_count
  place_automatic_bids(edit db, tx, sale_id)
  allowances.charge(edit db, tx, :bids, saved_sale(db, sale_id).bid_count - count_before)
}

fn place_automatic_bids(edit db: State, tx: Tx, sale_id: Text) {
  claim has_only_added_automatic_bids(old db, db, tx, sale_id)
  claim if ledger.is_sound(old db) { ledger.is_sound(db) }

  sale = saved_sale(db, sale_id)
  origin = Origin.automatic(first: sale.bid_count + 1)
  for offer in automatic_bids.due(sale, maximums_in(db, tx, sale_id, sale)) {
    invariant has_only_added_automatic_bids(old db, db, tx, sale_id)
    invariant if ledger.is_sound(old db) { ledger.is_sound(db) }

    add_bid(edit db, sale_id, offer, origin, tx.now) catch _ {
      panic("each automatic bid beats the best bid")
    }
  }
}

// The bid with this key is as it was, or else it's a new automatic one in this sale.
pub spec fn is_same_or_automatic(
  before: State,
  after: State,
  sale_id: Text,
  key: (Text, Int),
) -> Bool {
  after.bids.row(key) == before.bids.row(key)
    or (key.0 == sale_id
      and before.bids.row(key) is none
      and after.bids.row(key)?.origin is some(:automatic(_)))
}

// The sale has gained automatic bids that its maximums allow, and nothing else has changed.
spec fn has_only_added_automatic_bids(before: State, after: State, tx: Tx, sale_id: Text) -> Bool {
  before.sales.row(sale_id) is some(was)
    and after.sales.row(sale_id) is some(now)
    and after.sales.differs_only_at(before.sales, sale_id)
    and identical(now, Sale {
      ..was,
      best_bids: now.best_bids,
      bid_count: now.bid_count,
      bidder_count: now.bidder_count,
    })
    and now.bid_count >= was.bid_count
    and (every lot: Lot {
      now.best_bids.get(lot) == was.best_bids.get(lot)
        or (now.best_bids.get(lot) is some(best)
          and best.amount > was.best_amount(lot)
          and best.number > was.bid_count)
    })
    and after.bids.size() - before.bids.size() == now.bid_count - was.bid_count
    and after.bids.sum_change(before.bids, one_if_by_hand) == 0
    and every id: Text, n: Int {
      identical(after.bids.row((id, n)), before.bids.row((id, n)))
        or (id == sale_id
          and before.bids.row((id, n)) is none
          and after.bids.row((id, n)) is some(bid)
          and bid.origin is :automatic(_)
          and not bid.is_struck
          and maximum_allows(before, tx, id, was, offer_of(bid)))
    }
}

pub spec fn offer_of(bid: Bid) -> Offer {
  Offer { buyer_id: bid.bidder_id, lot: bid.lot, amount: bid.amount }
}

// The offer is within its buyer's maximum for that lot, and they may bid in this sale.
pub spec fn maximum_allows(db: State, tx: Tx, sale_id: Text, sale: Sale, offer: Offer) -> Bool {
  tx.members.get(offer.buyer_id) is some(account)
    and account.role < Role.staff.rank()
    and offer.buyer_id != sale.seller_id
    and not sale.barred_ids.has(offer.buyer_id)
    and db.maximums.row((sale_id, offer.buyer_id)) is some(own)
    and own.get(offer.lot) is some(maximum)
    and offer.amount <= maximum.amount
}

// The earliest first. A maximum ends when its buyer may no longer bid, but an automatic bid is
// still held to the same tests as any other.
fn maximums_in(db: State, tx: Tx, sale_id: Text, sale: Sale) -> List<Offer> {
  claim every offer in result { maximum_allows(db, tx, sale_id, sale, offer) }

  var found = List<(Int, Offer)>()
  for row in db.maximums.all().under(sale_id) {
    invariant every (_, offer) in found { maximum_allows(db, tx, sale_id, sale, offer) }

    (_, buyer_id) = row.key()
    if not access.may_bid_automatically(tx, buyer_id, sale) { continue }
    for lot, maximum in row.value() {
      invariant every (_, offer) in found { maximum_allows(db, tx, sale_id, sale, offer) }

      found.push((maximum.turn, Offer { buyer_id, lot, amount: maximum.amount }))
    }
  }

  found.sorted_by(it => it.0).map(it => it.1)
}

// How a maximum has just beaten the buyer who set it off. `overtaken` has the other side's total.
pub type Defeat = outbid(Amount) | overtaken(Int)

// Once the user has bid on this lot or set a maximum for it, lets the maximums bid, and warns
// whoever has been set back.
pub fn follow_up(edit db: State, edit tx: Tx, sale_id: Text, earlier: Sale, lot: Lot) -> Defeat? {
  count_before = saved_sale(db, sale_id).bid_count
  let_maximums_bid(edit db, tx, sale_id)
  later = saved_sale(db, sale_id)
  bid_mail.warn_of_bids(edit db, edit tx, sale_id, earlier, later)
  defeat(later, tx.user_id, lot, count_before)
}

// The automatic bids that have just been placed are those whose numbers are over `count_before`.
fn defeat(sale: Sale, buyer_id: Str, lot: Lot, count_before: Int) -> Defeat? {
  best = try sale.best_bids.get(lot)
  if best.bidder_id != buyer_id { return :outbid(best.amount) }
  contest = sale.contest()
  other_side_rose =
    sale.best_bids.any((other, bid) => other.side() != lot.side() and bid.number > count_before)
  if other_side_rose and contest.leader() != lot.side() {
    :overtaken(contest.proceeds())
  } else {
    none
  }
}
