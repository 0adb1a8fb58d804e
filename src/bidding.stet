// Saving a bid, and having the sale's maximums answer.
import server/backend { Tx }
import ../share/contest { Lot }
import ../share/money { Amount }
import ./access
import ./allowances
import ./answers { Offer }
import ./bid_mail
import ./sale { Bid, Origin, Sale }
import ./state { State }

// Makes this offer the best bid for its lot, or says why it can't be.
pub fn add_bid(edit db: State, sale_id: Text, offer: Offer, origin: Origin, now: Moment) {
  var sale = saved_sale(db, sale_id)
  bid = Bid {
    number: sale.bid_count + 1,
    lot: offer.lot,
    amount: offer.amount,
    bidder_id: offer.buyer_id,
    bidder_number: bidder_number(db, sale_id, offer.buyer_id) else (sale.bidder_count + 1),
    at: now,
    is_struck: false,
    origin,
  }

  sale.accept(bid)
  db.sales.put(sale_id, sale)
  db.bids.insert((sale_id, bid.number), bid)
}

pub fn saved_sale(db: State, sale_id: Text) -> Sale {
  db.sales.get(sale_id) else panic("the caller has found this sale")
}

fn bidder_number(db: State, sale_id: Text, bidder_id: Text) -> Int? {
  for row in db.bids.all_with_key(it => it.bidder_and_sale, (bidder_id, sale_id)) {
    return row.value().bidder_number
  }

  none
}

// Places the automatic bids that are due. Call this after each bid, new maximum, strike or bar.
pub fn answer(edit db: State, tx: Tx, sale_id: Text) {
  sale = saved_sale(db, sale_id)
  origin = Origin.automatic(first: sale.bid_count + 1)
  for offer in answers.bids(sale, maximums_in(db, tx, sale_id, sale)) {
    add_bid(edit db, sale_id, offer, origin, tx.now) catch _ {
      panic("each answer beats the best bid")
    }
  }
}

// The earliest first. A maximum ends when its buyer may no longer bid, but an automatic bid is
// still held to the same tests as any other.
fn maximums_in(db: State, tx: Tx, sale_id: Text, sale: Sale) -> List<Offer> {
  var found = List<(Int, Offer)>()
  for row in db.maximums.all().under(sale_id) {
    (_, buyer_id) = row.key()
    if not access.may_bid_automatically(tx, buyer_id, sale) { continue }
    for lot, maximum in row.value() {
      found.push((maximum.turn, Offer { buyer_id, lot, amount: maximum.amount }))
    }
  }

  found.sorted_by(it => it.0).map(it => it.1)
}

// How a maximum has just beaten the buyer who set it off. `overtaken` has the other side's total.
pub type Defeat = outbid(Amount) | overtaken(Int)

// Ends a change in which the user has bid on this lot, or set a maximum for it.
pub fn finish_turn(edit db: State, edit tx: Tx, sale_id: Text, earlier: Sale, lot: Lot) -> Defeat? {
  unanswered = saved_sale(db, sale_id).bid_count
  answer(edit db, tx, sale_id)
  later = saved_sale(db, sale_id)
  allowances.charge(edit db, tx, :bids, later.bid_count - unanswered)
  bid_mail.warn_of_bids(edit db, edit tx, sale_id, earlier, later)
  defeat(later, tx.user_id, lot, unanswered)
}

// The answers are the bids whose numbers are over `unanswered`.
fn defeat(sale: Sale, buyer_id: Str, lot: Lot, unanswered: Int) -> Defeat? {
  best = try sale.best_bids.get(lot)
  if best.bidder_id != buyer_id { return :outbid(best.amount) }
  contest = sale.contest()
  is_answered =
    sale.best_bids.any((other, bid) => other.side() != lot.side() and bid.number > unanswered)
  if is_answered and contest.leader() != lot.side() { :overtaken(contest.proceeds()) } else { none }
}
