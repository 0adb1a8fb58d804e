// What a seller can do about a bad bid. It stays in the history, and counts for nothing.
import calls
import server/backend { Tx }
import ../share/contest { Lot }
import ./access
import ./bid_mail { Notice }
import ./sale { Bid, Sale }
import ./state { State }

// This takes no `Seen`, since a bid's lot, amount and bidder never change.
export mutation strike(edit db: State, edit tx: Tx, sale_id: Text, bid_number: Int) {
  sale = access.sale(db, tx.user_id, sale_id, :strike)
  bid = saved_bid(db, sale_id, bid_number)
  if bid.is_struck { fail calls.invalid("That bid has already been struck out.") }
  db.bids.put((sale_id, bid_number), Bid { ..bid, is_struck: true })
  finish(edit db, edit tx, sale_id, sale, bid_mail.strike_notice(sale, bid))
}

// Bars whoever placed this bid from the sale, and strikes out all of their bids in it.
export mutation bar(edit db: State, edit tx: Tx, sale_id: Text, bid_number: Int) {
  var sale = access.sale(db, tx.user_id, sale_id, :strike)
  bidder_id = copy saved_bid(db, sale_id, bid_number).bidder_id
  if not sale.barred_ids.add(bidder_id) {
    fail calls.invalid("That bidder has already been barred.")
  }

  for key in db.bids.all_with_key(it => it.bidder_and_sale, (bidder_id, sale_id)).keys() {
    _ = db.bids.update(key, bid => { bid.is_struck = true })
  }

  finish(edit db, edit tx, sale_id, sale, bid_mail.bar_notice(bidder_id))
}

// Brings a sale up to date with the bids that have just been struck out.
fn finish(edit db: State, edit tx: Tx, sale_id: Text, sale: Sale, notice: Notice) {
  later = Sale { ..sale, best_bids: best_bids(db, sale_id), strike_count: sale.strike_count + 1 }
  db.sales.put(sale_id, later)
  bid_mail.announce_strike(edit db, edit tx, sale_id, sale, later, notice)
}

fn saved_bid(db: State, sale_id: Str, number: Int) -> Bid {
  db.bids.get((sale_id, number)) else fail calls.not_found("There's no such bid.")
}

// Each lot's highest bid that isn't struck out.
fn best_bids(db: State, sale_id: Text) -> Map<Lot, Bid> {
  var best = Map<Lot, Bid>()
  for row in db.bids.all().under(sale_id) {
    bid = row.value()
    if not bid.is_struck and bid.amount > (best.get(bid.lot)?.amount else 0) { best[bid.lot] = bid }
  }

  best
}
