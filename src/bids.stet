// Placing bids.
import server/backend { Tx }
import ../share/contest { Lot }
import ../share/money { Amount }
import ./access
import ./sale { Bid }
import ./state { State }

// This takes no `Seen`. The amount is compared with the best bid as it's saved now, so a bid from
// an old screen counts if it's still the highest, and is refused if it isn't.
export mutation place(edit db: State, edit tx: Tx, sale_id: Text, lot: Lot, amount: Amount) {
  var sale = access.sale(db, tx.user_id, sale_id, :bid)
  earlier = access.own_bids_in(db, tx.user_id, sale_id)
  bid = Bid {
    number: sale.bid_count + 1,
    lot,
    amount,
    bidder_id: tx.user_id,
    bidder_number: earlier.first()?.bidder_number else (sale.bidder_count + 1),
    at: tx.now,
  }

  sale.accept(bid)
  db.sales.put(sale_id, sale)
  db.bids.insert((sale_id, bid.number), bid)
}
