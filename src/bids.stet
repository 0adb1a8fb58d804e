// Placing bids, and looking back over them.
import fields
import extra/data_table { Query, ServerPage }
import server/backend { Tx, User }
import ../share/contest { Lot }
import ../share/money { Amount }
import ./access
import ./bid_mail
import ./ledger
import ./sale { Bid }
import ./state { State }

// This takes no `Seen`. The amount is compared with the best bid as it's saved now, so a bid from
// an old screen counts if it's still the highest, and is refused if it isn't.
export mutation place(edit db: State, edit tx: Tx, sale_id: Text, lot: Lot, amount: Amount) {
  claim if succeeds and ledger.is_sound(old db) { ledger.is_sound(db) }

  spec before = db
  earlier = access.sale(db, tx.user_id, sale_id, :bid)
  own_bids = access.own_bids_in(db, tx.user_id, sale_id)
  bid = Bid {
    number: earlier.bid_count + 1,
    lot,
    amount,
    bidder_id: tx.user_id,
    bidder_number: own_bids.first()?.bidder_number else (earlier.bidder_count + 1),
    at: tx.now,
  }

  var sale = earlier
  sale.accept(bid)
  spec later = sale
  db.sales.put(sale_id, sale)
  db.bids.insert((sale_id, bid.number), bid)
  bid_mail.warn_of_bid(edit db, edit tx, sale_id, earlier, bid)
  prove if ledger.is_sound(before) { ledger.is_sound(db) } by {
    ledger.adding_a_bid(before, db, sale_id, earlier, later, bid)
  }
}

pub data PastBid { number: Int, lot: Text, amount: Int, bidder: Text, at: Moment }

pub PastBid is fields.Fields

// One page of a sale's bids, newest first.
export query history(user: User, db: State, sale_id: Text, query: Query) -> ServerPage<PastBid> {
  sale = access.sale(db, user.id, sale_id, :see)
  newest = max(0, sale.bid_count - query.offset())
  newest_first = db.bids.all().under(sale_id).through((sale_id, newest)).reversed()
  rows = newest_first.limit(query.limit()).values().map(bid => PastBid {
    number: bid.number,
    lot: bid.lot.name_in(sale.listing),
    amount: bid.amount,
    bidder: access.bidder_label(db, user.id, sale, bid),
    at: bid.at,
  })

  ServerPage { rows, total: sale.bid_count, query }
}
