// Closing a sale. Its bids then never change, so they say for good how the cell went.
import calls { Seen }
import server/backend { Tx }
import ./access
import ./sale { Sale }
import ./state { State }

// Closes on the result that the seller was shown.
export mutation close(edit db: State, edit tx: Tx, sale_id: Text, seen_bid_count: Seen<Int>) {
  sale = access.sale(db, tx.user_id, sale_id, :close)
  news = "Another bid has just come in. Check the result, and close again."
  seen_bid_count.check_unchanged(sale.bid_count, message: news)
  finish(edit db, edit tx, sale_id, sale)
}

// Closes on whatever bids there are by now. Without this, someone who kept bidding $1 more could
// hold a sale open for ever.
export mutation close_regardless(edit db: State, edit tx: Tx, sale_id: Text) {
  finish(edit db, edit tx, sale_id, access.sale(db, tx.user_id, sale_id, :close))
}

fn finish(edit db: State, edit tx: Tx, sale_id: Str, sale: Sale) {
  db.sales.put(sale_id, Sale { ..sale, closed_at: tx.now })
}
