// Closing a sale. Its bids then never change, so they say for good how the cell went.
import calls { Seen }
import server/backend { Tx, User }
import server/private_rows { Private }
import ./access
import ./account
import ./bid_mail
import ./outcome
import ./sale { Sale }
import ./state { State }

// Closes on the result that the seller was shown.
export mutation close(
  edit db: State,
  edit tx: Tx,
  sale_id: Text,
  seen_bid_count: Seen<Int>,
  // allow(unchecked-edit): a caller that knows nothing of strikes is stopped by any.
  seen_strike_count: Seen<Int> = Seen.of(0),
) {
  // The rules would all hold if no sale ever closed.
  claim succeeds
    == (may_close(old db, (old tx).user_id, sale_id)
      and (old db).sales.row(sale_id)?.bid_count == seen_bid_count.value
      and (old db).sales.row(sale_id)?.strike_count == seen_strike_count.value)
  claim if succeeds { has_closed(old db, db, sale_id, (old tx).now) }

  sale = access.sale(db, tx.user_id, sale_id, :close)
  news = "Another bid has just come in. Check the result, and close again."
  seen_bid_count.check_unchanged(sale.bid_count, message: news)
  strike_news = "A bid has just been struck out. Check the result, and close again."
  seen_strike_count.check_unchanged(sale.strike_count, message: strike_news)
  finish(edit db, edit tx, sale_id, sale)
}

// Closes on whatever bids there are by now. Without this, someone who kept bidding $1 more could
// hold a sale open for ever.
export mutation close_regardless(edit db: State, edit tx: Tx, sale_id: Text) {
  claim succeeds == may_close(old db, (old tx).user_id, sale_id)
  claim if succeeds { has_closed(old db, db, sale_id, (old tx).now) }

  finish(edit db, edit tx, sale_id, access.sale(db, tx.user_id, sale_id, :close))
}

spec fn may_close(db: State, user_id: Str, sale_id: Str) -> Bool {
  db.sales.row(sale_id) is some(sale) and sale.seller_id == user_id and sale.closed_at is none
}

// That sale has closed on just the bids that it had, and no other has changed.
spec fn has_closed(before: State, after: State, sale_id: Text, now: Moment) -> Bool {
  before.sales.row(sale_id) is some(sale)
    and after.sales.row(sale_id) == Sale { ..sale, closed_at: now }
    and after.sales.differs_only_at(before.sales, sale_id)
    and identical(after.bids, before.bids)
}

fn finish(edit db: State, edit tx: Tx, sale_id: Str, sale: Sale) {
  closed = Sale { ..sale, closed_at: tx.now }
  db.sales.put(sale_id, closed)
  keep_email(edit db, tx, closed.seller_id)
  for winner_id in closed.winner_ids() { keep_email(edit db, tx, winner_id) }
  bid_mail.announce_result(db, edit tx, sale_id, closed)
}

// Only a change can read an account's address, so it's saved for `deals` to show.
fn keep_email(edit db: State, tx: Tx, person_id: Str) {
  if tx.members.get(person_id) is some(member) {
    db.emails.put(person_id, Private(person_id, member.name))
  }
}

// What the user has sold to one buyer, or bought from the seller, and how to reach them.
pub data Deal { name: Text, email: Text?, lots: List<Text>, total: Int }

export query deals(user: User, db: State, sale_id: Text) -> List<Deal> {
  // The seller gets one deal for each winner, a winner gets their own, and nobody else gets any.
  claim succeeds == (db.sales.row(sale_id) is not none)
  claim if succeeds and db.sales.row(sale_id) is some(sold) {
    if user.id == sold.seller_id {
      result.size == sold.winner_ids().size and every i, id in sold.winner_ids().keys() {
        result[i] == deal(db, user.id, sale_id, sold, party_id: id, buyer_id: id)
      }
    } else if outcome.has_won(sold, user.id) {
      result == [deal(db, user.id, sale_id, sold, party_id: sold.seller_id, buyer_id: user.id)]
    } else {
      result.is_empty()
    }
  }

  sale = access.sale(db, user.id, sale_id, :see)
  access.deals(user.id, sale)
    .map(((party_id, buyer_id)) => { deal(db, user.id, sale_id, sale, party_id, buyer_id) })
}

fn deal(db: State, user_id: Str, sale_id: Str, sale: Sale, party_id: Str, buyer_id: Str) -> Deal {
  // A buyer owes the sum of their own winning bids, for just those lots.
  spec won = outcome.won_by(sale, buyer_id)
  claim result.total == won.sum(bid => bid.amount)
  claim result.lots == won.map(bid => bid.lot.name_in(sale.listing))
  claim result.name == (db.names.row(party_id) else "")
  claim result.email == access.email_of(db, user_id, sale_id, party_id)

  bought = sale.winning_bids().filter(bid => bid.bidder_id == buyer_id)
  Deal {
    name: account.name_of(db, party_id),
    email: access.email_of(db, user_id, sale_id, party_id),
    lots: bought.map(bid => bid.lot.name_in(sale.listing)),
    total: bought.sum(bid => bid.amount),
  }
}
