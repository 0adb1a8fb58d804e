// The calls for placing a bid, and for looking back over a sale's bids.
import fields
import extra/data_table { Query, ServerPage }
import server/backend { Tx, User }
import ../share/contest { Lot }
import ../share/money { Amount }
import ./access
import ./allowance_rules { has_no_bids_left, one_if_by_hand }
import ./allowances
import ./automatic_bids { Offer }
import ./bid_saving { Defeat }
import ./ledger
import ./maximums
import ./pausing
import ./roles { Role }
import ./rule_lemmas
import ./sale { Bid, Sale }
import ./state { State }

// This takes no `Seen`. The amount is compared with the best bid as it's saved now, so a bid from
// an old screen counts if it's still the highest, and is refused if it isn't.
export mutation place(
  edit db: State,
  edit tx: Tx,
  sale_id: Text,
  lot: Lot,
  amount: Amount,
  maximum: Amount? = none,
) -> Defeat? {
  // The rules would all hold if every bid were refused, or saved with some other amount.
  spec sale_before = (old db).sales.row(sale_id)
  claim succeeds
    == (sale_before is some(was)
      and is_valid(was, (old tx).user_id, lot, amount)
      and (old tx).role < Role.staff.rank()
      and (old tx).members.get(was.seller_id)?.disabled != true
      and not has_no_bids_left(old db, (old tx).user_id, (old tx).now)
      and if maximum is some(most) {
        most > amount and maximums.is_valid(old db, (old tx).user_id, sale_id, was, lot, most)
      })

  claim if succeeds and sale_before is some(was) {
    db.bids.row((sale_id, was.bid_count + 1)) is some(saved)
      and (saved.lot, saved.amount, saved.bidder_id) == (lot, amount, (old tx).user_id)
      and saved.origin is :by_hand
      and (every id: Text, n: Int {
        (id == sale_id and n == was.bid_count + 1)
          or bid_saving.is_same_or_automatic(old db, db, sale_id, (id, n))
      })
      and db.sales.differs_only_at((old db).sales, sale_id)
      and db.sales.row(sale_id) is some(now)
      and now.best_bids.get(lot) is some(best)
      and (best == saved or (best.number > saved.number and best.amount > amount))
      and now.closed_at is none
  }

  claim if succeeds {
    match maximum {
      some(most) => maximums.has_set(old db, db, (old tx).user_id, sale_id, lot, most)
      none => identical(db.maximums, (old db).maximums)
    }
  }

  claim if succeeds and ledger.is_sound(old db) { ledger.is_sound(db) }

  earlier = access.sale(db, tx.user_id, sale_id, :bid(roles.with_rank(tx.role)))
  pausing.check_not_paused(tx, earlier)
  bid_saving.add_bid(
    edit db,
    sale_id,
    Offer { buyer_id: tx.user_id, lot, amount },
    :by_hand,
    tx.now,
  )
  allowances.spend(edit db, tx, :bids)
  if maximum is some(most) { maximums.save(edit db, tx.user_id, sale_id, lot, most) }
  defeat = bid_saving.follow_up(edit db, edit tx, sale_id, earlier, lot)
  proof rule_lemmas.allowed_bids_keep_the_rules(old db, db, tx, sale_id)
  prove db.bids.sum_change((old db).bids, one_if_by_hand) == 1
  defeat
}

spec fn is_valid(sale: Sale, bidder_id: Str, lot: Lot, amount: Amount) -> Bool {
  sale.closed_at is none
    and sale.seller_id != bidder_id
    and not sale.barred_ids.has(bidder_id)
    and (if lot is :part(position) { position < sale.listing.parts.size })
    and amount > (sale.best_bids.get(lot)?.amount else 0)
}

pub data PastBid {
  number: Int,
  lot: Text,
  amount: Int,
  bidder: Text,
  at: Moment,
  is_struck: Bool,
  is_automatic: Bool,
  may_bar: Bool,
}

pub PastBid is fields.Fields

// One page of a sale's bids, newest first.
export query history(user: User, db: State, sale_id: Text, query: Query) -> ServerPage<PastBid> {
  sale = access.sale(db, user.id, sale_id, :see)
  newest = max(0, sale.bid_count - query.offset())
  newest_first = db.bids.all().under(sale_id).through((sale_id, newest)).reversed()
  rows = newest_first.limit(query.limit()).values().map(bid => PastBid {
    number: bid.number,
    lot: bid.lot.name_in(sale.listing),
    amount: bid.amount,
    bidder: access.bidder_label(db, user.id, sale, bid),
    at: bid.at,
    is_struck: bid.is_struck,
    is_automatic: bid.origin is :automatic(_),
    may_bar: access.may_bar(user.id, sale, bid),
  })

  ServerPage { rows, total: sale.bid_count, query }
}
