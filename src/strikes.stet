// What a seller can do about a bad bid. It stays in the history, and counts for nothing.
import calls
import server/backend { Tx }
import ../share/contest { Lot }
import ./access
import ./bid_mail { Notice }
import ./bidding
import ./ledger
import ./maximums
import ./sale { Bid, Sale }
import ./state { State }

// This takes no `Seen`, since a bid's lot, amount and bidder never change.
export mutation strike(edit db: State, edit tx: Tx, sale_id: Text, bid_number: Int) {
  // The rules would all hold if nothing were struck out, or the wrong bid.
  spec key = (sale_id, bid_number)
  claim succeeds
    == (may_strike(old db, (old tx).user_id, sale_id)
      and (old db).bids.row(key)?.is_struck == false)
  claim if succeeds and (old db).bids.row(key) is some(was) {
    db.bids.row(key) == Bid { ..was, is_struck: true }
      and db.bids.differs_only_at((old db).bids, key)
      and may_strike(db, (old tx).user_id, sale_id)
      and every id: Text { is_barred(db, sale_id, id) == is_barred(old db, sale_id, id) }
  }

  claim if succeeds and ledger.is_sound(old db) { ledger.is_sound(db) }

  spec before = db
  sale = access.sale(db, tx.user_id, sale_id, :strike)
  bid = saved_bid(db, sale_id, bid_number)
  if bid.is_struck { fail calls.invalid("That bid has already been struck out.") }
  db.bids.put((sale_id, bid_number), Bid { ..bid, is_struck: true })
  strike_answers(edit db, sale_id, bid.round_start())
  had_maximum = maximums.end(edit db, bid.bidder_id, sale_id, bid.lot)
  finish(edit db, edit tx, sale_id, sale, bid_mail.strike_notice(sale, bid, had_maximum))
  prove if ledger.is_sound(before) { ledger.is_sound(db) } by {
    ledger.striking_bids(before, db, sale_id)
  }
}

// Bars whoever placed this bid from the sale, and strikes out all of their bids in it.
export mutation bar(edit db: State, edit tx: Tx, sale_id: Text, bid_number: Int) {
  spec target = (old db).bids.row((sale_id, bid_number))
  claim succeeds
    == (may_strike(old db, (old tx).user_id, sale_id)
      and target is some(bid)
      and not is_barred(old db, sale_id, bid.bidder_id))
  claim if succeeds and target is some(bid) {
    has_struck_all(old db, db, sale_id, bid.bidder_id)
      and may_strike(db, (old tx).user_id, sale_id)
      and every id: Text {
        is_barred(db, sale_id, id) == (id == bid.bidder_id or is_barred(old db, sale_id, id))
      }
  }

  claim if succeeds and ledger.is_sound(old db) { ledger.is_sound(db) }

  spec before = db
  var sale = access.sale(db, tx.user_id, sale_id, :strike)
  bidder_id = copy saved_bid(db, sale_id, bid_number).bidder_id
  if not sale.barred_ids.add(bidder_id) {
    fail calls.invalid("That bidder has already been barred.")
  }

  held = access.held_bids_in(db, bidder_id, sale_id)
  strike_all(edit db, db.bids.all_with_key(it => it.bidder_and_sale, (bidder_id, sale_id)).keys())
  if held.map(bid => bid.round_start()).min() is some(start) {
    strike_answers(edit db, sale_id, start)
  }

  db.maximums.remove((sale_id, bidder_id))
  finish(edit db, edit tx, sale_id, sale, bid_mail.bar_notice(bidder_id))
  prove if ledger.is_sound(before) { ledger.is_sound(db) } by {
    ledger.striking_bids(before, db, sale_id)
  }
}

spec fn may_strike(db: State, user_id: Str, sale_id: Str) -> Bool {
  db.sales.row(sale_id) is some(sale) and sale.seller_id == user_id and sale.closed_at is none
}

spec fn is_barred(db: State, sale_id: Str, person_id: Text) -> Bool {
  db.sales.row(sale_id) is some(sale) and sale.barred_ids.has(person_id)
}

// That bidder's bids in that sale are struck out, and no other bid has changed.
spec fn has_struck_all(before: State, after: State, sale_id: Text, bidder_id: Text) -> Bool {
  every id: Text, number: Int {
    if before.bids.row((id, number)) is some(bid) and id == sale_id and bid.bidder_id == bidder_id {
      after.bids.row((id, number)) == Bid { ..bid, is_struck: true }
    } else {
      after.bids.row((id, number)) == before.bids.row((id, number))
    }
  }
}

// Strikes out the automatic bids from this number on, since any may have answered a struck bid.
fn strike_answers(edit db: State, sale_id: Text, start: Int) {
  keys = db.bids.all().under(sale_id).from((sale_id, start)).keys()
  strike_all(edit db, keys.filter(key => {
    db.bids.get(key) is some(bid) and bid.origin is :automatic(_) and not bid.is_struck
  }))
}

fn strike_all(edit db: State, keys: [(Text, Int)]) {
  for done, key in keys {
    invariant every id: Text, number: Int {
      if (old db).bids.row((id, number)) is some(bid) and keys[..done].has((id, number)) {
        db.bids.row((id, number)) == Bid { ..bid, is_struck: true }
      } else {
        db.bids.row((id, number)) == (old db).bids.row((id, number))
      }
    }

    _ = db.bids.update(key, bid => { bid.is_struck = true })
  }
}

// Brings a sale up to date with the bids that have just been struck out, and has its maximums bid
// afresh.
fn finish(edit db: State, edit tx: Tx, sale_id: Text, sale: Sale, notice: Notice) {
  struck = Sale { ..sale, best_bids: best_bids(db, sale_id), strike_count: sale.strike_count + 1 }
  db.sales.put(sale_id, struck)
  bidding.answer(edit db, tx, sale_id)
  later = bidding.saved_sale(db, sale_id)
  bid_mail.announce_strike(edit db, edit tx, sale_id, sale, later, notice)
}

fn saved_bid(db: State, sale_id: Str, number: Int) -> Bid {
  db.bids.get((sale_id, number)) else fail calls.not_found("There's no such bid.")
}

// Each lot's highest bid that isn't struck out.
fn best_bids(db: State, sale_id: Text) -> Map<Lot, Bid> {
  claim ledger.are_among(db, sale_id, result) and ledger.are_unbeaten(db, sale_id, result)

  var best = Map<Lot, Bid>()
  for row in db.bids.all().under(sale_id) {
    invariant ledger.are_among(db, sale_id, best)
    invariant every number: Int {
      if db.bids.row((sale_id, number)) is some(bid)
          and not _rest.rows_left().has((sale_id, number)) {
        bid.is_struck or bid.amount <= (best.get(bid.lot)?.amount else 0)
      }
    }

    bid = row.value()
    if not bid.is_struck and bid.amount > (best.get(bid.lot)?.amount else 0) { best[bid.lot] = bid }
  }

  best
}
