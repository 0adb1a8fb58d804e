// What a seller can do about a bad bid. It stays in the history, and counts for nothing.
import calls
import server/backend { Tx }
import ../share/contest { Lot }
import ./access
import ./allowance_rules { has_no_bids_left, one_if_by_hand }
import ./allowances
import ./bid_mail { Notice }
import ./bid_saving
import ./ledger
import ./maximums
import ./pausing
import ./rule_lemmas
import ./sale { Bid, Sale }
import ./state { State }

// This takes no `Seen`, since a bid's lot, amount and bidder never change.
export mutation strike(edit db: State, edit tx: Tx, sale_id: Text, bid_number: Int) {
  // The rules would all hold if nothing were struck out, or the wrong bid.
  spec key = (sale_id, bid_number)
  claim succeeds
    == (may_strike(old db, old tx, sale_id)
      and (old db).bids.row(key)?.is_struck == false
      and not has_no_bids_left(old db, (old tx).user_id, (old tx).now))
  claim if succeeds and (old db).bids.row(key) is some(was) {
    has_struck(
      old db,
      db,
      sale_id,
      (number, bid) => number == bid_number or falls_with(was, number, bid),
    )
      and maximums.has_set(old db, db, was.bidder_id, sale_id, was.lot, none)
      and may_strike(db, old tx, sale_id)
      and every id: Text { is_barred(db, sale_id, id) == is_barred(old db, sale_id, id) }
  }

  claim if succeeds and ledger.is_sound(old db) { ledger.is_sound(db) }

  sale = access.sale(db, tx.user_id, sale_id, :strike)
  pausing.check_not_paused(tx, sale)
  bid = saved_bid(db, sale_id, bid_number)
  if bid.is_struck { fail calls.invalid("That bid has already been struck out.") }
  allowances.check_may_strike(db, tx)
  had_maximum = maximums.end(edit db, bid.bidder_id, sale_id, bid.lot)
  strike_out(edit db, tx, sale_id, sale, Sweep {
    target: :bid(bid_number),
    automatic_from: bid.first_placed_with(),
  })

  announce(edit db, edit tx, sale_id, sale, bid_mail.strike_notice(sale, bid, had_maximum))
  proof rule_lemmas.allowed_bids_keep_the_rules(old db, db, tx, sale_id)
}

// Bars whoever placed this bid from the sale, and strikes out all of their bids in it.
export mutation bar(edit db: State, edit tx: Tx, sale_id: Text, bid_number: Int) {
  spec target = (old db).bids.row((sale_id, bid_number))
  claim succeeds
    == (may_strike(old db, old tx, sale_id)
      and target is some(bid)
      and not is_barred(old db, sale_id, bid.bidder_id)
      and not has_no_bids_left(old db, (old tx).user_id, (old tx).now))
  claim if succeeds and target is some(bid) {
    has_struck(
      old db,
      db,
      sale_id,
      (number, other) => falls_in_bar(old db, sale_id, bid.bidder_id, number, other),
    )
      and db.maximums.row((sale_id, bid.bidder_id)) is none
      and db.maximums.differs_only_at((old db).maximums, (sale_id, bid.bidder_id))
      and may_strike(db, old tx, sale_id)
      and every id: Text {
        is_barred(db, sale_id, id) == (id == bid.bidder_id or is_barred(old db, sale_id, id))
      }
  }

  claim if succeeds and ledger.is_sound(old db) { ledger.is_sound(db) }

  var sale = access.sale(db, tx.user_id, sale_id, :strike)
  pausing.check_not_paused(tx, sale)
  bidder_id = copy saved_bid(db, sale_id, bid_number).bidder_id
  if not sale.barred_ids.add(bidder_id) {
    fail calls.invalid("That bidder has already been barred.")
  }

  allowances.check_may_strike(db, tx)
  automatic_from = start_of_held_bids(db, sale_id, bidder_id)
  db.maximums.remove((sale_id, bidder_id))
  strike_out(edit db, tx, sale_id, sale, Sweep { target: :bidder(bidder_id), automatic_from })
  announce(edit db, edit tx, sale_id, sale, bid_mail.bar_notice(bidder_id))
  proof rule_lemmas.allowed_bids_keep_the_rules(old db, db, tx, sale_id)
}

// A seller who is disabled is signed out, but a call of theirs may already be on its way.
spec fn may_strike(db: State, tx: Tx, sale_id: Str) -> Bool {
  db.sales.row(sale_id) is some(sale)
    and sale.seller_id == tx.user_id
    and sale.closed_at is none
    and tx.members.get(sale.seller_id)?.disabled != true
}

spec fn is_barred(db: State, sale_id: Str, person_id: Text) -> Bool {
  db.sales.row(sale_id) is some(sale) and sale.barred_ids.has(person_id)
}

// The sale's bids that `falls` picks are struck out. No other has changed, and any new ones are
// automatic.
spec fn has_struck(
  before: State,
  after: State,
  sale_id: Text,
  falls: fn(Int, Bid) -> Bool,
) -> Bool {
  every id: Text, number: Int {
    if before.bids.row((id, number)) is some(bid) and id == sale_id and falls(number, bid) {
      after.bids.row((id, number)) == Bid { ..bid, is_struck: true }
    } else {
      bid_saving.is_same_or_automatic(before, after, sale_id, (id, number))
    }
  }
}

spec fn falls_with(struck: Bid, number: Int, bid: Bid) -> Bool {
  bid.origin is :automatic(_) and number >= struck.first_placed_with()
}

spec fn falls_in_bar(db: State, sale_id: Text, bidder_id: Text, number: Int, bid: Bid) -> Bool {
  bid.bidder_id == bidder_id
    or (bid.origin is :automatic(_) and follows_a_held_bid(db, sale_id, bidder_id, number))
}

spec fn follows_a_held_bid(db: State, sale_id: Text, bidder_id: Text, number: Int) -> Bool {
  any n: Int {
    db.bids.row((sale_id, n)) is some(held)
      and held.bidder_id == bidder_id
      and not held.is_struck
      and number >= held.first_placed_with()
  }
}

// The number of this bidder's first unstruck bid, or of the first that was placed along with it.
fn start_of_held_bids(db: State, sale_id: Text, bidder_id: Text) -> Int? {
  claim every number: Int {
    (result is some(start) and number >= start)
      == follows_a_held_bid(db, sale_id, bidder_id, number)
  }

  access.held_bids_in(db, bidder_id, sale_id).map(bid => bid.first_placed_with()).min()
}

type Target = bid(Int) | bidder(Text)

// What's struck out. The automatic bids from a number on go too, since it may have set off any of
// them.
data Sweep { target: Target, automatic_from: Int? }

fn Sweep.takes(self, number: Int, bid: Bid) -> Bool {
  if bid.origin is :automatic(_) and @automatic_from is some(start) and number >= start {
    return true
  }

  match @target {
    :bid(struck) => number == struck
    :bidder(barred_id) => bid.bidder_id == barred_id
  }
}

// Strikes out those bids, brings the sale up to date, and has its remaining maximums bid afresh.
fn strike_out(edit db: State, tx: Tx, sale_id: Text, sale: Sale, sweep: Sweep) {
  proved require db.sales.row(sale_id) is some(saved)
    and identical(sale, Sale { ..saved, barred_ids: sale.barred_ids })
    and (every id in saved.barred_ids { sale.barred_ids.has(id) })
    and every id in sale.barred_ids { saved.barred_ids.has(id) or sweep.target == :bidder(id) }
  claim has_struck(old db, db, sale_id, (number, bid) => sweep.takes(number, bid))
  claim db.sales.differs_only_at((old db).sales, sale_id)
  claim db.sales.row(sale_id) is some(now)
    and identical(now, Sale {
      ..sale,
      best_bids: now.best_bids,
      bid_count: now.bid_count,
      bidder_count: now.bidder_count,
      strike_count: now.strike_count,
    })
    and now.strike_count > sale.strike_count
  claim rule_lemmas.adds_allowed_bids(old db, db, tx, sale_id)
  claim rule_lemmas.only_strikes_and_adds(old db, db)
  claim db.bids.sum_change((old db).bids, one_if_by_hand) == 0
  claim if ledger.is_sound(old db) { ledger.is_sound(db) }

  spec before = db
  mark_struck(edit db, sale_id, sweep)
  struck = Sale { ..sale, best_bids: best_bids(db, sale_id), strike_count: sale.strike_count + 1 }
  db.sales.put(sale_id, struck)
  prove if ledger.is_sound(before) { ledger.is_sound(db) } by {
    ledger.striking_bids(before, db, sale_id)
  }

  bid_saving.let_maximums_bid(edit db, tx, sale_id)
}

fn mark_struck(edit db: State, sale_id: Text, sweep: Sweep) {
  claim every id: Text, number: Int {
    if (old db).bids.row((id, number)) is some(bid) and id == sale_id and sweep.takes(number, bid) {
      db.bids.row((id, number)) == Bid { ..bid, is_struck: true }
    } else {
      db.bids.row((id, number)) == (old db).bids.row((id, number))
    }
  }

  claim adds_no_bid(old db, db)

  keys = db.bids.all().under(sale_id).keys()
  for done, key in keys {
    invariant adds_no_bid(old db, db)
    invariant every id: Text, number: Int {
      if (old db).bids.row((id, number)) is some(bid)
          and keys[..done].has((id, number))
          and sweep.takes(number, bid) {
        db.bids.row((id, number)) == Bid { ..bid, is_struck: true }
      } else {
        db.bids.row((id, number)) == (old db).bids.row((id, number))
      }
    }

    if db.bids.get(key) is some(bid) and not bid.is_struck and sweep.takes(key.1, bid) {
      db.bids.put(key, Bid { ..bid, is_struck: true })
    }
  }
}

spec fn adds_no_bid(before: State, after: State) -> Bool {
  after.bids.size() == before.bids.size()
    and after.bids.sum_change(before.bids, one_if_by_hand) == 0
}

fn announce(edit db: State, edit tx: Tx, sale_id: Text, earlier: Sale, notice: Notice) {
  later = bid_saving.saved_sale(db, sale_id)
  bid_mail.announce_strike(edit db, edit tx, sale_id, earlier, later, notice)
}

fn saved_bid(db: State, sale_id: Str, number: Int) -> Bid {
  db.bids.get((sale_id, number)) else fail calls.not_found("There's no such bid.")
}

// Each lot's highest bid that isn't struck out.
fn best_bids(db: State, sale_id: Text) -> Map<Lot, Bid> {
  claim ledger.are_among(db, sale_id, result) and ledger.are_unbeaten(db, sale_id, result)

  var best = Map<Lot, Bid>()
  for row in db.bids.all().under(sale_id) {
    invariant ledger.are_among(db, sale_id, best)
    invariant every number: Int {
      if db.bids.row((sale_id, number)) is some(bid)
          and not _rest.rows_left().has((sale_id, number)) {
        bid.is_struck or bid.amount <= (best.get(bid.lot)?.amount else 0)
      }
    }

    bid = row.value()
    if not bid.is_struck and bid.amount > (best.get(bid.lot)?.amount else 0) { best[bid.lot] = bid }
  }

  best
}
