// Setting a maximum, and the ways in which one ends.
import calls
import server/backend { Tx }
import ../share/contest { Lot }
import ../share/money { Amount, dollars }
import ./access
import ./allowances
import ./bid_saving { Defeat }
import ./pausing
import ./roles
import ./sale { Maximum, Sale }
import ./state { State }

// Sets or changes a maximum with no new bid. Like a bid, it's judged by the sale as it's saved now.
export mutation set(
  edit db: State,
  edit tx: Tx,
  sale_id: Text,
  lot: Lot,
  maximum: Amount,
) -> Defeat? {
  claim if succeeds { has_set(old db, db, (old tx).user_id, sale_id, lot, maximum) }

  sale = access.sale(db, tx.user_id, sale_id, :bid(roles.with_rank(tx.role)))
  pausing.check_not_paused(tx, sale)
  if not access.held_bids_in(db, tx.user_id, sale_id).any(bid => bid.lot == lot) {
    refuse("Place a bid along with your maximum.")
  }

  allowances.check_some_left(db, tx, :bids)
  save(edit db, tx.user_id, sale_id, lot, maximum)
  bid_saving.follow_up(edit db, edit tx, sale_id, sale, lot)
}

pub spec fn is_valid(
  db: State,
  buyer_id: Text,
  sale_id: Text,
  sale: Sale,
  lot: Lot,
  amount: Amount,
) -> Bool {
  amount > (sale.best_bids.get(lot)?.amount else 0)
    and amount >= lot.scrap_in(sale.listing)
    and every other: Lot {
      if amount_of(db, buyer_id, sale_id, other) is not none {
        (other is :whole) == (lot is :whole)
      }
    }
}

// That buyer's maximum for that lot is now this, and no other has changed.
pub spec fn has_set(
  before: State,
  after: State,
  buyer_id: Text,
  sale_id: Text,
  lot: Lot,
  amount: Amount?,
) -> Bool {
  after.maximums.differs_only_at(before.maximums, (sale_id, buyer_id)) and every other: Lot {
    amount_of(after, buyer_id, sale_id, other)
      == if other == lot { amount } else { amount_of(before, buyer_id, sale_id, other) }
  }
}

spec fn amount_of(db: State, buyer_id: Text, sale_id: Text, lot: Lot) -> Amount? {
  db.maximums.row((sale_id, buyer_id))?.get(lot)?.amount
}

// Saves a maximum for someone who may bid and has a bid on this lot, or says why it can't be.
pub fn save(edit db: State, buyer_id: Str, sale_id: Str, lot: Lot, amount: Amount) {
  claim if (old db).sales.row(sale_id) is some(saved) {
    succeeds == is_valid(old db, buyer_id, sale_id, saved, lot, amount)
  }

  sale = bid_saving.saved_sale(db, sale_id)
  (best, scrap) = (sale.best_amount(lot), lot.scrap_in(sale.listing))
  if amount <= best {
    refuse("Your maximum has to be higher than the bid of {dollars(best)}.")
  }

  if amount < scrap {
    refuse("Your maximum has to reach the scrap value of {dollars(scrap)}.")
  }

  var own = access.own_maximums_in(db, buyer_id, sale_id)
  if own.any((other, _) => other.side() != lot.side()) {
    others = if lot is :whole { "those for the parts" } else { "the one for the whole cell" }
    refuse("Your maximums in a sale have to be on one side, so first remove {others}.")
  }

  own[lot] = Maximum { amount, turn: latest_turn(db, sale_id) + 1 }
  db.maximums.put((sale_id, buyer_id), own)
}

fn refuse(reason: Str) { fail calls.invalid(reason, field: "maximum") }

fn latest_turn(db: State, sale_id: Str) -> Int {
  var latest = 0
  for row in db.maximums.all().under(sale_id) {
    for _, maximum in row.value() { latest = max(latest, maximum.turn) }
  }

  latest
}

// This changes no bid, so no automatic bid can be due.
export mutation remove(edit db: State, edit tx: Tx, sale_id: Text, lot: Lot) {
  claim succeeds == ((old db).sales.row(sale_id) is some(sale) and sale.closed_at is none)
  claim if succeeds { has_set(old db, db, (old tx).user_id, sale_id, lot, none) }
  claim identical(db.bids, (old db).bids)

  _ = access.sale(db, tx.user_id, sale_id, :remove_maximum)
  end(edit db, tx.user_id, sale_id, lot)
}

// Returns whether there was one.
pub fn end(edit db: State, buyer_id: Str, sale_id: Str, lot: Lot) -> ignorable Bool {
  var own = access.own_maximums_in(db, buyer_id, sale_id)
  if own.swap_remove(lot) is none { return false }
  if own.is_empty() {
    db.maximums.remove((sale_id, buyer_id))
  } else {
    db.maximums.put((sale_id, buyer_id), own)
  }

  true
}

// Call this after disabling someone, or changing their role.
pub fn end_if_unable_to_bid(edit db: State, tx: Tx, person_id: Str) {
  claim every sale_id: Text, id: Text {
    if id == person_id and not access.account_may_bid(tx, person_id) {
      db.maximums.row((sale_id, id)) is none
    } else {
      identical(db.maximums.row((sale_id, id)), (old db).maximums.row((sale_id, id)))
    }
  }

  if access.account_may_bid(tx, person_id) { return }
  keys = db.maximums.all_with_key(it => it.buyer, person_id).keys()
  for done, key in keys {
    invariant every sale_id: Text, id: Text {
      if keys[..done].has((sale_id, id)) {
        db.maximums.row((sale_id, id)) is none
      } else {
        identical(db.maximums.row((sale_id, id)), (old db).maximums.row((sale_id, id)))
      }
    }

    db.maximums.remove(key)
  }
}
