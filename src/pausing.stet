// Only its seller closes a sale, so while they're disabled their open sales are paused.
//
// A change goes by the seller's account. A query can't read that, so `db.disabled` has a copy.
import calls
import server/backend { Tx }
import server/rules
import ./sale { Sale }
import ./state { database, State }

pub const refusal = "This sale is paused, so it isn't taking bids or questions."

// Call this in any change that adds a bid or a question.
pub fn check_not_paused(tx: Tx, sale: Sale) {
  if is_disabled(tx, sale.seller_id) { fail calls.forbidden(refusal) }
}

pub fn is_paused(db: State, sale: Sale) -> Bool {
  sale.closed_at is none and db.disabled.has(sale.seller_id)
}

fn is_disabled(tx: Tx, person_id: Str) -> Bool { tx.members.get(person_id)?.disabled == true }

// Call this after disabling or enabling someone.
pub fn copy_account(edit db: State, tx: Tx, person_id: Str) {
  claim db.disabled.has(person_id) == is_disabled(tx, person_id)

  if not is_disabled(tx, person_id) {
    db.disabled.remove(person_id)
  } else if not db.disabled.has(person_id) {
    db.disabled.put(person_id, true)
  }
}

// For the start, since another release may have disabled or enabled someone and kept no copy.
pub fn copy_all_accounts() {
  database.change(rules.no_caller(), (db, tx) => {
    tx.allow_when_full()
    for member in tx.members.list().items { copy_account(edit db, tx, member.id) }
  })
}
