// Why a change that adds or strikes out several bids at once keeps `State.rules`. None of this
// runs.
import server/backend { Tx }
import ./bid_saving
import ./ledger
import ./roles { Role }
import ./sale { Bid }
import ./sale_rules
import ./state { State }

// Each saved bid stays or is struck out, and each new one is unstruck and in a sale that existed.
pub spec fn only_strikes_and_adds(before: State, after: State) -> Bool {
  every id: Text, n: Int {
    if before.bids.row((id, n)) is some(bid) {
      after.bids.row((id, n)) == bid or after.bids.row((id, n)) == Bid { ..bid, is_struck: true }
    } else if after.bids.row((id, n)) is some(added) {
      not added.is_struck and before.sales.row(id) is not none
    }
  }
}

pub proof fn sound_ledgers_keep_best_bids(before: State, after: State) {
  require ledger.is_sound(before) and ledger.is_sound(after)
  require only_strikes_and_adds(before, after)
  claim sale_rules.bids_beat_the_best(before, after)
  claim sale_rules.bids_become_the_best(before, after)
  claim sale_rules.best_bids_only_rise(before, after)
  claim sale_rules.best_bids_were_placed(before, after)
}

// Each new bid is in this sale, and is either the user's own or one that a maximum allows.
pub spec fn adds_allowed_bids(before: State, after: State, tx: Tx, sale_id: Text) -> Bool {
  before.sales.row(sale_id) is some(sale) and every id: Text, n: Int {
    if before.bids.row((id, n)) is none and after.bids.row((id, n)) is some(bid) {
      id == sale_id
        and if bid.origin is :by_hand {
          bid.bidder_id == tx.user_id
            and tx.role < Role.staff.rank()
            and bid.bidder_id != sale.seller_id
            and not sale.barred_ids.has(bid.bidder_id)
        } else {
          bid_saving.maximum_allows(after, tx, id, sale, bid_saving.offer_of(bid))
        }
    }
  }
}

pub proof fn allowed_bids_keep_the_rules(before: State, after: State, tx: Tx, sale_id: Text) {
  require adds_allowed_bids(before, after, tx, sale_id)
  claim sale_rules.bids_are_own(before, after, tx.user_id)
  claim sale_rules.staff_place_no_bids(before, after, tx.role, tx.members)
  claim sale_rules.the_barred_place_no_bids(before, after)
  claim sale_rules.automatic_bids_are_within_maximums(before, after)
}
