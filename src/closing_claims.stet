// The harm that closing a sale must never do, whatever the rule for choosing winners is. None of
// this runs. That a best bid is kept under its own lot is proved in ledger.stet.
import ../share/contest { Award }
import ./ledger
import ./outcome
import ./sale { Bid, Sale }
import ./state { State }

// ## Promises

pub proof fn nobody_buys_a_part_of_a_cell_that_went_whole(sale: Sale) {
  require every lot, best in sale.best_bids { best.lot == lot }

  spec won = sale.winning_bids()
  claim if won.any(bid => bid.lot is :whole) { won.size == 1 }
}

pub proof fn no_lot_is_won_twice(sale: Sale) {
  require every lot, best in sale.best_bids { best.lot == lot }

  spec won = outcome.winning_bids(sale)
  claim every j in 0..won.size {
    every i in 0..j { won[i].lot != won[j].lot }
  }

  parts_are_won_once(sale, outcome.positions(sale))
}

pub proof fn no_outbid_bid_wins(sale: Sale) {
  require every lot, best in sale.best_bids { best.lot == lot }
  claim every bid in sale.winning_bids() { sale.best_bids.get(bid.lot) == bid }
}

// This goes by the bids as they're saved, and not by the sale's copies of them.
pub proof fn no_struck_bid_or_barred_bidder_wins(db: State, id: Text, sale: Sale) {
  require ledger.is_sound(db) and identical(db.sales.row(id), some(sale))
  claim every bid in sale.winning_bids() {
    db.bids.row((id, bid.number)) == bid
      and not bid.is_struck
      and not sale.barred_ids.has(bid.bidder_id)
  }
}

// What the winners owe, with the scrap, is the price that the seller was shown.
pub proof fn the_money_adds_up(sale: Sale) {
  require sale.closed_at is not none

  spec contest = sale.contest()
  spec awards = contest.awards()
  claim sale.winning_bids().sum(bid => bid.amount) + awards.sum(scrap_price) == contest.proceeds()

  prove contest.parts_total() == outcome.parts_total(sale)
  if contest.leader() is :parts {
    bids_and_scrap_add_up(outcome.positions(sale), i => outcome.bid_over_scrap(sale, i), awards)
    prove awards.sum(award => award.price) == contest.parts_total()
  }
}

// ## Steps toward them

spec fn scrap_price(award: Award) -> Int {
  if award.is_scrapped { award.price } else { 0 }
}

// For `the_money_adds_up`. Each part's price is a bid or its scrap value, so the totals agree too.
proof fn bids_and_scrap_add_up(positions: [Int], bid_at: fn(Int) -> Bid?, awards: [Award]) {
  require positions.size == awards.size
  require every i, award in awards {
    (bid_at(positions[i])?.amount else 0) + scrap_price(award) == award.price
  }

  claim positions.filter_map(bid_at).sum(bid => bid.amount) + awards.sum(scrap_price)
    == awards.sum(award => award.price)

  last = awards.size - 1
  if last >= 0 {
    bids_and_scrap_add_up(positions[..last], bid_at, awards[..last])
  }
}

// For `no_lot_is_won_twice`. Each position adds at most one winning bid, which is for that part.
proof fn parts_are_won_once(sale: Sale, positions: [Int]) {
  require every lot, best in sale.best_bids { best.lot == lot }
  require every i, position in positions { position == i }

  spec won = positions.filter_map(i => outcome.bid_over_scrap(sale, i))
  claim every bid in won { bid.lot is :part(position) and position < positions.size }
  claim every j in 0..won.size {
    every i in 0..j { won[i].lot != won[j].lot }
  }

  if positions.size > 0 { parts_are_won_once(sale, positions[..positions.size - 1]) }
}
