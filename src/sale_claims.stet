// The harm that closing a sale must never do, whatever the rule for choosing winners is. None of
// this runs. That a best bid is kept under its own lot is proved in ledger.stet.
import ../share/contest { Award }
import ./download { Row }
import ./ledger
import ./outcome
import ./sale { Bid, Sale }
import ./state { State }

pub proof fn nobody_buys_a_part_of_a_cell_that_went_whole(sale: Sale) {
  require every lot, best in sale.best_bids { best.lot == lot }

  spec won = sale.winning_bids()
  claim if won.any(bid => bid.lot is :whole) { won.size == 1 }
}

pub proof fn no_outbid_bid_wins(sale: Sale) {
  require every lot, best in sale.best_bids { best.lot == lot }
  claim every bid in sale.winning_bids() { sale.best_bids.get(bid.lot) == bid }
}

// This goes by the bids as they're saved, and not by the sale's copies of them.
pub proof fn no_struck_bid_or_barred_bidder_wins(db: State, id: Text, sale: Sale) {
  require ledger.is_sound(db) and identical(db.sales.row(id), some(sale))
  claim every bid in sale.winning_bids() {
    db.bids.row((id, bid.number)) == bid
      and not bid.is_struck
      and not sale.barred_ids.has(bid.bidder_id)
  }
}

// What the winners owe, with the scrap, is the price that the seller was shown.
pub proof fn the_money_adds_up(sale: Sale) {
  require sale.closed_at is not none

  spec contest = sale.contest()
  spec awards = contest.awards()
  claim sale.winning_bids().sum(bid => bid.amount) + awards.sum(scrap_price) == contest.proceeds()

  prove contest.parts_total() == outcome.parts_total(sale)
  if contest.leader() is :parts {
    paid_and_scrapped(outcome.positions(sale), i => outcome.bid_over_scrap(sale, i), awards)
    prove awards.sum(award => award.price) == contest.parts_total()
  }
}

spec fn scrap_price(award: Award) -> Int {
  if award.is_scrapped { award.price } else { 0 }
}

proof fn paid_and_scrapped(positions: [Int], bid_at: fn(Int) -> Bid?, awards: [Award]) {
  require positions.size == awards.size
  require every i, award in awards {
    (bid_at(positions[i])?.amount else 0) + scrap_price(award) == award.price
  }

  claim positions.filter_map(bid_at).sum(bid => bid.amount) + awards.sum(scrap_price)
    == awards.sum(award => award.price)

  last = awards.size - 1
  if last >= 0 { paid_and_scrapped(positions[..last], bid_at, awards[..last]) }
}

// A file with a row for each bid marks every winning bid, and the amounts that it marks add up to
// what the winners owe.
pub proof fn won_rows_add_up(db: State, id: Text, sale: Sale, rows: [Row]) {
  require ledger.is_sound(db) and identical(db.sales.row(id), some(sale))
  require rows.size == sale.bid_count
  require every i, row in rows { download.shows(row, db, id, sale, i + 1) }

  spec won = outcome.winning_bids(sale)
  claim every i, row in rows { row.number == i + 1 }
  claim every bid in won {
    1 <= bid.number <= rows.size and rows[bid.number - 1].result is :won
  }

  claim rows.sum(amount_won) == won.sum(bid => bid.amount)

  no_struck_bid_or_barred_bidder_wins(db, id, sale)
  prove every bid in won {
    db.bids.row((id, bid.number)) == bid and 1 <= bid.number <= rows.size
  }

  no_lot_is_won_twice(sale)
  prove every j in 0..won.size {
    every i in 0..j { won[i].number != won[j].number }
  }

  prove every i, row in rows {
    (row.result is :won) == won.any(bid => bid.number == i + 1) and every bid in won {
      if bid.number == i + 1 { bid.amount == row.amount }
    }
  }

  rows_match_bids(rows, won)
}

spec fn amount_won(row: Row) -> Int {
  if row.result is :won { row.amount } else { 0 }
}

pub proof fn no_lot_is_won_twice(sale: Sale) {
  require every lot, best in sale.best_bids { best.lot == lot }

  spec won = outcome.winning_bids(sale)
  claim every j in 0..won.size {
    every i in 0..j { won[i].lot != won[j].lot }
  }

  parts_are_won_once(sale, outcome.positions(sale))
}

proof fn parts_are_won_once(sale: Sale, positions: [Int]) {
  require every lot, best in sale.best_bids { best.lot == lot }
  require every i, position in positions { position == i }

  spec won = positions.filter_map(i => outcome.bid_over_scrap(sale, i))
  claim every bid in won { bid.lot is :part(position) and position < positions.size }
  claim every j in 0..won.size {
    every i in 0..j { won[i].lot != won[j].lot }
  }

  if positions.size > 0 { parts_are_won_once(sale, positions[..positions.size - 1]) }
}

proof fn rows_match_bids(rows: [Row], won: [Bid]) {
  require every j in 0..won.size {
    every i in 0..j { won[i].number != won[j].number }
  }

  require every i, row in rows {
    (row.result is :won) == won.any(bid => bid.number == i + 1) and every bid in won {
      if bid.number == i + 1 { bid.amount == row.amount }
    }
  }

  claim rows.sum(amount_won) == sum_through(won, rows.size)

  if rows.size > 0 {
    rows_match_bids(rows[..rows.size - 1], won)
    one_more_number(won, rows.size, rows[rows.size - 1].amount)
  }
}

// What the bids that are numbered from 1 to `last` add up to.
spec fn sum_through(bids: [Bid], last: Int) -> Int {
  bids.sum(bid => if 1 <= bid.number <= last { bid.amount } else { 0 })
}

proof fn one_more_number(bids: [Bid], number: Int, amount: Int) {
  require every j in 0..bids.size {
    every i in 0..j { bids[i].number != bids[j].number }
  }

  require number >= 1 and every bid in bids {
    if bid.number == number { bid.amount == amount }
  }

  claim sum_through(bids, number) - sum_through(bids, number - 1)
    == if bids.any(bid => bid.number == number) { amount } else { 0 }

  if bids.size > 0 { one_more_number(bids[..bids.size - 1], number, amount) }
}
