// What a whole download promises, given what `download.batch` claims of a row. None of this runs.
import ./closing_claims { no_lot_is_won_twice, no_struck_bid_or_barred_bidder_wins }
import ./download { Row }
import ./ledger
import ./outcome
import ./sale { Bid, Sale }
import ./state { State }

// ## The promise

// A file with a row for each bid marks every winning bid, and the amounts that it marks add up to
// what the winners owe.
pub proof fn won_rows_add_up(db: State, id: Text, sale: Sale, rows: [Row]) {
  require ledger.is_sound(db) and identical(db.sales.row(id), some(sale))
  require rows.size == sale.bid_count
  require every i, row in rows { download.shows(row, db, id, sale, i + 1) }

  spec won = outcome.winning_bids(sale)
  claim every i, row in rows { row.number == i + 1 }
  claim every bid in won {
    1 <= bid.number <= rows.size and rows[bid.number - 1].result is :won
  }

  claim rows.sum(amount_won) == won.sum(bid => bid.amount)

  no_struck_bid_or_barred_bidder_wins(db, id, sale)
  prove every bid in won {
    db.bids.row((id, bid.number)) == bid and 1 <= bid.number <= rows.size
  }

  no_lot_is_won_twice(sale)
  prove have_distinct_numbers(won)
  prove mark_just(rows, won)
  marked_rows_sum_to_their_bids(rows, won)
}

spec fn amount_won(row: Row) -> Int {
  if row.result is :won { row.amount } else { 0 }
}

// ## Steps toward it

spec fn have_distinct_numbers(bids: [Bid]) -> Bool {
  every j in 0..bids.size {
    every i in 0..j { bids[i].number != bids[j].number }
  }
}

// A row is marked "Won" just when one of these bids has its number, and it then has that amount.
spec fn mark_just(rows: [Row], won: [Bid]) -> Bool {
  every i, row in rows {
    (row.result is :won) == won.any(bid => bid.number == i + 1) and every bid in won {
      if bid.number == i + 1 { bid.amount == row.amount }
    }
  }
}

// The rows that are marked "Won" add up to the winning bids that they cover. The two lists are in
// different orders, so this goes a row at a time.
proof fn marked_rows_sum_to_their_bids(rows: [Row], won: [Bid]) {
  require have_distinct_numbers(won)
  require mark_just(rows, won)
  claim rows.sum(amount_won) == sum_through(won, rows.size)

  if rows.size > 0 {
    marked_rows_sum_to_their_bids(rows[..rows.size - 1], won)
    next_number_adds_its_bid(won, rows.size, rows[rows.size - 1].amount)
  }
}

// What the bids that are numbered from 1 to `last` add up to.
spec fn sum_through(bids: [Bid], last: Int) -> Int {
  bids.sum(bid => if 1 <= bid.number <= last { bid.amount } else { 0 })
}

// What one more row adds to `sum_through`: the bid with its number, if there is one.
proof fn next_number_adds_its_bid(bids: [Bid], number: Int, amount: Int) {
  require have_distinct_numbers(bids)
  require number >= 1 and every bid in bids {
    if bid.number == number { bid.amount == amount }
  }

  claim sum_through(bids, number) - sum_through(bids, number - 1)
    == if bids.any(bid => bid.number == number) { amount } else { 0 }

  if bids.size > 0 {
    next_number_adds_its_bid(bids[..bids.size - 1], number, amount)
  }
}
