// These spoil the saved rows on purpose. No mutation can, so nothing else would notice if what
// counts as sound were weakened.
import tasks
import ../share/money { Amount }
import ./examples { welding_cell }

// Bo (Bidder 1) bids $900 for the arm, Cy (Bidder 2) outbids him, and Bo bids for the whole cell.
// In another sale Cy is Bidder 1.
fn passes_after(spoil: fn(edit State)) -> Bool {
  var db = State {}
  add_sale(edit db, "other", [bid_of(1, "cy", 1, :whole, 100)], bidder_count: 1)
  bids = [
    bid_of(1, "bo", 1, :part(0), 900),
    bid_of(2, "cy", 2, :part(0), 950),
    bid_of(3, "bo", 1, :whole, 5_000),
  ]
  add_sale(edit db, "cell", bids, bidder_count: 2)
  spoil(edit db)
  passes_audit(db)
}

fn bid_of(number: Int, bidder_id: Str, bidder_number: Int, lot: Lot, amount: Amount) -> Bid {
  Bid { number, lot, amount, bidder_id, bidder_number, at: Moment.epoch() }
}

fn add_sale(edit db: State, id: Str, bids: [Bid], bidder_count: Int) {
  for bid in bids { db.bids.insert((id, bid.number), bid) }
  db.sales.insert(id, Sale {
    seller_id: "ann",
    listing: welding_cell(),
    opened_at: Moment.epoch(),
    best_bids: Map.of(bids, bid => (bid.lot, bid)),
    bid_count: bids.size,
    bidder_count,
  })
}

fn passes_with_sale(spoil: fn(edit Sale)) -> Bool {
  passes_after(db => { expect db.sales.update("cell", spoil) })
}

// Spoils Bo's bid for the arm, of which the sale has no copy.
fn passes_with_bid(spoil: fn(edit Bid)) -> Bool {
  passes_after(db => { expect db.bids.update(("cell", 1), spoil) })
}

test "sound rows pass the audit" {
  expect passes_audit(State {})
  expect passes_after(db => add_sale(edit db, "quiet", [], bidder_count: 0))
}

test "a count that's too high or too low fails the audit" {
  slip = each(-1, 1)
  expect not passes_with_sale(sale => { sale.bid_count += slip })
  expect not passes_with_sale(sale => { sale.bidder_count += slip })
}

test "a bid that's missing, misnumbered or for nothing on sale fails the audit" {
  expect not passes_after(db => db.bids.remove(("cell", 1)))
  expect not passes_after(db => db.sales.remove("cell"))
  expect not passes_with_bid(bid => { bid.number = 2 })
  expect not passes_after(db => {
    add_sale(edit db, "odd", [bid_of(1, "bo", 1, :part(3), 900)], bidder_count: 1)
  })
}

test "two people with one number fail the audit, and so does one person with two" {
  expect not passes_with_bid(bid => { bid.bidder_id = "di" })
  expect not passes_after(db => {
    bids = [bid_of(1, "bo", 1, :whole, 900), bid_of(2, "bo", 2, :whole, 950)]
    add_sale(edit db, "odd", bids, bidder_count: 2)
  })
}

test "a best bid that isn't its lot's highest saved bid fails the audit" {
  expect not passes_with_bid(bid => { bid.amount = 951 })
  expect not passes_with_sale(sale => {
    sale.best_bids[:whole] = bid_of(3, "bo", 1, :whole, 5_001)
  })

  expect not passes_with_sale(sale => {
    sale.best_bids[:part(1)] = bid_of(2, "cy", 2, :part(0), 950)
  })

  expect not passes_with_sale(sale => sale.best_bids.clear())
}

test "a struck bid may be above the best, but fails the audit if it is the best" {
  expect passes_with_bid(bid => { (bid.amount, bid.is_struck) = (951, true) })
  struck = Bid { ..bid_of(3, "bo", 1, :whole, 5_000), is_struck: true }
  expect not passes_after(db => db.bids.put(("cell", 3), struck))
  expect not passes_after(db => {
    db.bids.put(("cell", 3), struck)
    expect db.sales.update("cell", sale => { sale.best_bids[:whole] = struck })
  })
}

test "two equal bids for a lot fail the audit, unless one is struck out" {
  expect not passes_with_bid(bid => { bid.amount = 950 })
  expect passes_with_bid(bid => { (bid.amount, bid.is_struck) = (950, true) })
}

test "a bid that's lower than an earlier one for its lot fails the audit" {
  expect not passes_after(db => {
    amounts: List<Amount> = [900, 899, 950]
    add_sale(
      edit db,
      "odd",
      List.filled_by(3, i => bid_of(i + 1, "bo", 1, :whole, amounts[i])),
      bidder_count: 1,
    )
  })
}

test "a barred bidder's bid that isn't struck out fails the audit" {
  expect not passes_with_sale(sale => { expect sale.barred_ids.add("cy") })
}

test "the audit of 40,000 bids in 400 sales needs under 1 MB beside them" {
  var db = State {}
  for sale in 0..400 {
    bids = List.filled_by(100, i => {
      bid_of(i + 1, "bidder {i}", i + 1, :whole, Amount.of(i + 1) else never)
    })

    add_sale(edit db, "sale {sale}", bids, bidder_count: 100)
  }

  expect tasks.isolated(limits: tasks.Limits { memory: 1 << 20 }, () => passes_audit(db))
}
