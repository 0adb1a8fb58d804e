import ./examples { arm, controller, welding_cell }
import ./sale { Bid }

// The welding cell's parts are worth $1,200, $300 and $500 as scrap.
fn placed(best: [(Str, Lot, Amount)], maximums: [(Str, Lot, Amount)]) -> List<Text> {
  var sale = Sale { seller_id: "ann", listing: welding_cell(), opened_at: Moment.epoch() }
  for i, (bidder_id, lot, amount) in best {
    sale.accept(Bid { number: i + 1, lot, amount, bidder_id, bidder_number: 1, at: Moment.epoch() })
  }

  offers = maximums.map(((buyer_id, lot, amount)) => Offer { buyer_id, lot, amount })
  due(sale, offers).map(offer => "{offer.buyer_id} {offer.amount}")
}

test "a maximum places nothing if it's winning already, or can't beat the best bid" {
  expect placed([], []) == []
  expect placed([("bo", arm, 1_500)], [("bo", arm, 5_000)]) == []
  expect placed([("di", arm, 5_000)], [("bo", arm, 5_000), ("cy", arm, 4_000)]) == []
}

test "lower maximums are bid in full, lowest first, and only the earliest of equal ones" {
  maximums: List<(Str, Lot, Amount)> = [
    ("bo", arm, 4_000),
    ("cy", arm, 9_000),
    ("di", arm, 3_000),
    ("ed", arm, 4_000),
  ]
  expect placed([("ed", arm, 1_500)], maximums) == ["di 3000", "bo 4000", "cy 4001"]
}

test "the earliest of the highest is bid in full, even against the best bidder" {
  expect placed([(each("bo", "cy"), arm, 1_500)], [("bo", arm, 5_000), ("cy", arm, 5_000)])
    == ["bo 5000"]
}

test "the highest maximum bids at least the scrap value" {
  expect placed([("bo", arm, 100)], [("bo", arm, 5_000)]) == ["bo 1200"]
  expect placed([("bo", :whole, 100)], [("bo", :whole, 5_000)]) == ["bo 2000"]
}

test "the losing side is bid in full, and the winning side adds what it needs" {
  best: List<(Str, Lot, Amount)> = [("bo", arm, 1_500), ("cy", :whole, 2_500)]
  expect placed(best, [("bo", arm, 5_000), ("cy", :whole, 5_800)]) == ["bo 5000", "cy 5800"]
  expect placed(best, [("bo", arm, 5_000), ("cy", :whole, 5_799)]) == ["cy 5799", "bo 5000"]
  expect placed(best, [("bo", arm, 5_000), ("cy", :whole, 3_000)]) == ["cy 3000", "bo 2201"]
}

test "parts share from where step 1 leaves them, in one bid each" {
  best: List<(Str, Lot, Amount)> = [
    ("bo", arm, 1_500),
    ("di", controller, 1),
    ("ed", :whole, 3_000),
  ]
  expect placed(best, [("bo", arm, 5_000), ("cy", arm, 2_000), ("di", controller, 900)])
    == ["cy 2000", "bo 2101", "di 400"]
}

test "the parts can add up to more than a bid can be" {
  best: List<(Str, Lot, Amount)> = [("bo", arm, 1), ("di", controller, 1), ("cy", :whole, 1)]
  most: Amount = 100_000_000
  expect placed(best, [("bo", arm, most), ("di", controller, most), ("cy", :whole, most)])
    == ["cy 100000000", "bo 50000201", "di 49999300"]
}
