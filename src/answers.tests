import ./examples { arm, controller, welding_cell }
import ./sale { Bid }

// The welding cell's parts are worth $1,200, $300 and $500 as scrap.
fn answer(best: [(Str, Lot, Amount)], maximums: [(Str, Lot, Amount)]) -> List<Text> {
  var sale = Sale { seller_id: "ann", listing: welding_cell(), opened_at: Moment.epoch() }
  for i, (bidder_id, lot, amount) in best {
    sale.accept(Bid { number: i + 1, lot, amount, bidder_id, bidder_number: 1, at: Moment.epoch() })
  }

  offers = maximums.map(((buyer_id, lot, amount)) => Offer { buyer_id, lot, amount })
  bids(sale, offers).map(offer => "{offer.buyer_id} {offer.amount}")
}

test "a maximum places nothing if it's winning already, or can't beat the best bid" {
  expect answer([], []) == []
  expect answer([("a", arm, 1_500)], [("a", arm, 5_000)]) == []
  expect answer([("c", arm, 5_000)], [("a", arm, 5_000), ("b", arm, 4_000)]) == []
}

test "lower maximums are bid in full, lowest first, and only the earliest of equal ones" {
  maximums: List<(Str, Lot, Amount)> = [
    ("a", arm, 4_000),
    ("b", arm, 9_000),
    ("c", arm, 3_000),
    ("d", arm, 4_000),
  ]
  expect answer([("d", arm, 1_500)], maximums) == ["c 3000", "a 4000", "b 4001"]
}

test "the earliest of the highest is bid in full, even against the best bidder" {
  expect answer([(each("a", "b"), arm, 1_500)], [("a", arm, 5_000), ("b", arm, 5_000)])
    == ["a 5000"]
}

test "the highest maximum bids at least the scrap value" {
  expect answer([("a", arm, 100)], [("a", arm, 5_000)]) == ["a 1200"]
  expect answer([("a", :whole, 100)], [("a", :whole, 5_000)]) == ["a 2000"]
}

test "the losing side is bid in full, and the winning side adds what it needs" {
  best: List<(Str, Lot, Amount)> = [("a", arm, 1_500), ("b", :whole, 2_500)]
  expect answer(best, [("a", arm, 5_000), ("b", :whole, 5_800)]) == ["a 5000", "b 5800"]
  expect answer(best, [("a", arm, 5_000), ("b", :whole, 5_799)]) == ["b 5799", "a 5000"]
  expect answer(best, [("a", arm, 5_000), ("b", :whole, 3_000)]) == ["b 3000", "a 2201"]
}

test "parts share from where step 1 leaves them, in one bid each" {
  best: List<(Str, Lot, Amount)> = [("a", arm, 1_500), ("c", controller, 1), ("d", :whole, 3_000)]
  expect answer(best, [("a", arm, 5_000), ("b", arm, 2_000), ("c", controller, 900)])
    == ["b 2000", "a 2101", "c 400"]
}

test "the parts can add up to more than a bid can be" {
  best: List<(Str, Lot, Amount)> = [("a", arm, 1), ("c", controller, 1), ("b", :whole, 1)]
  most: Amount = 100_000_000
  expect answer(best, [("a", arm, most), ("c", controller, most), ("b", :whole, most)])
    == ["b 100000000", "a 50000201", "c 49999300"]
}
