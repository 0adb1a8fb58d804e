import ./contest { PartPrice }

// The arm's $4,000 and the controller's $300 of scrap add up to $4,300.
fn words(whole_bid: Amount, lot: Lot, amount: Amount) -> (Text, Text) {
  parts: List<PartPrice> = [
    PartPrice { scrap: 1_200, best_bid: 4_000 },
    PartPrice { scrap: 300, best_bid: 299 },
  ]
  standing = standing_of(Contest { whole_bid, parts }, lot, amount)
  (standing.while_open, standing.once_closed)
}

test words {
  4_299, :part(0), 4_000 => ("Winning", "Won")
  4_300, :part(0), 4_000 => ("Your side is behind", "The other side won")
  4_299, :whole, 4_299   => ("Your side is behind", "The other side won")
  4_299, :part(1), 299   => ("Below scrap value", "Below scrap value")
  4_300, :part(1), 299   => ("Below scrap value", "Below scrap value")
  4_299, :part(1), 298   => ("Outbid", "Outbid")
}
