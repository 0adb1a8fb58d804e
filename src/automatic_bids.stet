// Works out what a sale's maximums bid, by the three steps in NOTES.md. bid_saving.stet saves those
// bids. Every list of maximums here is in the order in which they were set.
import ../share/contest { Contest, Lot, PartPrice }
import ../share/money { Amount }
import ./sale { Sale }
import ./sharing { Room }

// A buyer's amount for a lot, which is either a maximum or a bid to be placed.
pub data Offer { buyer_id: Text, lot: Lot, amount: Amount }

// The automatic bids to place, in order. The losing side's come first.
pub fn due(sale: Sale, maximums: [Offer]) -> List<Offer> {
  claim every bid in result { is_within(bid, maximums) }

  prices = settle(
    least: priced(sale, maximums, race => race.least),
    most: priced(sale, maximums, race => race.highest.amount),
  )

  var lots = List.filled_by(prices.parts.size, i => Lot.part(i))
  lots.insert(if prices.leader() is :whole { lots.size } else { 0 }, :whole)
  var offers = List<Offer>()
  for lot in lots {
    price = prices.best_bid(lot) else continue
    offers.append(bids_for(sale, maximums, lot, price))
  }

  offers
}

pub spec fn is_within(bid: Offer, maximums: [Offer]) -> Bool {
  any maximum in maximums {
    maximum.buyer_id == bid.buyer_id and maximum.lot == bid.lot and bid.amount <= maximum.amount
  }
}

// The bids that take a lot to its final price.
fn bids_for(sale: Sale, maximums: [Offer], lot: Lot, price: Amount) -> List<Offer> {
  race = race_for(sale, maximums, lot) else return []
  if price == sale.best_amount(lot) { return [] }
  race.lower + [Offer { ..race.highest, amount: price }]
}

// ## Step 1: each lot by itself

// `lower` are bid in full, in that order, and `highest` then has the best bid for `least`.
data Race { lower: List<Offer>, highest: Offer, least: Amount }

// This is none if no maximum can beat the lot's best bid.
fn race_for(sale: Sale, maximums: [Offer], lot: Lot) -> Race? {
  claim (result is none) == every maximum in maximums {
    maximum.lot != lot or maximum.amount <= sale.best_amount(lot)
  }

  claim if result is some(race) {
    maximums.has(race.highest)
      and race.highest.lot == lot
      and (every maximum in maximums {
        maximum.lot != lot or maximum.amount <= race.highest.amount
      })
      and sale.best_amount(lot) <= race.least <= race.highest.amount
      and every bid in race.lower { maximums.has(bid) and bid.lot == lot }
  }

  best = sale.best_amount(lot)
  able = maximums.filter(maximum => maximum.lot == lot and maximum.amount > best)
  highest = try able.max_by(maximum => maximum.amount)
  lower = rising(able.filter(maximum => maximum.amount < highest.amount))
  enough = if able.count(maximum => maximum.amount == highest.amount) > 1 {
    Int(highest.amount)
  } else if lower.last() is some(runner_up) {
    runner_up.amount + 1
  } else if sale.best_bids.get(lot)?.bidder_id == highest.buyer_id {
    best
  } else {
    best + 1
  }

  least = max(enough, min(lot.scrap_in(sale.listing), highest.amount))
  Race { lower, highest, least: Amount(least) }
}

// Lowest first. Of any that are equal, only the earliest can be bid.
fn rising(maximums: [Offer]) -> List<Offer> {
  claim every maximum in result { maximums.has(maximum) }

  var kept = List<Offer>()
  for maximum in maximums.sorted_by(it => it.amount) {
    if maximum.amount > (kept.last()?.amount else 0) { kept.push(maximum) }
  }

  kept
}

// The contest as it would be with each lot that has a race at this price.
fn priced(sale: Sale, maximums: [Offer], price: fn(Race) -> Amount) -> Contest {
  Contest {
    whole_bid: price_of(sale, maximums, :whole, price),
    parts: List.filled_by(sale.listing.parts.size, i => PartPrice {
      scrap: sale.listing.parts[i].scrap,
      best_bid: price_of(sale, maximums, :part(i), price),
    }),
  }
}

fn price_of(sale: Sale, maximums: [Offer], lot: Lot, price: fn(Race) -> Amount) -> Amount? {
  race = race_for(sale, maximums, lot) else return sale.best_bids.get(lot)?.amount
  price(race)
}

// ## Steps 2 and 3: the whole against the parts

// Takes the contest as step 1 leaves it, and as it would be with every maximum bid in full.
fn settle(least: Contest, most: Contest) -> Contest {
  proved require is_at_most(least, most)
  claim is_at_most(least, result) and is_at_most(result, most)
  claim result.leader() == most.leader()

  // The losing side is bid in full, and the winning side adds nothing or wins by the least it can.
  claim if most.leader() is :whole {
    result.parts == most.parts
      and (result.whole_bid == least.whole_bid or result.needs(:parts) == 1)
  } else {
    result.whole_bid == most.whole_bid
      and result.parts_total()
        == max(least.parts_total(), if most.whole_bid is some(bid) { bid + 1 } else { 0 })
  }

  if most.leader() is :whole {
    enough = max(least.whole_bid else 0, most.parts_total())
    return Contest { ..most, whole_bid: Amount(enough) }
  }

  behind = Contest { ..least, whole_bid: most.whole_bid }
  rooms =
    List.filled_by(least.parts.size, i => Room(most.parts[i].value() - least.parts[i].value()))
  shares = sharing.shares(behind.needs(:parts), rooms)
  Contest { ..behind, parts: List.filled_by(shares.size, i => raised(least.parts[i], shares[i])) }
}

spec fn is_at_most(low: Contest, high: Contest) -> Bool {
  (low.whole_bid else 0) <= (high.whole_bid else 0)
    and low.parts.size == high.parts.size
    and every i, part in low.parts {
      part.scrap == high.parts[i].scrap
        and (part.best_bid else 0) <= (high.parts[i].best_bid else 0)
    }
}

fn raised(part: PartPrice, share: Room) -> PartPrice {
  if share == 0 { part } else { PartPrice { ..part, best_bid: Amount(part.value() + share) } }
}
