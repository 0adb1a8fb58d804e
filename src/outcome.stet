// Who buys what when a sale closes, in the brief's words. Claims are held to this, and none of it
// runs. It calls none of the code that it judges, so that one slip can't change both.
import ./sale { Bid, Sale }

pub spec fn positions(sale: Sale) -> [Int] { range_list(0, sale.listing.parts.size) }

// The best bid for a part, if it reaches the part's scrap value.
pub spec fn bid_over_scrap(sale: Sale, position: Int) -> Bid? {
  if position < 0 or position >= sale.listing.parts.size { return none }
  bid = try sale.best_bids.get(:part(position))
  if bid.amount >= sale.listing.parts[position].scrap { bid } else { none }
}

spec fn counts_for(sale: Sale, position: Int) -> Int {
  if position < 0 or position >= sale.listing.parts.size { return 0 }
  bid_over_scrap(sale, position)?.amount else sale.listing.parts[position].scrap
}

pub spec fn parts_total(sale: Sale) -> Int { positions(sale).sum(i => counts_for(sale, i)) }

pub spec fn winning_bids(sale: Sale) -> [Bid] {
  if sale.closed_at is none { return [] }
  if sale.best_bids.get(:whole) is some(bid) and bid.amount >= parts_total(sale) { return [bid] }
  part_bids(sale)
}

pub spec fn part_bids(sale: Sale) -> [Bid] {
  positions(sale).filter_map(i => bid_over_scrap(sale, i))
}

pub spec fn has_won(sale: Sale, person_id: Str) -> Bool {
  any bid in winning_bids(sale) { bid.bidder_id == person_id }
}

pub spec fn won_by(sale: Sale, person_id: Str) -> [Bid] {
  winning_bids(sale).filter(bid => bid.bidder_id == person_id)
}

// The two are a closed sale's seller and one of its winners, in either order.
pub spec fn have_a_deal(sale: Sale, a: Str, b: Str) -> Bool {
  (a == sale.seller_id and has_won(sale, b)) or (b == sale.seller_id and has_won(sale, a))
}
