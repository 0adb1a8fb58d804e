// A cell that has been opened for bids, as it's saved.
import calls
import server/backend_uploads { SavedFile }
import ../share/contest { Award, Contest, Lot, PartPrice }
import ../share/listing { Listing }
import ../share/money { Amount, dollars }
import ./outcome

pub data Photo { id: Text, file: SavedFile }

// `first` is the number of the first of the automatic bids that were placed together.
pub type Origin = by_hand | automatic(first: Int)

// Both numbers count from 1 in each sale. Others know a bidder only by `bidder_number`.
pub data Bid {
  number: Int,
  lot: Lot,
  amount: Amount,
  bidder_id: Text,
  bidder_number: Int,
  at: Moment,
  is_struck: Bool = false,
  origin: Origin = :by_hand,
}

// The number of the first bid that was placed along with this one. A bid by hand is placed alone.
pub fn Bid.first_placed_with(self) -> Int {
  if @origin is :automatic(first) { first } else { @number }
}

// The most that a buyer will have bid for them on a lot. Of a sale's maximums, one that was set
// later has a higher `turn`. That tells of other buyers' maximums, so it's never sent to anyone.
pub data Maximum { amount: Amount, turn: Int }

// One buyer's maximums in one sale.
pub type Maximums = Map<Lot, Maximum>

pub data Sale {
  seller_id: Text,
  listing: Listing,
  photos: List<Photo> = [],
  opened_at: Moment,
  best_bids: Map<Lot, Bid> = Map(),  // each lot's highest that isn't struck out
  bid_count: Int = 0,
  bidder_count: Int = 0,
  closed_at: Moment? = none,
  strike_count: Int = 0,  // how many times the seller has struck out a bid or barred a bidder
  barred_ids: Set<Text> = Set(),
}

// What a new bid for this lot has to beat.
pub fn Sale.best_amount(self, lot: Lot) -> Int { @best_bids.get(lot)?.amount else 0 }

pub fn Sale.contest(self) -> Contest {
  claim result.whole_bid == @best_bids.get(:whole)?.amount
  claim result.parts.size == @listing.parts.size
  claim every i, part in result.parts {
    part.scrap == @listing.parts[i].scrap and part.best_bid == @best_bids.get(:part(i))?.amount
  }

  Contest {
    whole_bid: @best_bids.get(:whole)?.amount,
    parts: List.filled_by(@listing.parts.size, i => PartPrice {
      scrap: @listing.parts[i].scrap,
      best_bid: @best_bids.get(:part(i))?.amount,
    }),
  }
}

// The bids that bought something, in the listing's order. There are none while the sale is open.
pub fn Sale.winning_bids(self) -> List<Bid> {
  claim result == outcome.winning_bids(self)
  claim never panics

  if @closed_at is none { return [] }
  proof parts_go_as_the_brief_says(self)
  @contest().awards().filter_map(award => @bid_that_buys(award))
}

fn Sale.bid_that_buys(self, award: Award) -> Bid? {
  if award.is_scrapped { return none }
  some(@best_bids.get(award.lot) else panic("a lot that's sold has a bid"))
}

pub fn Sale.winner_ids(self) -> Set<Text> {
  claim every id: Text { result.has(id) == outcome.has_won(self, id) }

  Set.of(@winning_bids().map(bid => bid.bidder_id))
}

// Makes this the best bid for its lot, or says why it can't be.
pub fn Sale.accept(edit self, bid: Bid) {
  // The rules would all hold if every bid were refused, so this says exactly when one is accepted.
  spec is_for_sale = if bid.lot is :part(position) { position < (old @listing).parts.size }
  claim succeeds == (is_for_sale and bid.amount > ((old @best_bids).get(bid.lot)?.amount else 0))
  claim if succeeds { @best_bids.get(bid.lot) == bid }

  if bid.lot is :part(position) and position >= @listing.parts.size {
    fail calls.not_found("This cell has no such part.")
  }

  if @best_bids.get(bid.lot) is some(best) and bid.amount <= best.amount {
    reason = "The best bid is now {dollars(best.amount)}, and yours has to be higher."
    fail calls.invalid(reason, field: "amount")
  }

  @best_bids[bid.lot] = bid
  @bid_count = bid.number
  @bidder_count = max(@bidder_count, bid.bidder_number)
}

// ## Lemmas for `winning_bids`

proof fn parts_go_as_the_brief_says(sale: Sale) {
  spec awards = sale.contest().awards()
  claim sale.contest().parts_total() == outcome.parts_total(sale)
  claim if sale.contest().leader() is :parts {
    awards.filter_map(award => sale.bid_that_buys(award)) == outcome.part_bids(sale)
  }

  if sale.contest().leader() is :parts {
    filter_map_same(
      awards,
      award => sale.bid_that_buys(award),
      outcome.positions(sale),
      i => outcome.bid_over_scrap(sale, i),
    )
  }
}

proof fn filter_map_same<A: Exact, B: Exact>(a: [A], f: fn(A) -> Bid?, b: [B], g: fn(B) -> Bid?) {
  require a.size == b.size and every i in 0..a.size { identical(f(a[i]), g(b[i])) }
  claim identical(a.filter_map(f), b.filter_map(g))

  if a.size > 0 { filter_map_same(a[..a.size - 1], f, b[..b.size - 1], g) }
}
