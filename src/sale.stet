// A cell that has been opened for bids, as it's saved.
import calls
import server/backend_uploads { SavedFile }
import ../share/contest { Contest, Lot, PartPrice }
import ../share/listing { Listing }
import ../share/money { Amount, dollars }

pub data Photo { id: Text, file: SavedFile }

// Both numbers count from 1 in each sale. Others know a bidder only by `bidder_number`.
pub data Bid {
  number: Int,
  lot: Lot,
  amount: Amount,
  bidder_id: Text,
  bidder_number: Int,
  at: Moment,
}

pub data Sale {
  seller_id: Text,
  listing: Listing,
  photos: List<Photo> = [],
  opened_at: Moment,
  best_bids: Map<Lot, Bid> = Map(),
  bid_count: Int = 0,
  bidder_count: Int = 0,
  closed_at: Moment? = none,
}

pub fn Sale.contest(self) -> Contest {
  claim result.whole_bid == @best_bids.get(:whole)?.amount
  claim result.parts.size == @listing.parts.size
  claim every i, part in result.parts {
    part.scrap == @listing.parts[i].scrap and part.best_bid == @best_bids.get(:part(i))?.amount
  }

  Contest {
    whole_bid: @best_bids.get(:whole)?.amount,
    parts: List.filled_by(@listing.parts.size, i => PartPrice {
      scrap: @listing.parts[i].scrap,
      best_bid: @best_bids.get(:part(i))?.amount,
    }),
  }
}

// The bids that bought something, in the listing's order. There are none while the sale is open.
pub fn Sale.winning_bids(self) -> List<Bid> {
  if @closed_at is none { return [] }
  sold = @contest().awards().filter(award => not award.is_scrapped)
  sold.map(award => @best_bids.get(award.lot) else panic("a lot that's sold has a bid"))
}

pub fn Sale.winner_ids(self) -> Set<Text> { Set.of(@winning_bids().map(bid => bid.bidder_id)) }

// Makes this the best bid for its lot, or says why it can't be.
pub fn Sale.accept(edit self, bid: Bid) {
  // The rules would all hold if every bid were refused, so this says exactly when one is accepted.
  spec is_for_sale = if bid.lot is :part(position) { position < (old @listing).parts.size }
  claim succeeds == (is_for_sale and bid.amount > ((old @best_bids).get(bid.lot)?.amount else 0))
  claim if succeeds { @best_bids.get(bid.lot) == bid }

  if bid.lot is :part(position) and position >= @listing.parts.size {
    fail calls.not_found("This cell has no such part.")
  }

  if @best_bids.get(bid.lot) is some(best) and bid.amount <= best.amount {
    reason = "The best bid is now {dollars(best.amount)}, and yours has to be higher."
    fail calls.invalid(reason, field: "amount")
  }

  @best_bids[bid.lot] = bid
  @bid_count = bid.number
  @bidder_count = max(@bidder_count, bid.bidder_number)
}
