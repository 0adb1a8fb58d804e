// The whole bid against the parts. The server decides a sale with this, and the page uses it to
// show what a bid would do before it's placed.
import ./listing { Listing, max_parts }
import ./money { Amount, ScrapValue }

// What a bid is for. A part goes by its position in the listing.
pub type Lot = whole | part(Size)

pub type Side = whole | parts

pub fn Lot.side(self) -> Side {
  if self is :whole { :whole } else { :parts }
}

pub fn Lot.name_in(self, listing: Listing) -> Text {
  match self {
    :whole => "Whole cell"
    :part(position) => listing.parts[position].name
  }
}

pub fn Lot.scrap_in(self, listing: Listing) -> Int {
  match self {
    :whole => listing.scrap_total()
    :part(position) => listing.parts[position].scrap
  }
}

pub data PartPrice { scrap: ScrapValue, best_bid: Amount? }

// What a part adds to its side's total.
pub fn PartPrice.value(self) -> ScrapValue {
  claim result >= @scrap and result >= (@best_bid else 0)
  claim result == @scrap or @best_bid == some(result)

  max(@scrap, @best_bid else 0)
}

// Whether its best bidder would get it, and not the scrapyard, if the cell went in parts.
pub fn PartPrice.has_buyer(self) -> Bool { @best_bid is some(bid) and bid >= @scrap }

pub data Contest { whole_bid: Amount?, parts: List<PartPrice> } where parts.size <= max_parts

pub fn Contest.has(self, lot: Lot) -> Bool {
  match lot {
    :whole => true
    :part(position) => position < @parts.size
  }
}

pub fn Contest.best_bid(self, lot: Lot) -> Amount? {
  claim if lot is :part(i) { result == @parts[i].best_bid } else { result == @whole_bid }

  match lot {
    :whole => @whole_bid
    :part(position) => @parts[position].best_bid
  }
}

pub fn Contest.parts_total(self) -> Int { @parts.sum(part => part.value()) }

// The side that would win if the sale closed now. A tie goes to the whole bid.
pub fn Contest.leader(self) -> Side {
  if @whole_bid is some(bid) and bid >= @parts_total() { :whole } else { :parts }
}

// What the seller would get if the sale closed now, including what's scrapped.
pub fn Contest.proceeds(self) -> Int {
  match @leader() {
    :whole => @whole_bid else panic("the whole side only leads with a bid")
    :parts => @parts_total()
  }
}

// How much a side has to add to take the lead, or 0 if it has the lead.
pub fn Contest.needs(self, side: Side) -> Int {
  if side == @leader() { return 0 }
  match side {
    // Even a cell with no scrap value takes a bid of $1.
    :whole => max(@parts_total(), 1) - (@whole_bid else 0)
    :parts => @proceeds() + 1 - @parts_total()
  }
}

// Whether the best bid for this lot would get it if the sale closed now.
pub fn Contest.is_winning(self, lot: Lot) -> Bool {
  match lot {
    :whole => @leader() is :whole
    :part(position) => @leader() is :parts and @parts[position].has_buyer()
  }
}

pub data Award { lot: Lot, price: Int, is_scrapped: Bool }

// How the cell would go if the sale closed now.
pub fn Contest.awards(self) -> List<Award> {
  // It goes either whole, or with each part going once.
  claim if @leader() is :whole {
    result == [Award { lot: :whole, price: @whole_bid else 0, is_scrapped: false }]
  } else {
    result.size == @parts.size and every i, award in result {
      award.lot == :part(i)
        and award.price == @parts[i].value()
        and award.is_scrapped != @is_winning(:part(i))
    }
  }

  if @leader() is :whole {
    return [Award { lot: :whole, price: @proceeds(), is_scrapped: false }]
  }

  List.filled_by(@parts.size, i => Award {
    lot: :part(i),
    price: @parts[i].value(),
    is_scrapped: not @parts[i].has_buyer(),
  })
}

// The least that beats the current bid, or none if that's already the most that a bid can be.
pub fn Contest.least_bid(self, lot: Lot) -> Amount? { Amount.of((@best_bid(lot) else 0) + 1) }

// The least that beats the current bid and would then be winning, with no help from other bidders.
// It's none if no single bid can win.
pub fn Contest.bid_to_win(self, lot: Lot) -> Amount? {
  counted = match lot {
    :whole => @whole_bid else 0
    :part(position) => @parts[position].value()
  }

  least = try @least_bid(lot)
  Amount.of(max(least, counted + @needs(lot.side())))
}

// The contest as it would be with this as the lot's best bid.
pub fn Contest.with_bid(self, lot: Lot, amount: Amount) -> Contest {
  // The claims about what a bid would do are put in terms of this, so they'd miss a slip here.
  claim result.whole_bid == if lot is :whole { some(amount) } else { @whole_bid }
  claim result.parts.size == @parts.size and every i, part in result.parts {
    part.scrap == @parts[i].scrap
      and part.best_bid == if lot == :part(i) { some(amount) } else { @parts[i].best_bid }
  }

  var next = copy self
  match lot {
    :whole => next.whole_bid = amount
    :part(position) => next.parts[position].best_bid = amount
  }

  next
}
