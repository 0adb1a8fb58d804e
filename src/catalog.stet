// Lists of sales.
import text_search
import server/backend { User }
import ../share/contest { Contest, Lot }
import ../share/listing { Listing }
import ../share/money { Amount }
import ./access
import ./pausing
import ./sale { Sale }
import ./state { State }

pub data SaleSummary {
  key id: Text,
  listing: Listing,
  cover_id: Text?,
  contest: Contest,
  bid_count: Int,
  is_closed: Bool,
  is_paused: Bool,
}

fn summary(db: State, id: Str, sale: Sale) -> SaleSummary {
  SaleSummary {
    id,
    listing: Listing { ..sale.listing, description: "" },  // It's long, and no list shows it.
    cover_id: sale.photos.first()?.id,
    contest: sale.contest(),
    bid_count: sale.bid_count,
    is_closed: sale.closed_at is not none,
    is_paused: pausing.is_paused(db, sale),
  }
}

pub type Status = open | closed

// `next` is what to pass as `after` for the following page, if there is one.
pub data SalePage { sales: List<SaleSummary>, next: Text? }

const page_size = 24

// The sales that have every word of the search, with the latest to open or close first. Paused
// ones are left out.
export query browse(
  _user: User,
  db: State,
  status: Status,
  search: Text,
  after: Text?,
) -> SalePage {
  words = text_search.fold(search.first_bytes(200)).words().list()
  oldest_first = match status {
    :open => db.sales.all_by(it => it.open_since)
    :closed => db.sales.all_by(it => it.closed_since)
  }

  page = oldest_first.reversed().page(after else "", page_size, (id, sale) => {
    if pausing.is_paused(db, sale) { return none }
    if has_words(sale.listing, words) { summary(db, id, sale) } else { none }
  })

  SalePage { sales: page.items, next: page.next }
}

fn has_words(listing: Listing, words: [Str]) -> Bool {
  parts = listing.parts.map(part => "{part.name} {part.kind.label}").join(" ")
  text = text_search.fold("{listing.title} {listing.group} {listing.location} {parts}")
  words.all(word => text.contains(word))
}

// The user's own sales, with the open ones first.
export query selling(user: User, db: State) -> List<SaleSummary> {
  summaries = access.own_sales(db, user.id).map(((id, sale)) => summary(db, id, sale))
  summaries.sorted_by(it => it.is_closed)
}

pub data HighestBid { key lot: Lot, amount: Amount, maximum: Amount? }

// A sale, and the user's highest bid for each lot that they've bid on. Struck ones are left out.
pub data Stake { sale: SaleSummary, bids: List<HighestBid> }

export query bidding(user: User, db: State) -> List<Stake> {
  var stakes = List<Stake>()
  for id in access.sales_bid_in(db, user.id) {
    var highest = Map<Lot, Amount>()
    for bid in access.held_bids_in(db, user.id, id) { highest[bid.lot] = bid.amount }
    maximums = access.own_maximums_in(db, user.id, id)
    stakes.push(Stake {
      sale: summary(db, id, access.sale(db, user.id, id, :see)),
      bids: highest.map((lot, amount) => HighestBid {
        lot,
        amount,
        maximum: maximums.get(lot)?.amount,
      }),
    })
  }

  stakes
}
