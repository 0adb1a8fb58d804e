// Opening a sale, looking at it, and taking it down again.
import calls { Seen }
import server/backend { Tx, User }
import server/private_rows { Private }
import ../share/contest { Contest, Lot }
import ../share/listing { Listing }
import ../share/money { Amount }
import ./access
import ./account
import ./drafts { OwnDraft }
import ./part_names
import ./pausing
import ./roles
import ./sale { Bid, Maximums, Sale }
import ./state { DraftSale, State }

// `my_bid` is the user's highest for this lot that isn't struck out.
pub data LotView { best_bidder: Text?, my_bid: Amount?, my_maximum: Amount? }

pub data SaleView {
  id: Text,
  listing: Listing,
  photo_ids: List<Text>,
  seller: Text,
  opened_at: Moment,
  closed_at: Moment?,
  contest: Contest,
  whole: LotView,
  parts: List<LotView>,
  bid_count: Int,
  bidder_count: Int,
  strike_count: Int,
  is_paused: Bool,
  is_mine: Bool,
  may_bid: Bool,
  bid_refusal: Text?,
  may_remove_maximum: Bool,
  may_ask: Bool,
  may_answer: Bool,
  may_strike: Bool,
  may_close: Bool,
  may_take_down: Bool,
  may_download: Bool,
}

export query one(user: User, db: State, id: Text) -> SaleView {
  // The page works out each side's total from `contest`, and the seller closes on the counts.
  claim succeeds == (db.sales.row(id) is not none)
  claim if succeeds and db.sales.row(id) is some(saved) {
    result.contest == saved.contest()
      and result.closed_at == saved.closed_at
      and result.bid_count == saved.bid_count
      and result.bidder_count == saved.bidder_count
      and result.strike_count == saved.strike_count
  }

  sale = access.sale(db, user.id, id, :see)
  my_bids = access.held_bids_in(db, user.id, id)
  my_maximums = access.own_maximums_in(db, user.id, id)
  is_paused = pausing.is_paused(db, sale)
  bid_refusal = if is_paused {
    some(pausing.refusal)
  } else {
    access.refusal(user.id, sale, :bid(roles.with_rank(user.role)))
  }

  SaleView {
    id,
    listing: sale.listing,
    photo_ids: sale.photos.map(photo => photo.id),
    seller: account.name_of(db, sale.seller_id),
    opened_at: sale.opened_at,
    closed_at: sale.closed_at,
    contest: sale.contest(),
    whole: lot_view(db, user, sale, my_bids, my_maximums, :whole),
    parts: List.filled_by(
      sale.listing.parts.size,
      i => lot_view(db, user, sale, my_bids, my_maximums, :part(i)),
    ),
    bid_count: sale.bid_count,
    bidder_count: sale.bidder_count,
    strike_count: sale.strike_count,
    is_paused,
    is_mine: sale.seller_id == user.id,
    may_bid: bid_refusal is none,
    bid_refusal: bid_refusal.map(reason => Text(reason)),
    may_remove_maximum: access.may(user.id, sale, :remove_maximum),
    may_ask: access.may(user.id, sale, :ask) and not is_paused,
    may_answer: access.may(user.id, sale, :answer),
    may_strike: access.may(user.id, sale, :strike),
    may_close: access.may(user.id, sale, :close),
    may_take_down: access.may(user.id, sale, :take_down),
    may_download: access.may(user.id, sale, :download),
  }
}

fn lot_view(
  db: State,
  user: User,
  sale: Sale,
  my_bids: [Bid],
  my_maximums: Maximums,
  lot: Lot,
) -> LotView {
  LotView {
    best_bidder: sale.best_bids.get(lot).map(bid => access.bidder_label(db, user.id, sale, bid)),
    my_bid: my_bids.last_where(bid => bid.lot == lot)?.amount,
    my_maximum: my_maximums.get(lot)?.amount,
  }
}

// The sale gets a new id each time, so that a bid from an old screen can't land on a listing that
// has been taken down, edited and opened again.
export mutation open(user: User, edit db: State, edit tx: Tx, seen: Seen<OwnDraft>) -> Text {
  // What goes on sale is what the seller saw, scrap values and all.
  claim if succeeds {
    db.sales.row(result) is some(opened)
      and opened.listing == seen.value.listing
      and opened.closed_at is none
  }

  draft = drafts.remove_if_unchanged(edit db, user, seen)
  part_names.check(draft.listing)
  id = tx.new_id()
  db.sales.insert(id, Sale {
    seller_id: tx.user_id,
    listing: draft.listing,
    photos: draft.photos,
    opened_at: tx.now,
  })

  id
}

// Turns a sale back into a draft, and returns the draft's id.
export mutation take_down(edit db: State, edit tx: Tx, id: Text) -> Text {
  sale = access.sale(db, tx.user_id, id, :take_down)
  db.sales.remove(id)
  _ = db.questions.remove_range(:under(id))
  draft_id = tx.new_id()
  db.drafts.insert(draft_id, Private(tx.user_id, DraftSale {
    listing: sale.listing,
    photos: sale.photos,
  }))

  draft_id
}
