// Who may see and do what. Queries and mutations get their rows from these functions, and don't
// test the user themselves.
import calls
import server/backend { Tx, User }
import server/private_rows { Private }
import ./account
import ./outcome
import ./roles { Role }
import ./sale { Bid, Maximums, Photo, Sale }
import ./state { DraftSale, Question, State }

// ## Drafts

// Returns none if the row is someone else's.
pub fn own<T>(user: User, stored: Private<T>) -> read T? {
  from stored

  claim if result is not none { stored.owner == user.id }

  stored.read(private_rows.read_as(user.id))
}

// The user's drafts and their ids, newest first.
pub fn own_drafts(db: State, user: User) -> List<(Text, DraftSale)> {
  var found = List<(Text, DraftSale)>()
  for row in db.drafts.all_with_key(it => it.seller, user.id).reversed() {
    stored = row.value()
    if own(user, stored) is some(draft) { found.push((row.key(), draft)) }
  }

  found
}

// Someone else's draft gets the same answer as one that doesn't exist.
pub fn own_draft(db: State, user: User, id: Str) -> DraftSale {
  if db.drafts.get(id) is some(stored) and own(user, stored) is some(draft) { return draft }
  fail calls.not_found("There's no such draft. It may have been deleted, or opened for bids.")
}

// ## Sales

// A bid is the only action in which a person's role counts. `bid` includes setting a maximum, and
// `strike` includes barring a bidder.
pub type SaleAction =
  | see
  | download
  | bid(Role)
  | remove_maximum
  | ask
  | answer
  | strike
  | close
  | take_down

type Stage = no_bids | bidding | closed

fn stage_of(sale: Sale) -> Stage {
  if sale.closed_at is not none { return :closed }
  if sale.bid_count == 0 { :no_bids } else { :bidding }
}

type Party = seller | buyer | barred

fn party_in(sale: Sale, user_id: Str) -> Party {
  if sale.seller_id == user_id { return :seller }
  if sale.barred_ids.has(user_id) { :barred } else { :buyer }
}

const not_for_staff = "Staff and admins can't bid, since they can disable other bidders."

// Why someone may not do this to a sale, or none if they may. The first row that matches wins.
table refusals(action: SaleAction, party: Party, stage: Stage) -> Str? {
  :see         | _       | _        => none
  :download    | _       | :closed  => none
  :download    | _       | _        => "This sale hasn't closed, so it has no download."
  :bid(_)      | :seller | _        => "You can't bid on your own cell."
  :bid(_)      | _       | :closed  => "This sale has closed, so your bid wasn't placed."
  :bid(_)      | :barred | _        => "The seller has barred you from bidding in this sale."
  :bid(:staff) | _       | _        => not_for_staff
  :bid(:admin) | _       | _        => not_for_staff
  :ask         | :seller | _        => "You can't ask about your own cell."
  :take_down   | :seller | :bidding => "Someone has bid, so this sale can't be taken down."
  _            | :seller | :closed  => "This sale has already closed."
  _            | :seller | _        => none
  :answer      | _       | _        => "Only its seller can answer a question about a cell."
  :strike      | _       | _        => "Only its seller can strike out a sale's bids."
  :close       | _       | _        => "Only its seller can close a sale."
  :take_down   | _       | _        => "Only its seller can take a sale down."
  _            | _       | :closed  => "This sale has already closed."
  _            | _       | _        => none
}

pub fn refusal(user_id: Str, sale: Sale, action: SaleAction) -> Str? {
  // While a sale is open, anyone but its seller may ask, and may bid unless they're barred, staff
  // or an admin. Its seller may do the rest. Once it has closed, anyone may download its bids.
  spec is_open = sale.closed_at is none
  spec is_barred = sale.barred_ids.has(user_id)
  claim (result is none) == match action {
    :see => true
    :download => not is_open
    :bid(role) => is_open and sale.seller_id != user_id and not is_barred and role is :member
    :remove_maximum => is_open
    :ask => is_open and sale.seller_id != user_id
    :answer | :strike | :close => is_open and sale.seller_id == user_id
    :take_down => is_open and sale.seller_id == user_id and sale.bid_count == 0
  }

  refusals(action, party_in(sale, user_id), stage_of(sale))
}

// The page is sent these answers, so it offers only what the server would allow.
pub fn may(user_id: Str, sale: Sale, action: SaleAction) -> Bool {
  refusal(user_id, sale, action) is none
}

// Returns the sale if the user may do `action` to it. Otherwise the page shows why they may not.
pub fn sale(db: State, user_id: Str, id: Str, action: SaleAction) -> Sale {
  saved = db.sales.get(id)
    else fail calls.not_found("There's no such sale. Its seller may have taken it down.")
  if refusal(user_id, saved, action) is some(reason) { fail calls.forbidden(reason) }
  saved
}

// The user's sales and their ids, newest first.
pub fn own_sales(db: State, user_id: Str) -> List<(Text, Sale)> {
  db.sales.all_with_key(it => it.seller, user_id).reversed().to_list()
}

// The photos of a sale, or of one of the user's own drafts.
pub fn photos(db: State, user: User, cell_id: Str) -> List<Photo> {
  db.sales.get(cell_id)?.photos else own_draft(db, user, cell_id).photos
}

// ## Bids

// The ids of the sales that the user has bid in, newest first.
pub fn sales_bid_in(db: State, user_id: Str) -> Set<Text> {
  Set.of(db.bids.all_with_key(it => it.bidder, user_id).reversed().keys().map(key => key.0))
}

// The user's bids in one sale, oldest first, including any that are struck out.
pub fn own_bids_in(db: State, user_id: Str, sale_id: Str) -> List<Bid> {
  claim every bid in result {
    bid.bidder_id == user_id and any number: Int { db.bids.row((sale_id, number)) == bid }
  }

  claim every number: Int {
    if db.bids.row((sale_id, number)) is some(bid) and bid.bidder_id == user_id { result.has(bid) }
  }

  db.bids.all_with_key(it => it.bidder_and_sale, (user_id, sale_id)).values()
}

// The bids that the user still holds in one sale, oldest first.
pub fn held_bids_in(db: State, user_id: Str, sale_id: Str) -> List<Bid> {
  claim every bid in result {
    bid.bidder_id == user_id
      and not bid.is_struck
      and any number: Int { db.bids.row((sale_id, number)) == bid }
  }

  claim every number: Int {
    if db.bids.row((sale_id, number)) is some(bid)
        and bid.bidder_id == user_id
        and not bid.is_struck {
      result.has(bid)
    }
  }

  var bids = own_bids_in(db, user_id, sale_id)
  bids.retain(bid => not bid.is_struck)
  bids
}

// Nobody but the seller is told whether someone else has been barred.
pub fn may_bar(user_id: Str, sale: Sale, bid: Bid) -> Bool {
  may(user_id, sale, :strike) and not sale.barred_ids.has(bid.bidder_id)
}

// What the user may know a bid's bidder as.
pub fn bidder_label(db: State, user_id: Str, sale: Sale, bid: Bid) -> Text {
  claim if user_id != sale.seller_id and user_id != bid.bidder_id {
    result == "Bidder {bid.bidder_number}"
  }

  if user_id == bid.bidder_id { return "You" }
  if user_id == sale.seller_id { return account.name_of(db, bid.bidder_id) }
  "Bidder {bid.bidder_number}"
}

// A file gets passed on, and "You" would tell its next reader nothing.
pub fn bidder_in_file(db: State, user_id: Str, sale: Sale, bid: Bid) -> Text {
  if user_id == bid.bidder_id { return account.name_of(db, user_id) }
  bidder_label(db, user_id, sale, bid)
}

// ## Maximums

pub fn own_maximums_in(db: State, user_id: Str, sale_id: Str) -> Maximums {
  db.maximums.get((sale_id, user_id)) else Map()
}

// A maximum bids in other people's changes, so this goes by its buyer's account.
pub fn account_may_bid(tx: Tx, person_id: Str) -> Bool {
  tx.members.get(person_id) is some(member)
    and not member.disabled
    and member.role < Role.staff.rank()
}

pub fn may_bid_automatically(tx: Tx, buyer_id: Str, sale: Sale) -> Bool {
  account_may_bid(tx, buyer_id) and may(buyer_id, sale, :bid(:member))
}

// ## Questions

// A sale's questions and their ids. One that isn't answered is only for its asker and the seller.
pub fn questions(db: State, user_id: Str, sale_id: Str, sale: Sale) -> List<(Text, Question)> {
  claim every (id, question) in result {
    db.questions.row((sale_id, id)) == question
      and (question.answer is not none or user_id == question.asker_id or user_id == sale.seller_id)
  }

  var visible = List<(Text, Question)>()
  for row in db.questions.all().under(sale_id) {
    question = row.value()
    if question.answer is not none or user_id == question.asker_id or user_id == sale.seller_id {
      visible.push((row.key().1, question))
    }
  }

  visible
}

pub fn asker_label(db: State, user_id: Str, sale: Sale, question: Question) -> Text {
  claim if user_id != sale.seller_id and user_id != question.asker_id { result == "A buyer" }

  if user_id == question.asker_id { return "You" }
  if user_id == sale.seller_id { account.name_of(db, question.asker_id) } else { "A buyer" }
}

// ## Email addresses

// Returns none unless one of the two has bought from the other in this sale.
pub fn email_of(db: State, user_id: Str, sale_id: Str, person_id: Str) -> Text? {
  spec is_allowed = db.sales.row(sale_id) is some(sold)
    and sold.closed_at is not none
    and outcome.have_a_deal(sold, user_id, person_id)
  claim (result is not none) == (is_allowed and db.emails.row(person_id)?.owner == person_id)
  claim if result is some(address) { db.emails.row(person_id) == Private(person_id, address) }

  saved = try db.sales.get(sale_id)
  if user_id != saved.seller_id and person_id != saved.seller_id { return none }
  buyer_id = if user_id == saved.seller_id { person_id } else { user_id }
  if not saved.winner_ids().has(buyer_id) { return none }
  stored = try db.emails.get(person_id)
  Text(try stored.read(private_rows.read_as(person_id)))
}

// A winner's address is for the seller, and for that winner.
pub fn winners_email(db: State, user: User, sale_id: Str, winner_id: Str) -> Text? {
  claim if result is some(address) {
    db.emails.row(winner_id) == Private(winner_id, address)
      and (user.id == winner_id or db.sales.row(sale_id)?.seller_id == user.id)
  }

  if db.sales.read(sale_id, sale => sale.seller_id == user.id) == true {
    return email_of(db, user.id, sale_id, winner_id)
  }

  if user.id != winner_id { return none }
  stored = try db.emails.get(winner_id)
  Text(try own(user, stored))
}

// The seller deals with each winner, and a winner with the seller. Each is given as the other
// party's id and the buyer's.
pub fn deals(user_id: Str, sale: Sale) -> List<(Text, Text)> {
  winner_ids = sale.winner_ids()
  if user_id == sale.seller_id { return winner_ids.map(id => (id, id)) }
  if winner_ids.has(user_id) { [(sale.seller_id, user_id)] } else { [] }
}
