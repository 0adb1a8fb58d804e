// What the server saves, and the rules that it follows. Rows are held in memory, and each change is
// synced to a log on disk before the reply is sent.
import time
import server/attachments
import server/members
import server/private_rows { Private }
import server/saved_state
import server/store
import ../share/listing { Listing }
import ./allowance_rules
import ./allowances { Tally }
import ./ledger
import ./roles { Role }
import ./rule_lemmas
import ./sale { Bid, Maximums, Photo, Sale }
import ./sale_rules

// A form shows the message that follows each `where`.
pub type UserName = Text
  where not it.is_blank() and it.char_count() <= 100, "Enter a name of up to 100 characters."

// A cell that isn't on sale yet. Its row is private to its seller.
pub data DraftSale { listing: Listing, photos: List<Photo> = [] }

pub data DraftIndexes { seller: store.Index<Text> }

pub DraftIndexes is store.Indexes<Text, Private<DraftSale>> {
  fn add_keys(edit self, _id: Text, draft: Private<DraftSale>) { @seller.add(draft.owner) }
}

pub type Message = Text
  where not it.is_blank() and it.char_count() <= 1_000, "Write from 1 to 1,000 characters."

pub data Question { asker_id: Text, text: Message, asked_at: Moment, answer: Message? = none }

pub data SaleIndexes {
  seller: store.Index<Text>,
  open_since: store.Index<Moment>,
  closed_since: store.Index<Moment>,
}

pub SaleIndexes is store.Indexes<Text, Sale> {
  fn add_keys(edit self, _id: Text, sale: Sale) {
    @seller.add(sale.seller_id)
    match sale.closed_at {
      none => @open_since.add(sale.opened_at)
      some(closed_at) => @closed_since.add(closed_at)
    }
  }
}

pub data BidIndexes { bidder: store.Index<Text>, bidder_and_sale: store.Index<(Text, Text)> }

pub BidIndexes is store.Indexes<(Text, Int), Bid> {
  fn add_keys(edit self, key: (Text, Int), bid: Bid) {
    @bidder.add(bid.bidder_id)
    @bidder_and_sale.add((bid.bidder_id, key.0))
  }
}

pub data MaximumIndexes { buyer: store.Index<Text> }

pub MaximumIndexes is store.Indexes<(Text, Text), Maximums> {
  fn add_keys(edit self, key: (Text, Text), _maximums: Maximums) { @buyer.add(key.1) }
}

pub type State {
  pub names: store.Table<Text, UserName> = store.Table(),  // by user id
  pub drafts: store.Table<Text, Private<DraftSale>, store.InMemory, DraftIndexes> = store.Table(),
  pub sales: store.Table<Text, Sale, store.InMemory, SaleIndexes> = store.Table(),

  // Every bid that has been accepted, by its sale's id and its number.
  pub bids: store.Table<(Text, Int), Bid, store.InMemory, BidIndexes> = store.Table(),

  // By sale id and buyer id. A query may only read its own user's, by `access.own_maximums_in`.
  pub maximums: store.Table<(Text, Text), Maximums, store.InMemory, MaximumIndexes> = store.Table(),

  // By their sale's id and their own.
  pub questions: store.Table<(Text, Text), Question> = store.Table(),

  // The addresses of those who have sold or won something, by user id.
  pub emails: store.Table<Text, Private<Text>> = store.Table(),

  // Who has had their one warning, by sale id and user id. A row goes when its user bids or sets a
  // maximum in that sale, or is due a mail about a strike or a bar there.
  pub warned: store.Table<(Text, Text), Bool> = store.Table(),

  // How much each account has added lately, by user id and the name of an `Addition`.
  pub tallies: store.Table<(Text, Text), Tally> = store.Table(),

  // Whose accounts are disabled, by user id. pausing.stet keeps this copy for the queries.
  pub disabled: store.Table<Text, Bool> = store.Table(),
}

pub State is store.Tables

pub const database = saved_state.Database<State>.new()

// Users sign in with an email address that they've shown is theirs. Their session is in a cookie.
pub const store_options: saved_state.Options = saved_state.Options {
  members: members.Options {
    token_transport: :cookie,
    names: :confirmed_emails,
    // So that an admin who leaves can be removed by another. Any admin can then demote or disable
    // the rest, so say that in your README.
    top_role: Role.admin.rank(),
  },
  // Anyone can join, so one account mustn't be able to fill the disk.
  files: attachments.Options { max_bytes_per_owner: 2_000_000_000, max_files_per_owner: 2_000 },
}

pub State is saved_state.Stored {
  keeps_members = true
  keeps_jobs = true
  keeps_files = true
  staff_role = Role.staff.rank()  // The lowest rank for an export that takes `Staff`.

  // This runs after every change, and if a rule is broken, nothing is saved.
  fn rules(before: State, after: State, edit tx: saved_state.Tx) {
    // A new table has to be listed here. If users can fill it, it needs a line in `Addition` too.
    State {
      names: _,
      drafts: _,
      sales: _,
      bids: _,
      maximums: _,
      questions: _,
      emails: _,
      warned: _,
      tallies: _,
      disabled: _,
    } = after

    // Every change keeps the ledger sound. Stet only proves the rules below of each mutation
    // because this function has a `proved require` of its own.
    if not tx.skips_proof {
      proved require if ledger.is_sound(before) { ledger.is_sound(after) }
    }

    rules_for_people(before, after, edit tx)
    rules_for_listing(before, after, edit tx)
    rules_for_bidders(before, after, edit tx)
    rules_for_best_bids(before, after, edit tx)
    rules_for_maximums(before, after, edit tx)
    rules_for_strikes(before, after, edit tx)
    rules_for_closing(before, after, edit tx)
    rules_for_disabled_accounts(before, after, edit tx)
    rules_for_questions(before, after, edit tx)
    rules_for_allowances(before, after, edit tx)
  }

  // A start runs this with an empty `before`, and only then are all the rows read. That each change
  // keeps the ledger sound is proved, so a bid takes no longer for it.
  fn invariants(before: State, after: State, edit checks: saved_state.Checks) {
    passes = before.sales.size() > 0 or ledger.passes_audit(after)
    checks.guard_rule("a sale's counts, best bids and bidder numbers agree with its bids", passes)

    // The prover doesn't see here that `have_passed` implies `passes`, so both are tested.
    if passes and checks.have_passed() {
      proved require if ledger.is_sound(before) { ledger.is_sound(after) }
    }
  }
}

// ## The rules, by subject
// Each `proved require` has `stet prove` show that no mutation can break its rule.

fn rules_for_people(before: State, after: State, edit tx: saved_state.Tx) {
  only_own_name =
    after.names.all_changes(before.names, (member_id, _, _) => member_id == tx.user_id)
  kept_names = tx.keeps_rule(
    "only staff can set someone else's name",
    only_own_name or tx.role >= Role.staff.rank(),
  )
  proved require kept_names

  is_own_address = after.emails.all_changes(before.emails, (id, _, email) => email?.owner == id)
  kept_emails = tx.keeps_rule("an address is kept under its owner's id", is_own_address)
  proved require kept_emails
}

fn rules_for_listing(before: State, after: State, edit tx: saved_state.Tx) {
  only_own_drafts = after.drafts.all_old_rows(before.drafts, draft => draft.owner == tx.user_id)
    and after.drafts.all_new_values(before.drafts, draft => draft.owner, id => id == tx.user_id)
  kept_drafts = tx.keeps_rule("only its seller can add or change a draft", only_own_drafts)
  proved require kept_drafts

  listed_by_seller =
    after.sales.all_new_values(before.sales, sale => sale.seller_id, id => id == tx.user_id)
  kept_sellers = tx.keeps_rule("nobody lists a cell in someone else's name", listed_by_seller)
  proved require kept_sellers

  kept_listings = tx.keeps_rule(
    "what's for sale, and by whom, never changes",
    sale_rules.listings_are_fixed(before, after),
  )
  proved require kept_listings

  kept_names_apart = tx.keeps_rule(
    "no sale opens with two lots of the same name",
    sale_rules.new_sales_name_lots_apart(before, after),
  )
  proved require kept_names_apart

  kept_removals = tx.keeps_rule(
    "only its seller takes a sale down, and only before the first bid",
    sale_rules.removals_are_allowed(before, after, tx.user_id),
  )
  proved require kept_removals
}

fn rules_for_bidders(before: State, after: State, edit tx: saved_state.Tx) {
  kept_bidders = tx.keeps_rule(
    "nobody bids on their own cell, or in someone else's name",
    sale_rules.bids_are_own(before, after, tx.user_id),
  )
  proved require kept_bidders

  kept_fair = tx.keeps_rule(
    "nobody who can disable a rival bids",
    sale_rules.staff_place_no_bids(before, after, tx.role, tx.members),
  )
  proved require kept_fair
}

// These use `guard_rule`, since `keeps_rule` would have them proved from any rows at all. A strike
// finds the best bids afresh, so they only hold if the ledger was sound beforehand. The last lines
// prove them from that.
fn rules_for_best_bids(before: State, after: State, edit tx: saved_state.Tx) {
  are_higher = sale_rules.bids_beat_the_best(before, after)
  become_best = sale_rules.bids_become_the_best(before, after)
  tx.guard_rule("each new bid beats the current one for the same thing", are_higher and become_best)
  only_rise = sale_rules.best_bids_only_rise(before, after)
  tx.guard_rule("a best bid only gives way to a higher one, unless it's struck out", only_rise)
  were_placed = sale_rules.best_bids_were_placed(before, after)
  tx.guard_rule("a best bid is one that was placed, and isn't struck out", were_placed)

  if not tx.skips_proof {
    proved require rule_lemmas.only_strikes_and_adds(before, after)
    prove if ledger.is_sound(before) {
      are_higher and become_best and only_rise and were_placed
    } by {
      rule_lemmas.sound_ledgers_keep_best_bids(before, after)
    }
  }
}

fn rules_for_maximums(before: State, after: State, edit tx: saved_state.Tx) {
  kept_setters = tx.keeps_rule(
    "only a buyer who may bid sets a maximum, and only their own",
    sale_rules.maximums_are_set_by_bidders(before, after, tx.user_id, tx.role, tx.members),
  )
  proved require kept_setters

  kept_sides = tx.keeps_rule(
    "a buyer's maximums in a sale are all on one side",
    sale_rules.maximums_take_one_side(before, after),
  )
  proved require kept_sides

  kept_within = tx.keeps_rule(
    "no automatic bid is above its buyer's maximum",
    sale_rules.automatic_bids_are_within_maximums(before, after),
  )
  proved require kept_within
}

fn rules_for_strikes(before: State, after: State, edit tx: saved_state.Tx) {
  kept_history = tx.keeps_rule(
    "a bid is never removed, and only changes by being struck out",
    sale_rules.bids_are_only_struck(before, after),
  )
  proved require kept_history

  kept_strikers = tx.keeps_rule(
    "only the seller strikes out a bid, and only while the sale is open",
    sale_rules.strikes_are_the_sellers(before, after, tx.user_id),
  )
  proved require kept_strikers

  kept_bars = tx.keeps_rule(
    "only the seller bars a bidder, and a bar is never lifted",
    sale_rules.bars_are_the_sellers(before, after, tx.user_id),
  )
  proved require kept_bars

  kept_out = tx.keeps_rule(
    "nobody who is barred from a sale bids in it",
    sale_rules.the_barred_place_no_bids(before, after),
  )
  proved require kept_out

  kept_count =
    tx.keeps_rule("each strike is counted", sale_rules.strikes_are_counted(before, after))
  proved require kept_count
}

fn rules_for_closing(before: State, after: State, edit tx: saved_state.Tx) {
  kept_in_time =
    tx.keeps_rule("nobody bids after closing", sale_rules.bids_come_before_closing(before, after))
  proved require kept_in_time

  kept_final =
    tx.keeps_rule("a closed sale never changes", sale_rules.closed_sales_are_final(before, after))
  proved require kept_final

  kept_closer = tx.keeps_rule(
    "only its seller closes a sale",
    sale_rules.closed_by_seller(before, after, tx.user_id),
  )
  proved require kept_closer
}

fn rules_for_disabled_accounts(before: State, after: State, edit tx: saved_state.Tx) {
  kept_paused = tx.keeps_rule(
    "nobody bids or asks while a sale's seller is disabled",
    sale_rules.paused_sales_take_nothing(before, after, tx.members),
  )
  proved require kept_paused

  kept_warnings = tx.keeps_rule(
    "nobody is counted as warned while they're disabled",
    sale_rules.the_disabled_keep_their_warnings(before, after, tx.members),
  )
  proved require kept_warnings
}

fn rules_for_questions(before: State, after: State, edit tx: saved_state.Tx) {
  kept_answers = tx.keeps_rule(
    "only the seller answers a question, and the answer stands",
    sale_rules.answers_are_the_sellers(before, after, tx.user_id),
  )
  proved require kept_answers

  kept_asking = tx.keeps_rule(
    "only a buyer asks a question, and none is asked or answered after closing",
    sale_rules.questions_come_before_closing(before, after),
  )
  proved require kept_asking

  none_left = after.sales.all_changes(
    before.sales,
    (id, _, sale) => sale is not none or after.questions.count_under(id) == 0,
  )
  kept_tidy = tx.keeps_rule("a sale's questions go when it's taken down", none_left)
  proved require kept_tidy
}

fn rules_for_allowances(before: State, after: State, edit tx: saved_state.Tx) {
  kept_room = tx.keeps_rule(
    "nobody adds more cells, bids or questions in a day than one account may",
    allowance_rules.growth_is_allowed(before, after, tx.user_id, time.date(tx.now)),
  )
  proved require kept_room
}
