// These tests break each rule in `State.rules` on purpose. The mutations never do, so nothing else
// would notice if a rule were weakened or removed.
import ../share/contest { Lot }
import ../share/money { Amount }
import ./allowances { Addition }
import ./examples { arm, controller, welding_cell }
import ./sale { Maximum }

// ## Trying a change

// The rows before a change, and the Tx of the user who makes it. Every test runs the rules by this.
data Trial { before: State, tx: saved_state.Tx }

// Ann has a draft and six sales. Bo has bid $900 for the arm in "cell" and has two questions in
// "asked". Nothing has happened in "quiet", and "over" has closed with a question of his waiting.
// He made the same bid in "sold", which has closed, and in "struck", where it's struck out.
// Eve is barred from those three.
// Di has one cell, one bid and one question left today, and Ed has none.
fn Trial.new(user_id: Str, role: Role = :member) -> Trial {
  var before = State {}
  before.drafts.insert("draft", draft_of("ann"))
  before.sales.insert("cell", sale_by("ann"))
  before.sales.insert("quiet", sale_by("ann"))
  before.sales.insert("over", Sale { ..sale_by("ann"), closed_at: Moment.epoch() })
  before.sales.insert("asked", sale_by("ann"))
  before.questions.insert(("over", "waiting"), question_by("bo"))
  before.questions.insert(("asked", "waiting"), question_by("bo"))
  before.questions.insert(("asked", "answered"), question_by("bo", answer: "Yes"))
  for (kind, most) in [(Addition.cells, 200), (Addition.bids, 5_000), (Addition.questions, 100)] {
    set_tally(edit before, "di", kind, most - 1)
    set_tally(edit before, "ed", kind, most)
  }

  force_bid(edit before, bid_of("bo", 900, number: 1))
  edit_sale(edit before, sale => { expect sale.barred_ids.add("eve") })
  for id in ["sold", "struck"] {
    before.sales.insert(id, before.sales.get("cell") else never)
    before.bids.insert((id, 1), bid_of("bo", 900, number: 1))
  }

  expect before.sales.update("sold", sale => { sale.closed_at = Moment.epoch() })
  force_strike(edit before, "struck", bid_of("bo", 900, number: 1))
  Trial { before, tx: saved_state.fake_tx(user_id, Moment.epoch(), role.rank()) }
}

// Some rules go by a person's account. This adds one, and returns the id that it was given.
fn Trial.add_account(edit self, role: Role = :member, is_disabled: Bool = false) -> Text {
  account = members.add_account(edit @tx, "flo@example.com", members.no_password(), database)
  members.set_role(edit @tx, account.id, role.rank(), members.allowed_by_app(), database)
  if is_disabled {
    members.disable(edit @tx, account.id, members.allowed_by_app(), database)
  }

  account.id
}

// The name of the first rule that this edit breaks.
fn Trial.first_broken(edit self, make_edit: fn(edit State)) -> Text? {
  var after = copy @before
  make_edit(edit after)
  saved_state.run_rules(@before, after, edit @tx)
  @tx.broken_rule.map(broken => Text(broken.text()))
}

// These three are for a member's edit, where the Trial needs nothing more.
fn is_allowed(user_id: Str, make_edit: fn(edit State)) -> Bool {
  Trial(user_id).first_broken(make_edit) is none
}

// This names the rule, since another that refused the same edit would hide a weakness in it.
fn breaks(rule: Str, user_id: Str, make_edit: fn(edit State)) -> Bool {
  Trial(user_id).first_broken(make_edit) == rule
}

// The edit adds one row, which has to be counted too.
fn may_add(kind: Addition, user_id: Str, make_edit: fn(edit State)) -> Bool {
  is_allowed(user_id, current => {
    make_edit(edit current)
    set_tally(edit current, user_id, kind, 1)
  })
}

// ## Rows, and edits that have none of the mutations' checks

fn set_tally(edit current: State, user_id: Str, kind: Addition, count: Int) {
  current.tallies.put((user_id, kind.name), Tally { day: time.date(Moment.epoch()), count })
}

fn draft_of(seller_id: Str) -> Private<DraftSale> {
  Private(seller_id, DraftSale { listing: welding_cell() })
}

fn sale_by(seller_id: Str) -> Sale {
  Sale { seller_id, listing: welding_cell(), opened_at: Moment.epoch() }
}

fn edit_sale(edit current: State, make_edit: fn(edit Sale)) {
  expect current.sales.update("cell", make_edit)
}

fn question_by(asker_id: Str, answer: Message? = none) -> Question {
  Question { asker_id, text: "Does it run?", asked_at: Moment.epoch(), answer }
}

fn bid_of(bidder_id: Str, amount: Amount, lot: Lot = arm, number: Int = 2) -> Bid {
  Bid { number, lot, amount, bidder_id, bidder_number: number, at: Moment.epoch() }
}

fn force_bid(edit current: State, bid: Bid) {
  current.bids.put(("cell", bid.number), bid)
  edit_sale(edit current, sale => {
    sale.best_bids[bid.lot] = bid
    sale.bid_count = bid.number
    sale.bidder_count = bid.bidder_number
  })
}

// Strikes out a sale's only bid.
fn force_strike(edit current: State, sale_id: Str, bid: Bid) {
  current.bids.put((sale_id, bid.number), Bid { ..bid, is_struck: true })
  expect current.sales.update(sale_id, sale => {
    sale.best_bids.clear()
    sale.strike_count += 1
  })
}

fn force_maximum(edit current: State, sale_id: Str, buyer_id: Str, lots: [Lot] = [arm]) {
  current.maximums.put(
    (sale_id, buyer_id),
    Map.of(lots, lot => (lot, Maximum { amount: 2_000, turn: 1 })),
  )
}

fn force_bar(edit current: State, sale_id: Str) {
  expect current.sales.update(sale_id, sale => { expect sale.barred_ids.add("bo") })
}

// ## People

test "only staff can set someone else's name" {
  rule = "only staff can set someone else's name"
  expect is_allowed("ann", current => current.names.put("ann", "Ann"))
  expect breaks(rule, "bo", current => current.names.put("ann", "Ann"))
  expect Trial("bo", :staff).first_broken(current => current.names.put("ann", "Ann")) is none
}

test "an address is kept under its owner's id" {
  rule = "an address is kept under its owner's id"
  address: Text = "bo@example.com"
  expect is_allowed("ann", current => current.emails.put("bo", Private("bo", address)))
  expect breaks(rule, "ann", current => current.emails.put("bo", Private("ann", address)))
}

// ## Listing

test "only its seller can add or change a draft" {
  rule = "only its seller can add or change a draft"
  expect may_add(:cells, "ann", current => current.drafts.put("another", draft_of("ann")))
  expect is_allowed("ann", current => current.drafts.remove("draft"))
  expect breaks(rule, "bo", current => current.drafts.put("another", draft_of("ann")))
  expect breaks(rule, "bo", current => current.drafts.put("draft", draft_of("bo")))
  expect breaks(rule, "bo", current => current.drafts.remove("draft"))
}

test "nobody lists a cell in someone else's name" {
  rule = "nobody lists a cell in someone else's name"
  expect may_add(:cells, "bo", current => current.sales.put("another", sale_by("bo")))
  expect breaks(rule, "bo", current => current.sales.put("another", sale_by("ann")))
}

test "what's for sale, and by whom, never changes" {
  rule = "what's for sale, and by whom, never changes"
  expect breaks(rule, "bo", current => current.sales.put("quiet", sale_by("bo")))
  expect breaks(rule, "ann", current => {
    edit_sale(edit current, sale => { sale.listing.parts[0].scrap = 9_000 })
  })
}

test "no sale opens with two lots of the same name" {
  var sale = sale_by("bo")
  sale.listing.parts[1].name = each("arm", "Whole cell")
  rule = "no sale opens with two lots of the same name"
  expect breaks(rule, "bo", current => current.sales.put("another", sale))
}

test "only its seller takes a sale down, and only before the first bid" {
  rule = "only its seller takes a sale down, and only before the first bid"
  expect is_allowed("ann", current => current.sales.remove("quiet"))
  expect breaks(rule, "bo", current => current.sales.remove("quiet"))
  expect breaks(rule, "ann", current => current.sales.remove(each("cell", "struck")))
}

// ## Bidders

test "nobody bids on their own cell, or in someone else's name" {
  rule = "nobody bids on their own cell, or in someone else's name"
  expect may_add(:bids, "cy", current => force_bid(edit current, bid_of("cy", 1_000)))
  expect breaks(rule, "ann", current => force_bid(edit current, bid_of("ann", 1_000)))
  expect breaks(rule, "bo", current => force_bid(edit current, bid_of("cy", 1_000)))
}

test "nobody who can disable a rival bids" {
  role = each(Role.staff, Role.admin)
  expect Trial("cy", role).first_broken(current => force_bid(edit current, bid_of("cy", 1_000)))
    == "nobody who can disable a rival bids"
}

// ## Best bids

test "each new bid beats the current one for the same thing" {
  rule = "each new bid beats the current one for the same thing"
  expect may_add(:bids, "cy", current => force_bid(edit current, bid_of("cy", 901)))
  expect may_add(:bids, "cy", current => force_bid(edit current, bid_of("cy", 1, lot: controller)))
  expect breaks(rule, "cy", current => force_bid(edit current, bid_of("cy", each(899, 900))))
  expect breaks(rule, "cy", current => current.bids.put(("cell", 2), bid_of("cy", 901)))
}

test "a best bid only gives way to a higher one, unless it's struck out" {
  rule = "a best bid only gives way to a higher one, unless it's struck out"
  expect breaks(rule, "ann", current => edit_sale(edit current, sale => sale.best_bids.clear()))
  expect breaks(rule, "cy", current => {
    edit_sale(edit current, sale => { sale.best_bids[arm] = bid_of("cy", each(899, 900)) })
  })
}

test "a best bid is one that was placed, and isn't struck out" {
  rule = "a best bid is one that was placed, and isn't struck out"
  expect breaks(rule, "cy", current => {
    edit_sale(edit current, sale => { sale.best_bids[:whole] = bid_of("cy", 5_000, lot: :whole) })
  })

  // This would put Bo's bid for the arm on the whole cell.
  expect breaks(rule, "cy", current => {
    edit_sale(edit current, sale => { sale.best_bids[:whole] = bid_of("bo", 900, number: 1) })
  })

  expect breaks(rule, "ann", current => {
    bid = bid_of("bo", 900, number: 1)
    best = each(bid, Bid { ..bid, is_struck: true })
    expect current.sales.update("struck", sale => { sale.best_bids[arm] = best })
  })
}

// ## Maximums

test "only a buyer who may bid sets a maximum, and only their own" {
  rule = "only a buyer who may bid sets a maximum, and only their own"
  expect is_allowed("cy", current => force_maximum(edit current, "cell", "cy"))
  expect breaks(rule, each("ann", "bo"), current => force_maximum(edit current, "cell", "cy"))
  expect breaks(rule, "ann", current => force_maximum(edit current, "cell", "ann"))
  expect breaks(rule, "eve", current => force_maximum(edit current, "cell", "eve"))
  expect breaks(rule, "cy", current => force_maximum(edit current, each("sold", "gone"), "cy"))
  expect Trial("cy", :staff).first_broken(current => force_maximum(edit current, "cell", "cy"))
    == rule
}

test "a buyer's maximums in a sale are all on one side" {
  rule = "a buyer's maximums in a sale are all on one side"
  expect is_allowed("cy", current => force_maximum(edit current, "cell", "cy", [arm, controller]))
  expect breaks(rule, "cy", current => force_maximum(edit current, "cell", "cy", [arm, :whole]))
}

// Flo holds the $900 bid in "cell", with a maximum of $2,000. The user, who has used this much of
// the day's allowance, adds these bids, each of which is Flo's if it's automatic. All but
// `uncounted` of them are added to the user's tally.
fn first_broken_by(
  bids: [Bid],
  used: Int = 0,
  flo_role: Role = :member,
  user_id: Str = "cy",
  uncounted: Int = 0,
) -> Text? {
  var trial = Trial(user_id)
  flo_id = trial.add_account(flo_role)
  force_bid(edit trial.before, bid_of(flo_id, 900, number: 1))
  force_maximum(edit trial.before, "cell", flo_id)
  set_tally(edit trial.before, user_id, :bids, used)
  trial.first_broken(current => {
    for i, bid in bids {
      bidder_id: Text = if bid.origin is :by_hand { bid.bidder_id } else { flo_id }
      force_bid(edit current, Bid { ..bid, number: i + 2, bidder_id })
    }

    set_tally(edit current, user_id, :bids, used + bids.size - uncounted)
  })
}

fn automatic(amount: Amount, lot: Lot = arm) -> Bid {
  Bid { ..bid_of("flo", amount, lot), origin: :automatic(2) }
}

test "no automatic bid is above its buyer's maximum" {
  rule = "no automatic bid is above its buyer's maximum"
  expect first_broken_by([bid_of("cy", 1_999), automatic(2_000)]) is none
  expect first_broken_by([bid_of("cy", 2_000), automatic(2_001)]) == rule
  expect first_broken_by([automatic(1, :whole)]) == rule
}

test "an automatic bid is held to the rules for any bid" {
  expect first_broken_by([automatic(1_000)], flo_role: :staff)
    == "nobody who can disable a rival bids"
  expect first_broken_by([bid_of("cy", 1_000), automatic(each(999, 1_000))])
    == "each new bid beats the current one for the same thing"
}

// ## Strikes

test "a bid is never removed, and only changes by being struck out" {
  rule = "a bid is never removed, and only changes by being struck out"
  was = bid_of("bo", 900, number: 1)
  expect breaks(rule, "bo", current => current.bids.remove(("cell", 1)))
  expect breaks(rule, "bo", current => force_bid(edit current, bid_of("bo", 950, number: 1)))
  expect breaks(rule, "ann", current => {
    changed =
      each(Bid { ..was, amount: 950 }, Bid { ..was, lot: :whole }, Bid { ..was, bidder_id: "cy" })
    force_strike(edit current, "cell", changed)
  })

  // A strike can't be undone.
  expect breaks(rule, "ann", current => current.bids.put(("struck", 1), was))
}

test "only the seller strikes out a bid, and only while the sale is open" {
  rule = "only the seller strikes out a bid, and only while the sale is open"
  bid = bid_of("bo", 900, number: 1)
  expect is_allowed("ann", current => force_strike(edit current, "cell", bid))
  expect breaks(rule, each("bo", "cy"), current => force_strike(edit current, "cell", bid))
  expect breaks(rule, "ann", current => force_strike(edit current, "sold", bid))
}

test "only the seller bars a bidder, and a bar is never lifted" {
  rule = "only the seller bars a bidder, and a bar is never lifted"
  expect is_allowed("ann", current => force_bar(edit current, "struck"))
  expect breaks(rule, "cy", current => force_bar(edit current, "struck"))
  expect breaks("a closed sale never changes", "ann", current => force_bar(edit current, "sold"))
  expect breaks(rule, "ann", current => edit_sale(edit current, sale => sale.barred_ids.clear()))
}

test "nobody who is barred from a sale bids in it" {
  rule = "nobody who is barred from a sale bids in it"
  expect breaks(rule, "eve", current => force_bid(edit current, bid_of("eve", 1_000)))
}

test "each strike is counted" {
  expect breaks("each strike is counted", "ann", current => {
    force_strike(edit current, "cell", bid_of("bo", 900, number: 1))
    expect current.sales.update(each("cell", "struck"), sale => { sale.strike_count = 0 })
  })
}

// ## Closing

test "nobody bids after closing" {
  rule = "nobody bids after closing"
  bid = bid_of("cy", 1_000)
  expect breaks(rule, "cy", current => {
    current.bids.put(("over", bid.number), bid)
    expect current.sales.update("over", sale => { sale.best_bids[bid.lot] = bid })
  })
}

test "a closed sale never changes" {
  rule = "a closed sale never changes"
  expect breaks(rule, "ann", current => current.sales.put("over", sale_by("ann")))
  expect breaks(rule, "ann", current => current.sales.remove("over"))
}

test "only its seller closes a sale" {
  rule = "only its seller closes a sale"
  closed = Sale { ..sale_by("ann"), closed_at: Moment.epoch() }
  expect is_allowed("ann", current => current.sales.put("quiet", closed))
  expect breaks(rule, "bo", current => current.sales.put("quiet", closed))
}

// ## Disabled accounts

test "nobody bids or asks while a sale's seller is disabled" {
  var trial = Trial("cy")
  seller_id = trial.add_account(is_disabled: true)
  edit_sale(edit trial.before, sale => { sale.seller_id = seller_id })
  broken = trial.first_broken(current => {
    if each(true, false) {
      force_bid(edit current, bid_of("cy", 1_000))
    } else {
      current.questions.put(("cell", "new"), question_by("cy"))
    }
  })

  expect broken == "nobody bids or asks while a sale's seller is disabled"
}

test "nobody is counted as warned while they're disabled" {
  var trial = Trial("cy")
  disabled_id = trial.add_account(is_disabled: true)
  trial.before.warned.put(("earlier", disabled_id), true)
  broken = trial.first_broken(current => {
    current.warned.remove(("earlier", disabled_id))
    current.warned.put(("cell", "di"), true)
  })

  expect broken is none
  expect trial.first_broken(current => current.warned.put(("cell", disabled_id), true))
    == "nobody is counted as warned while they're disabled"
}

// ## Questions

test "only the seller answers a question, and the answer stands" {
  rule = "only the seller answers a question, and the answer stands"
  no = question_by("bo", answer: "No")
  expect is_allowed("ann", current => current.questions.put(("asked", "waiting"), no))
  expect breaks(rule, "bo", current => current.questions.put(("asked", each("waiting", "new")), no))
  expect breaks(rule, "ann", current => current.questions.put(("asked", "answered"), no))
  reworded = Question { ..no, text: "Is it broken?" }
  expect breaks(rule, "ann", current => current.questions.put(("asked", "waiting"), reworded))
  expect breaks(rule, "ann", current => current.questions.remove(("asked", "answered")))
  expect breaks(rule, "cy", current => current.questions.put(("asked", "new"), question_by("bo")))
}

test "only a buyer asks a question, and none is asked or answered after closing" {
  rule = "only a buyer asks a question, and none is asked or answered after closing"
  expect may_add(
    :questions,
    "cy",
    current => current.questions.put(("quiet", "new"), question_by("cy")),
  )
  expect breaks(rule, "ann", current => current.questions.put(("quiet", "new"), question_by("ann")))
  expect breaks(
    rule,
    "cy",
    current => current.questions.put((each("over", "gone"), "new"), question_by("cy")),
  )
  expect breaks(
    rule,
    "ann",
    current => current.questions.put(("over", "waiting"), question_by("bo", answer: "No")),
  )
}

test "a sale's questions go when it's taken down" {
  rule = "a sale's questions go when it's taken down"
  expect breaks(rule, "ann", current => current.sales.remove("asked"))
  expect is_allowed("ann", current => {
    current.sales.remove("asked")
    for id in ["waiting", "answered"] { current.questions.remove(("asked", id)) }
  })
}

// ## Allowances

fn add_row(edit current: State, user_id: Str, kind: Addition) {
  match kind {
    :cells => current.drafts.put("another", draft_of(user_id))
    :bids => force_bid(edit current, bid_of(user_id, 1_000))
    :questions => current.questions.put(("quiet", "new"), question_by(user_id))
  }
}

fn add_counted_row(edit current: State, user_id: Str, kind: Addition) {
  add_row(edit current, user_id, kind)
  expect current.tallies.update((user_id, kind.name), tally => { tally.count += 1 })
}

test "nobody adds more cells, bids or questions in a day than one account may" {
  rule = "nobody adds more cells, bids or questions in a day than one account may"
  kind = each(Addition.cells, Addition.bids, Addition.questions)
  expect is_allowed("di", current => add_counted_row(edit current, "di", kind))
  expect breaks(rule, "ed", current => add_counted_row(edit current, "ed", kind))
  expect breaks(rule, "di", current => add_row(edit current, "di", kind))
  expect breaks(rule, "di", current => current.sales.put("another", sale_by("di")))
  expect breaks(rule, "ed", current => set_tally(edit current, "ed", kind, 0))
  expect breaks(rule, "ed", current => set_tally(edit current, "di", kind, 0))
}

test "only automatic bids go past an allowance, and only if some of it was left" {
  rule = "nobody adds more cells, bids or questions in a day than one account may"
  expect first_broken_by([bid_of("cy", 1_000), automatic(1_001)], used: 4_999) is none
  expect first_broken_by([bid_of("cy", 1_000), bid_of("cy", 1_001)], used: 4_999) == rule
  expect first_broken_by([automatic(1_001)], used: 5_000) == rule
}

test "the automatic bids that a seller's change adds are counted against the seller" {
  rule = "nobody adds more cells, bids or questions in a day than one account may"
  afresh = [automatic(1_001), automatic(1_002)]
  expect first_broken_by(afresh, used: 4_999, user_id: "ann") is none
  expect first_broken_by(afresh, used: 5_000, user_id: "ann") == rule
  expect first_broken_by(afresh, user_id: "ann", uncounted: each(1, 2)) == rule
}
