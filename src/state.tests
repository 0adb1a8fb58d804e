// These tests break each rule in `State.rules` on purpose. The mutations never do, so nothing else
// would notice if a rule were weakened or removed.
import ./examples { welding_cell }

// Returns whether the rules let `user_id` make this edit, starting from a State in which Ann has a
// draft and a sale.
fn is_allowed(user_id: Str, role: Int = 0, make_edit: fn(edit State)) -> Bool {
  var before = State {}
  before.drafts.insert("draft", draft_of("ann"))
  before.sales.insert("cell", sale_by("ann"))
  var after = copy before, tx = saved_state.fake_tx(user_id, Moment.epoch(), role)
  make_edit(edit after)
  saved_state.run_rules(before, after, edit tx)
  tx.broken_rule is none
}

fn draft_of(seller_id: Str) -> Private<DraftSale> {
  Private(seller_id, DraftSale { listing: welding_cell() })
}

fn sale_by(seller_id: Str) -> Sale {
  Sale { seller_id, listing: welding_cell(), opened_at: Moment.epoch() }
}

fn edit_sale(edit current: State, make_edit: fn(edit Sale)) {
  expect current.sales.update("cell", make_edit)
}

test "only staff can set someone else's name" {
  expect is_allowed("ann", current => current.names.put("ann", "Ann"))
  expect not is_allowed("bo", current => current.names.put("ann", "Ann"))
  expect is_allowed("bo", Role.staff.rank(), current => current.names.put("ann", "Ann"))
}

test "only its seller can add or change a draft" {
  expect is_allowed("ann", current => current.drafts.put("another", draft_of("ann")))
  expect is_allowed("ann", current => current.drafts.remove("draft"))
  expect not is_allowed("bo", current => current.drafts.put("another", draft_of("ann")))
  expect not is_allowed("bo", current => current.drafts.put("draft", draft_of("bo")))
  expect not is_allowed("bo", current => current.drafts.remove("draft"))
}

test "nobody lists a cell in someone else's name" {
  expect is_allowed("bo", current => current.sales.put("another", sale_by("bo")))
  expect not is_allowed("bo", current => current.sales.put("another", sale_by("ann")))
}

test "what's for sale, and by whom, never changes" {
  expect not is_allowed("bo", current => current.sales.put("cell", sale_by("bo")))
  expect not is_allowed("ann", current => {
    edit_sale(edit current, sale => { sale.listing.parts[0].scrap = 9_000 })
  })
}

test "only its seller takes a sale down" {
  expect is_allowed("ann", current => current.sales.remove("cell"))
  expect not is_allowed("bo", current => current.sales.remove("cell"))
}
