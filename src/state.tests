// These tests break each rule in `State.rules` on purpose. The mutations never do, so nothing else
// would notice if a rule were weakened or removed.
import ./examples { welding_cell }

// Returns whether the rules let `user_id` make this edit, starting from a State in which Ann has a
// draft.
fn is_allowed(user_id: Str, role: Int = 0, make_edit: fn(edit State)) -> Bool {
  var before = State {}
  before.drafts.insert("draft", draft_of("ann"))
  var after = copy before, tx = saved_state.fake_tx(user_id, Moment.epoch(), role)
  make_edit(edit after)
  saved_state.run_rules(before, after, edit tx)
  tx.broken_rule is none
}

fn draft_of(seller_id: Str) -> Private<DraftSale> {
  Private(seller_id, DraftSale { listing: welding_cell() })
}

test "only staff can set someone else's name" {
  expect is_allowed("ann", current => current.names.put("ann", "Ann"))
  expect not is_allowed("bo", current => current.names.put("ann", "Ann"))
  expect is_allowed("bo", Role.staff.rank(), current => current.names.put("ann", "Ann"))
}

test "only its seller can add or change a draft" {
  expect is_allowed("ann", current => current.drafts.put("another", draft_of("ann")))
  expect is_allowed("ann", current => current.drafts.remove("draft"))
  expect not is_allowed("bo", current => current.drafts.put("another", draft_of("ann")))
  expect not is_allowed("bo", current => current.drafts.put("draft", draft_of("bo")))
  expect not is_allowed("bo", current => current.drafts.remove("draft"))
}
