// Who may see and do what. Queries and mutations get their rows from these functions, and don't
// test the user themselves.
import calls
import server/backend { User }
import server/private_rows { Private }
import ./state { DraftSale, State }

// Returns none if the row is someone else's.
pub fn own<T>(user: User, stored: Private<T>) -> read T? {
  from stored

  claim if result is not none { stored.owner == user.id }

  stored.read(private_rows.read_as(user.id))
}

// The user's drafts and their ids, newest first.
pub fn own_drafts(db: State, user: User) -> List<(Text, DraftSale)> {
  var found = List<(Text, DraftSale)>()
  for row in db.drafts.all_with_key(it => it.seller, user.id).reversed() {
    stored = row.value()
    if own(user, stored) is some(draft) { found.push((row.key(), draft)) }
  }

  found
}

// Someone else's draft gets the same answer as one that doesn't exist.
pub fn own_draft(db: State, user: User, id: Str) -> DraftSale {
  if db.drafts.get(id) is some(stored) and own(user, stored) is some(draft) { return draft }
  fail calls.not_found("There's no such draft. It may have been deleted, or opened for bids.")
}
