// Cells that a seller is still describing. Nobody else can see them.
import calls { Edit, Seen }
import server/backend { Tx, User }
import server/private_rows { Private }
import ../share/listing { Listing }
import ./access
import ./allowances
import ./part_names
import ./state { DraftSale, State }

pub data OwnDraft { key id: Text, listing: Listing }

fn shown(id: Str, draft: DraftSale) -> OwnDraft { OwnDraft { id, listing: draft.listing } }

export query mine(user: User, db: State) -> List<OwnDraft> {
  access.own_drafts(db, user).map(((id, draft)) => shown(id, draft))
}

export query one(user: User, db: State, id: Text) -> OwnDraft {
  shown(id, access.own_draft(db, user, id))
}

export mutation add(edit db: State, edit tx: Tx, listing: Listing) -> Text {
  claim if succeeds { part_names.are_distinct(listing) }

  part_names.check(listing)
  allowances.spend(edit db, tx, :cells)
  id = tx.new_id()
  db.drafts.insert(id, Private(tx.user_id, DraftSale { listing }))
  id
}

export mutation update(user: User, edit db: State, id: Text, change: Edit<Listing>) -> Listing {
  claim if succeeds { part_names.are_distinct(result) }

  var draft = access.own_draft(db, user, id)
  draft.listing = change.over(draft.listing)
  part_names.check(draft.listing)
  db.drafts.put(id, Private(user.id, draft))
  draft.listing
}

export mutation delete(user: User, edit db: State, seen: Seen<OwnDraft>) {
  _ = remove_if_unchanged(edit db, user, seen)
}

pub fn remove_if_unchanged(edit db: State, user: User, seen: Seen<OwnDraft>) -> DraftSale {
  id = seen.value.id
  draft = access.own_draft(db, user, id)
  seen.check_unchanged(shown(id, draft))
  db.drafts.remove(id)
  draft
}
