// Cells that a seller is still describing. Nobody else can see them.
import server/backend { Tx, User }
import server/private_rows { Private }
import ../share/listing { Listing }
import ./access
import ./state { DraftSale, State }

pub data OwnDraft { key id: Text, listing: Listing }

export query mine(user: User, db: State) -> List<OwnDraft> {
  access.own_drafts(db, user).map(((id, draft)) => OwnDraft { id, listing: draft.listing })
}

export mutation add(edit db: State, edit tx: Tx, listing: Listing) -> Text {
  id = tx.new_id()
  db.drafts.insert(id, Private(tx.user_id, DraftSale { listing }))
  id
}
