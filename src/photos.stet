// Photos of a cell. They're added to its draft, and go with it into the sale.
import calls
import server/backend { After, Request, Tx, User }
import server/backend_uploads { SavedFile }
import server/http
import server/private_rows { Private }
import ../share/listing { max_photo_bytes, max_photos }
import ./access
import ./sale { Photo }
import ./state { database, State }

// These are kept out of `drafts.one`, whose result the seller decides on. Otherwise their own
// upload would count as a change that they hadn't seen, and stop them from opening the sale.
export query in_draft(user: User, db: State, draft_id: Text) -> List<Text> {
  access.own_draft(db, user, draft_id).photos.map(photo => photo.id)
}

data NewPhoto { draft_id: Text, upload: calls.Upload<max_photo_bytes> }

NewPhoto is backend_uploads.Change {
  fn save(self, user: User, edit db: State, edit tx: Tx, file: SavedFile) {
    var draft = access.own_draft(db, user, @draft_id)
    if not file.is_picture() {
      fail calls.invalid("Choose a JPEG, PNG, WebP or GIF picture.")
    }

    if draft.photos.size >= max_photos {
      fail calls.invalid("A cell can have up to {max_photos} photos.")
    }

    draft.photos.push(Photo { id: tx.new_id(), file })
    db.drafts.put(@draft_id, Private(tx.user_id, draft))
  }
}

export mutation add(
  _user: User,
  draft_id: Text,
  upload: calls.Upload<max_photo_bytes>,
) -> After<NewPhoto, ()> {
  run in background

  After(NewPhoto { draft_id, upload })
}

export mutation remove(user: User, edit db: State, draft_id: Text, photo_id: Text) {
  var draft = access.own_draft(db, user, draft_id)
  draft.photos.retain(photo => photo.id != photo_id)
  db.drafts.put(draft_id, Private(user.id, draft))
}

// `cell_id` is the id of a sale or a draft.
pub fn send(
  caller: http.SignedIn<Text>,
  edit out: http.Stream,
  request: Request,
  cell_id: Str,
  photo_id: Str,
) {
  folder = database.upload_folder()
  backend_uploads.send(request, caller, database.state(), folder, edit out, (db, user) => {
    photos = access.photos(db, user, cell_id)
    photos.first_where(photo => photo.id == photo_id)?.file else fail calls.not_found()
  })
}
