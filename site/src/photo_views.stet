// A cell's photos, for buyers to look at and for its seller to add.
import icons { Icon }
import uploads
import extra/zoomable { Zoomable }
import widgets/dialog
import ../../share/listing { max_photos }
import ../../src/photos

pub view Gallery(cell_id: Str, photo_ids: List<Text>) {
  var enlarged: Size? = none

  if photo_ids.is_empty() { return }
  <ul class="photos">
    for i, id in photo_ids key id {
      <li>
        <button class="plain" aria-label="Enlarge photo {i + 1}" on.click={@enlarged = i}>
          <img src="/photos/{cell_id}/{id}" alt=""/>
        </button>
      </li>
    }
  </ul>
  if @enlarged is some(index) and photo_ids.get(index) is some(id) {
    <dialog.Dialog aria-label="Photos" class="viewer" on.close={@enlarged = none}>
      <div class="row">
        <h2>"Photo {index + 1} of {photo_ids.size}"</h2>
        <button class="end" disabled={index == 0} on.click={@enlarged = index - 1}>
          "Previous"
        </button>
        <button disabled={index + 1 == photo_ids.size} on.click={@enlarged = index + 1}>
          "Next"
        </button>
        <button class="ghost icon" aria-label="Close" on.click={@enlarged = none}>
          <Icon name={icons.x}/>
        </button>
      </div>
      <div class="frame">
        <Zoomable
          label="Photo"
          fills={true}
          index={index}
          count={photo_ids.size}
          on.swipe={@enlarged = value}
        >
          <img src="/photos/{cell_id}/{id}" alt="Photo {index + 1} of the cell"/>
        </Zoomable>
      </div>
    </dialog.Dialog>
  }
}

action attach(file: File, draft_id: Text) {
  overlap if running

  _ = await uploads.send(file, () => await Server.photos.add(draft_id, file), group: draft_id)
}

pub view PhotoEditor(draft_id: Str, photo_ids: List<Text>) {
  <ul class="photos">
    for i, id in photo_ids key id {
      <li>
        <img src="/photos/{draft_id}/{id}" alt="Photo {i + 1}"/>
        <button
          class="icon small remove"
          aria-label="Remove photo {i + 1}"
          on.click={await Server.photos.remove(draft_id, id)}
        >
          <Icon name={icons.x}/>
        </button>
      </li>
    }
  </ul>
  if photo_ids.size < max_photos {
    <uploads.DropZone class="empty" on.files={for file in value { attach(file, draft_id) }}>
      <uploads.FileButton accept="image/*" on.files={for file in value { attach(file, draft_id) }}>
        <Icon name={icons.camera}/>
        "Add photos"
      </uploads.FileButton>
      <p>"Or drop up to {max_photos} here. The first is the cover."</p>
      <small class="muted">
        "Buyers get each file as it is, with any location that's saved in it."
      </small>
    </uploads.DropZone>
  }
  <uploads.UploadList group={draft_id}/>
}
