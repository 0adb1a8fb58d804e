// A draft, which its seller looks over before opening it for bids.
import calls
import router
import uploads
import extra/data_table { Query }
import widgets/dialog
import ../../share/listing { Part, max_parts }
import ../../share/money { dollars }
import ../../src/drafts
import ../../src/photos
import ../../src/sales
import ./layout { Shell }
import ./listing_views { Description, ListingHeading, PartName }
import ./photo_views { PhotoEditor }

view DraftScreen(id: Text) at "/selling/drafts/{id}" in Shell {
  live draft = await Server.drafts.one(id)
  live photo_ids = await Server.photos.in_draft(id)
  live listing = @draft.listing
  live decision = calls.deciding_on(@draft)

  action delete() {
    skip if running

    if await dialog.confirm("Delete this draft?", accept: "Delete draft", is_destructive: true) {
      await Server.drafts.delete(@decision.seen)
      router.replace("/selling")
    }
  }

  action open_for_bids() {
    skip if running

    detail = "Everyone will see it. Once someone has bid, you can't edit it or take it down."
    if await dialog.confirm("Open this cell for bids?", detail: detail, accept: "Open the sale") {
      sale_id = await Server.sales.open(@decision.seen)
      router.replace("/sales/{sale_id}")
    }
  }

  <title>"{@listing.title} (draft)"</title>
  <main class="flow">
    <header>
      <ListingHeading listing={@listing}><span class="badge">"Draft"</span></ListingHeading>
      <div class="row">
        <button class="ghost" on.click={delete()}>"Delete"</button>
        <a class="button" href="/selling/drafts/{id}/edit">"Edit"</a>
        <button class="primary" disabled={uploads.is_sending(id)} on.click={open_for_bids()}>
          "Open for bids"
        </button>
      </div>
    </header>
    <Description listing={@listing}/>
    <section>
      <h2>"{@listing.parts.size} parts, worth {dollars(@listing.scrap_total())} as scrap"</h2>
      <DraftParts parts={@listing.parts}/>
    </section>
    <section>
      <h2>"Photos"</h2>
      <PhotoEditor draft_id={id} photo_ids={@photo_ids}/>
    </section>
  </main>
}

view DraftParts(parts: List<Part>) {
  live columns = [
    data_table.column("name", "Part", sortable: false, cell_class: "wrap"),
    data_table.column("scrap", "Scrap value", sortable: false),
  ]
  live table =
    data_table.table(parts, part => "{part.id}", @columns, Query { page_size: max_parts })

  <data_table.Table table={@table} label="Parts">
    view cell(part, field) {
      match field {
        "name" => <PartName part={part}/>
        else => <span class="number">{dollars(part.scrap)}</span>
      }
    }
  </data_table.Table>
}
