// Where a seller describes a cell and its parts.
import drafts as unsaved
import editing { Draft }
import icons { Icon }
import router
import ../../share/listing { Kind, Listing, Part, max_parts, min_parts }
import ../../share/money { dollars }
import ../../src/drafts
import ./layout { Field, Shell }

view NewListing() at "/selling/new" in Shell {
  var draft = Draft<Listing>.blank().preset((edit new) => {
    for i, kind in [Kind.arm, Kind.controller, Kind.fixture] { add_part(edit new, i, kind) }
  })

  <title>"List a cell"</title>
  <main class="flow">
    <hgroup>
      <h1>"List a cell"</h1>
      <p>"Only you can see it until you open it for bids."</p>
    </hgroup>
    <form
      edits={edit @draft}
      key={1}
      on.submit={
        id = await Server.drafts.add(form)
        router.push("/selling/drafts/{id}")
      }
    >
      <ListingFields listing={edit @draft}/>
      <unsaved.Autosave name="new cell"/>
      <footer>
        <button class="primary">"Save draft"</button>
        <button
          type="button"
          on.click={
            form.reset()
            router.push("/selling")
          }
        >
          "Cancel"
        </button>
      </footer>
    </form>
  </main>
}

view EditListing(id: Text) at "/selling/drafts/{id}/edit" in Shell {
  live saved = await Server.drafts.one(id)
  var draft = Draft.of(@saved.listing)

  <title>"Edit a draft"</title>
  <main class="flow">
    <h1>"Edit a draft"</h1>
    <form
      edits={edit @draft}
      key={id}
      on.submit={
        await Server.drafts.update(id, form)
        router.push("/selling/drafts/{id}")
      }
    >
      <ListingFields listing={edit @draft}/>
      <unsaved.Autosave name="cell {id}"/>
      <footer>
        <button class="primary">"Save draft"</button>
        <button
          type="button"
          on.click={
            form.reset()
            router.push("/selling/drafts/{id}")
          }
        >
          "Cancel"
        </button>
      </footer>
    </form>
  </main>
}

fn add_part(edit listing: Draft<Listing>, id: Int, kind: Kind) {
  edit part = listing.parts.add()
  part.id.set(id)
  part.kind.set(kind)
}

view ListingFields(edit listing: Draft<Listing>) {
  <div class="cell-fields">
    <Field label="Title" placeholder="Spot welding cell, 2016" value={edit @listing.title}/>
    <Field label="Selling group" placeholder="Body shop engineering" value={edit @listing.group}/>
    <Field label="Pickup location" placeholder="Toledo, OH" value={edit @listing.location}/>
  </div>
  <div>
    <label>
      "Description"
      <textarea
        rows="3"
        placeholder="What it did, when it can be seen, who does the rigging, and when you plan to close."
        value={edit @listing.description}
      ></textarea>
    </label>
  </div>
  <hgroup>
    <h2>"Parts"</h2>
    <p>"A part's scrap value is what you'd get with no buyer. It never goes for less."</p>
  </hgroup>
  <ol class="part-rows">
    for i, _ in @listing.parts {
      <PartFields
        part={edit @listing.parts[i]}
        number={i + 1}
        may_remove={@listing.parts.size > min_parts}
        on.remove={_ = @listing.parts.remove(i)}
      />
    }
  </ol>
  <div class="row">
    <button
      type="button"
      disabled={@listing.parts.size >= max_parts}
      on.click={add_part(edit @listing, Random.below(1 << 50), :other)}
    >
      <Icon name={icons.plus}/>
      "Add a part"
    </button>
    <p class="end">
      "Total as scrap: "
      <output>{dollars(@listing.parts.sum(part => part.scrap.value() else 0))}</output>
    </p>
  </div>
}

view PartFields(edit part: Draft<Part>, number: Int, may_remove: Bool, on.remove) {
  <li>
    <label>
      "Kind"
      <select aria-label="Kind of part {number}" value={edit @part.kind}>
        for kind in Kind.all {
          <option value={kind.name}>{kind.label}</option>
        }
      </select>
    </label>
    <Field label="Name" aria-label="Name of part {number}" value={edit @part.name}/>
    <Field
      label="Condition"
      aria-label="Condition of part {number}"
      placeholder="Optional"
      value={edit @part.condition}
    />
    <Field
      label="Scrap value ($)"
      aria-label="Scrap value of part {number}"
      inputmode="numeric"
      value={edit @part.scrap}
    />
    <button
      type="button"
      class="ghost icon"
      aria-label="Remove part {number}"
      disabled={not may_remove}
      on.click={on.remove()}
    >
      <Icon name={icons.trash_2}/>
    </button>
  </li>
}
