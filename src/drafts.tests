import test_tabs { BrowserTab, css }
import server/scenarios { TestClient }
import ./account { joined, sign_in_by_form }
import ./examples { welding_cell }
import ./main { play }
import ./sales

with scenarios, test_tabs

fn describe_cell(tab: BrowserTab) {
  tab.type("Title", "Palletizing cell")
  tab.type("Selling group", "Packaging")
  tab.type("Pickup location", "Dayton, OH")
  for i, (name, scrap) in [("KR 180", "900"), ("KR C4", "150"), ("Pallet nest", "0")] {
    tab.type("Name of part {i + 1}", name)
    tab.type("Scrap value of part {i + 1}", scrap)
  }
}

test "a seller describes a cell, adding and removing parts" {
  play(() => {
    ann = joined("ann")
    tab = ann.open_tab("/selling/new")
    describe_cell(tab)
    tab.click("Add a part")
    tab.type("Kind of part 4", "guarding")
    tab.type("Name of part 4", "Fence")
    tab.type("Scrap value of part 4", "75")
    tab.click("Remove part 2")
    expect tab.texts(css("output")) == ["$975"]
    tab.click("Save draft")

    parts = copy ann.send(Server.drafts.mine())[0].listing.parts
    expect parts.map(part => "{part.kind.name} {part.name} {part.scrap}")
      == ["arm KR 180 900", "fixture Pallet nest 0", "guarding Fence 75"]
    expect tab.texts(css("tbody .number")) == ["$900", "$0", "$75"]
    tab.visit("/selling")
    expect tab.texts(css(".drafts small")) == ["3 parts · $975 as scrap"]
  })
}

test "a reload doesn't clear a cell that has had a part added" {
  play(() => {
    tab = joined("ann").open_tab("/selling/new")
    describe_cell(tab)
    tab.click("Add a part")
    tab.type("Name of part 4", "Fence")
    tab.reload()
    expect tab.value("Title") == "Palletizing cell" and tab.value("Name of part 4") == "Fence"
  })
}

test "a scrap value that makes no sense is explained, and nothing is saved" {
  play(() => {
    ann = joined("ann")
    tab = ann.open_tab("/selling/new")
    describe_cell(tab)
    tab.type("Scrap value of part 2", each("-5", "100000001"))
    tab.click("Save draft")
    expect tab.is_visible("Enter whole dollars, from 0 to 100,000,000.")
    expect tab.value("Title") == "Palletizing cell" and ann.send(Server.drafts.mine()).is_empty()
  })
}

test "each seller's list has only their own drafts" {
  play(() => {
    _ = joined("ann").send(Server.drafts.add(welding_cell()))
    expect joined("bo").open_tab("/selling").is_visible("You aren't selling anything yet")
  })
}

test "a seller corrects a draft, and then deletes it" {
  play(() => {
    ann = joined("ann")
    _ = ann.send(Server.drafts.add(welding_cell()))
    tab = ann.open_tab("/selling")
    tab.click("Welding cell")
    tab.click("Edit")
    tab.type("Scrap value of part 1", "1500")
    tab.click("Save draft")
    expect tab.is_visible("3 parts, worth $2,300 as scrap")
    tab.click("Delete")
    tab.click("Delete draft")
    expect tab.is_visible("You aren't selling anything yet")
  })
}

test "an old screen can't overwrite or delete a draft that has been edited since" {
  play(() => {
    ann = joined("ann")
    id = ann.send(Server.drafts.add(welding_cell()))
    seen = ann.send(Server.drafts.one(id))
    moved = Edit.of(seen.listing, Listing { ..seen.listing, location: "Lima, OH" })
    renamed = Edit.of(seen.listing, Listing { ..seen.listing, title: "Cell 7" })
    _ = ann.send(Server.drafts.update(id, moved))
    expect ann.send(Server.drafts.update(id, renamed)) fails e and e.code == "changed_elsewhere"
    expect ann.send(Server.drafts.delete(Seen.of(seen))) fails e and e.code == "changed_elsewhere"
    expect ann.send(Server.drafts.one(id)).listing.location == "Lima, OH"
  })
}

// ## Work that isn't saved yet

type FormEdit = add_part | remove_part(u8) | rename_part(u8) | change_kind(u8) | set_scrap(u8)
type FormEdits = List<FormEdit> where it.size <= 5
type Interruption = reload | link_and_back | closed_tab

fn part_count(tab: BrowserTab) -> Int { tab.count(css(".part-rows li")) }

fn make_edit(tab: BrowserTab, form_edit: FormEdit) {
  count = part_count(tab)
  match form_edit {
    :add_part => tab.click("Add a part")
    :remove_part(n) => if count > 2 { tab.click("Remove part {Int(n) % count + 1}") }
    :rename_part(n) => tab.type("Name of part {Int(n) % count + 1}", "Part {n}")
    :change_kind(n) => tab.type("Kind of part {Int(n) % count + 1}", "vision")
    :set_scrap(n) => tab.type("Scrap value of part {Int(n) % count + 1}", "{n}")
  }
}

fn form_contents(tab: BrowserTab) -> List<Text> {
  var labels: List<Text> = ["Title", "Selling group", "Pickup location"]
  for number in 1..=part_count(tab) {
    for field in ["Kind", "Name", "Condition", "Scrap value"] {
      labels.push("{field} of part {number}")
    }
  }

  labels.map(label => tab.value(label))
}

// The form for a new cell, or the one for a saved draft.
fn form_address(seller: TestClient, is_new: Bool) -> Text {
  if is_new { return "/selling/new" }
  "/selling/drafts/{seller.send(Server.drafts.add(welding_cell()))}/edit"
}

test "whatever a seller has done in a cell's form is there when they come back" (
  is_new: Bool,
  edits: FormEdits,
  interruption: Interruption,
) {
  set_time_limit(3m)
  play(() => {
    ann = joined("ann")
    address = form_address(ann, is_new)
    var tab = ann.open_tab(address)
    describe_cell(tab)
    for form_edit in edits { make_edit(tab, form_edit) }
    left = form_contents(tab)
    match interruption {
      :reload => tab.reload()
      :link_and_back => {
        tab.click("Your bids")
        tab.back()
      }
      :closed_tab => {
        tab.close()
        tab = ann.open_tab(address)
      }
    }

    expect form_contents(tab) == left
  })
}

test "what was typed doesn't come back after a cancel or a sign-out" {
  play(() => {
    ann = joined("ann")
    address = form_address(ann, is_new: each(true, false))
    tab = ann.open_tab(address)
    at_first = form_contents(tab)
    describe_cell(tab)
    tab.click("Add a part")
    way_out = each("Cancel", "Sign out")
    tab.click(way_out)
    if way_out == "Sign out" { sign_in_by_form(tab, "ann", "a-password") }
    tab.visit(address)
    expect form_contents(tab) == at_first and not tab.screen().contains("Palletizing")
  })
}

test "a cell that comes back after a reload is saved once, and the next starts blank" {
  play(() => {
    ann = joined("ann")
    tab = ann.open_tab("/selling/new")
    describe_cell(tab)
    tab.click("Add a part")
    tab.type("Name of part 4", "Fence")
    tab.type("Scrap value of part 4", "75")
    tab.reload()
    tab.click("Save draft")
    expect tab.is_visible("4 parts, worth $1,125 as scrap")
    tab.visit("/selling/new")
    expect tab.value("Title") == "" and ann.send(Server.drafts.mine()).size == 1
  })
}

test "changes to a draft that has been opened elsewhere can still be read" {
  play(() => {
    ann = joined("ann")
    id = ann.send(Server.drafts.add(welding_cell()))
    tab = ann.open_tab("/selling/drafts/{id}/edit")
    tab.type("Title", "Palletizing cell")
    _ = ann.send(Server.sales.open(Seen.of(ann.send(Server.drafts.one(id)))))
    tab.reload()
    expect tab.screen().contains("Palletizing cell")
  })
}
