// test/earlier_release.py has sales and a draft from before such names were refused.
import calls { Edit }
import test_tabs { css }
import server/scenarios
import ../share/listing { Listing, Name }
import ./account { joined }
import ./drafts
import ./examples { open_sale, welding_cell }
import ./main { play }

with scenarios

// The first and the last of its three parts have these names.
fn cell_with(first: Str, last: Str) -> Listing {
  var cell = welding_cell()
  cell.parts[0].name = Name.of(first) else never
  cell.parts[2].name = Name.of(last) else never
  cell
}

const same_name = "Part 3 has the same name as part 1. Give each part a name of its own."
const whole_name = "Part 1 can't be named \"Whole cell\", which means all of the parts together."

test "a listing isn't saved if a winner couldn't tell its lots apart" {
  play(() => {
    ann = joined("ann")
    id = ann.send(Server.drafts.add(welding_cell()))
    for (first, last, reason) in [
      ("Fixture", "Fixture", same_name),
      ("Fixture", " fixture ", same_name),
      ("Weld gun", "WELD \t gun", same_name),
      ("Weld gun", "Weld\u{a0}gun", same_name),
      ("Stäubli", "STA\u{308}UBLI", same_name),
      ("WHOLE CELL", "Fixture", whole_name),
      (" whole   Cell", "Fixture", whole_name),
    ] {
      cell = cell_with(first, last)
      expect ann.send(Server.drafts.add(cell)) fails e and e.message == reason
      expect ann.send(Server.drafts.update(id, Edit.of(welding_cell(), cell))) fails e
        and e.message == reason
    }

    expect ann.send(Server.drafts.mine()).map(draft => draft.listing) == [welding_cell()]
  })
}

test "names that only look alike are accepted" {
  play(() => {
    ann = joined("ann")
    for (first, last) in [("Fixture 1", "Fixture 2"), ("Whole cell guard", "Cell"), ("A B", "AB")] {
      _ = open_sale(ann, cell_with(first, last))
    }
  })
}

test "either form points to the part at fault, and saves once it's renamed" with test_tabs {
  play(() => {
    ann = joined("ann")
    id = ann.send(Server.drafts.add(welding_cell()))
    tab = ann.open_tab(each("/selling/new", "/selling/drafts/{id}/edit"))
    for label in ["Title", "Selling group", "Pickup location"] { tab.type(label, "Ours") }
    for i, name in ["WHOLE CELL", "Fixture", " fixture "] {
      tab.type("Name of part {i + 1}", name)
      tab.type("Scrap value of part {i + 1}", "100")
    }

    tab.click("Save draft")
    expect tab.texts(css(".part-rows li:nth-child(1) .field-error")) == [whole_name]
    tab.type("Name of part 1", "Fixture")
    tab.type("Name of part 2", "Arm")
    tab.click("Save draft")
    expect tab.texts(css(".part-rows li:nth-child(3) .field-error")) == [same_name]
    expect tab.count(css(".field-error")) == 1 and tab.is_focused("Name of part 3")
    tab.type("Name of part 3", "Fixture 2")
    tab.click("Save draft")
    expect tab.is_visible("3 parts, worth $300 as scrap")
  })
}
