import calls { Edit }
import test_tabs { BrowserTab, css, open_tab }
import server/scenarios { anonymous, becomes_true }
import ./account { join_by_form, joined, signed_in }
import ./catalog
import ./examples {
  Participant, Scene, cell_of_parts, controller, new_sale, open_sale, parts_at_4800, welding_cell,
}
import ./main { play }

with scenarios, test_tabs

test "a seller opens a draft for bids, and takes it back" {
  play(() => {
    (ann, bo) = (joined("ann"), joined("bo"))
    tab = ann.open_tab("/selling/drafts/{ann.send(Server.drafts.add(welding_cell()))}")
    tab.click("Open for bids")
    tab.click("Open the sale")
    expect ann.send(Server.drafts.mine()).is_empty()

    buyer = bo.open_tab(tab.address())
    expect buyer.is_visible("It ran two shifts until May.")
    expect not buyer.is_visible("Take back to draft")

    tab.click("Take back to draft")
    tab.click("Take it down")
    expect ann.send(Server.drafts.mine()).map(draft => draft.listing) == [welding_cell()]
    expect tab.is_visible("Draft") and tab.is_enabled("Open for bids")
    buyer.reload()
    expect buyer.is_visible("There's no such sale. Its seller may have taken it down.")
  })
}

test "a seller lands on their sale even if the reply is lost" {
  play(() => {
    ann = joined("ann")
    tab = ann.open_tab("/selling/drafts/{ann.send(Server.drafts.add(welding_cell()))}")
    tab.click("Open for bids")
    tab.set_network(:lost_reply(1), only: "sales/open")
    tab.click("Open the sale")
    expect becomes_true(45s, () => tab.is_visible("Close sale…"))
    expect ann.send(Server.catalog.selling()).size == 1
  })
}

test "a draft opens once, and only as its seller last saw it" {
  play(() => {
    ann = joined("ann")
    id = ann.send(Server.drafts.add(welding_cell()))
    stale = ann.send(Server.drafts.one(id))
    renamed = Edit.of(stale.listing, Listing { ..stale.listing, title: "Cell 7" })
    _ = ann.send(Server.drafts.update(id, renamed))
    expect ann.send(Server.sales.open(Seen.of(stale))) fails e and e.code == "changed_elsewhere"

    opening = Server.sales.open(Seen.of(ann.send(Server.drafts.one(id))))
    expect joined("bo").send(opening) fails e and e.kind is :not_found
    _ = ann.send(opening)
    expect ann.send(opening) fails e and e.kind is :not_found
  })
}

test "a visitor can't see a sale, and not even an admin can take it down" {
  play(() => {
    id = open_sale(joined("ann"))
    expect anonymous().send(Server.sales.one(id)) fails e and e.kind is :signed_out
    for other in [joined("bo"), signed_in("admin")] {
      expect other.send(Server.sales.take_down(id)) fails e
        and e.message == "Only its seller can take a sale down."
    }
  })
}

// ## What the screen shows

fn bar_widths(tab: BrowserTab, side: Str) -> List<Text> {
  pieces: Text = ".bar.for-{side} .piece"
  List.filled_by(tab.count(css(pieces)), i => {
    tab.attribute(css("{pieces}:nth-child({i + 1})"), "style") else ""
  })
}

test "with no bids, a cell would go to scrap" {
  play(() => {
    tab = new_sale().bo.open_page()
    expect tab.is_visible("If it closed now, this cell would go to scrap for $2,000.")
    expect tab.texts(css(".total")) == ["No bid", "$2,000"]
    expect tab.texts(css(".side-state p")) == ["Needs $2,000 more", "In the lead"]
  })
}

test "each part counts for its best bid or its scrap value, whichever is higher" {
  play(() => {
    Scene { di, .. } = parts_at_4800()
    tab = di.open_page()
    expect tab.texts(css(".parts td:nth-child(2)")) == ["$1,200", "$300", "$500"]
    expect tab.texts(css(".best-bid .figure")) == ["$4,000", "$250"]
    expect tab.texts(css(".counts-for .figure")) == ["$4,000", "$300", "$500"]
    expect tab.texts(css(".counts-for small"))
      == ["its best bid", "its scrap value", "its scrap value"]
    expect tab.texts(css(".for-parts .legend span")) == ["$4,000 in bids", "$800 in scrap"]
    expect tab.is_visible("2 bids from 2 bidders")
  })
}

test "the parts can be sorted by what they count for" {
  play(() => {
    Scene { di, .. } = parts_at_4800()
    di.bid(controller, 900)
    tab = di.open_page()
    tab.click(css("th button", text: "Counts for"))
    expect tab.texts(css(".part-name strong")) == ["Turntable", "Controller", "Arm"]
    tab.click("Bid on Turntable")
    expect tab.is_visible("Nobody has bid yet. Its scrap value is $500.")
  })
}

test "an open screen follows the lead as it changes, and a tie goes to the whole bid" {
  play(() => {
    Scene { bo, di, .. } = parts_at_4800()
    tab = bo.open_page()
    for (whole_bid, outcome, states, standing) in [
      (4_799, "in parts for $4,800", "Needs $1 more; In the lead", "Winning"),
      (4_800, "whole for $4,800", "In the lead; Needs $1 more", "Your side is behind"),
      (8_000, "whole for $8,000", "In the lead; Needs $3,201 more", "Your side is behind"),
    ] {
      di.bid(:whole, Amount.of(whole_bid) else never)
      expect becomes_true(5s, () => tab.texts(css(".side-state p")).join("; ") == states)
      expect tab.is_visible("If it closed now, this cell would go {outcome}.")
      expect tab.texts(css(".own-bid")) == ["$4,000 · {standing}"]
    }

    expect tab.texts(css(".total")) == ["$8,000", "$4,800"]
    expect tab.is_visible("5 bids from 3 bidders")
    expect bar_widths(tab, "whole") == ["width: 100%;"]
    expect bar_widths(tab, "parts") == ["width: 50%;", "width: 3.75%;", "width: 6.25%;"]
    expect tab.count(css(".piece.scrap")) == 2
    expect tab.attribute(css(".piece:nth-child(2)"), "data-tip") == "Controller: $300 as scrap"
  })
}

test "the seller sees bidders' names, and other bidders only their numbers" {
  play(() => {
    Scene { id, ann, cy, .. } = parts_at_4800()
    for (user, labels) in [
      (ann, "bo, cy"),
      (cy, "Bidder 1, You"),
      (Participant { client: signed_in("admin"), sale_id: id }, "Bidder 1, Bidder 2"),
    ] {
      expect user.open_page().texts(css(".best-bid .bidder")).join(", ") == labels
    }
  })
}

test "a visitor who follows a link to a sale joins, and then sees it" {
  play(() => {
    tab = open_tab("/sales/{open_sale(joined("ann"))}")
    expect tab.is_visible("For example: Whole needs $2,500 more")
      and not tab.is_visible("Welding cell")
    join_by_form(tab, "bo")
    expect tab.is_visible("Bid on the whole cell")
  })
}

test "all forty parts of the largest cell are shown, and add up to more than any one bid can" {
  play(() => {
    tab = new_sale(cell_of_parts(40, scrap: 100_000_000)).bo.open_page()
    expect tab.count(css(".counts-for")) == 40
    expect tab.texts(css(".total")) == ["No bid", "$4,000,000,000"]
  })
}
