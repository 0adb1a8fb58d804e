import calls { Edit }
import test_tabs
import server/scenarios { anonymous }
import ./account { joined, signed_in }
import ./examples { open_sale, welding_cell }
import ./main { play }

with scenarios, test_tabs

test "a seller opens a draft for bids, and takes it back" {
  play(() => {
    (ann, bo) = (joined("ann"), joined("bo"))
    tab = ann.open_tab("/selling/drafts/{ann.send(Server.drafts.add(welding_cell()))}")
    tab.click("Open for bids")
    tab.click("Open the sale")
    expect ann.send(Server.drafts.mine()).is_empty()

    buyer = bo.open_tab(tab.address())
    expect buyer.is_visible("It ran two shifts until May.")
    expect not buyer.is_visible("Take back to draft")

    tab.click("Take back to draft")
    expect ann.send(Server.drafts.mine()).map(draft => draft.listing) == [welding_cell()]
    buyer.reload()
    expect buyer.is_visible("There's no such sale. Its seller may have taken it down.")
  })
}

test "a draft opens once, and only as its seller last saw it" {
  play(() => {
    ann = joined("ann")
    id = ann.send(Server.drafts.add(welding_cell()))
    stale = ann.send(Server.drafts.one(id))
    renamed = Edit.of(stale.listing, Listing { ..stale.listing, title: "Cell 7" })
    _ = ann.send(Server.drafts.update(id, renamed))
    expect ann.send(Server.sales.open(Seen.of(stale))) fails e and e.code == "changed_elsewhere"

    opening = Server.sales.open(Seen.of(ann.send(Server.drafts.one(id))))
    expect joined("bo").send(opening) fails e and e.kind is :not_found
    _ = ann.send(opening)
    expect ann.send(opening) fails e and e.kind is :not_found
  })
}

test "a visitor can't see a sale, and not even an admin can take it down" {
  play(() => {
    id = open_sale(joined("ann"))
    expect anonymous().send(Server.sales.one(id)) fails e and e.kind is :signed_out
    for other in [joined("bo"), signed_in("admin")] {
      expect other.send(Server.sales.take_down(id)) fails e
        and e.message == "Only its seller can take a sale down."
    }
  })
}
