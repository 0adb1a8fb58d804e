// test/earlier_release.py has a seller whom an earlier release disabled.
import tasks
import test_tabs { css }
import server/scenarios { becomes_true, kill, start }
import ./account { joined, signed_in }
import ./bids
import ./catalog { Status }
import ./closing
import ./examples { Participant, Scene, new_sale, open_sale }
import ./main { play }
import ./people { disable, enable, id_of }
import ./questions
import ./sales

with scenarios

const paused = "This sale is paused, so it isn't taking bids or questions."

fn listed(reader: Participant, status: Status, search: Str = "") -> List<Text> {
  reader.send(Server.catalog.browse(status, search, none)).sales.map(sale => sale.id)
}

test "a disabled seller's sale is unlisted and takes nothing, until they're enabled" {
  play(() => {
    Scene { id, bo, cy, .. } = new_sale()
    other_id = open_sale(bo.client)
    bo.bid(:whole, 2_500)
    as_it_was = bo.sale()
    disable("ann")
    if each(false, true) {
      kill()
      start([])
    }

    (bid, question) = (Server.bids.place(id, :whole, 3_000), Server.questions.ask(id, "Running?"))
    expect cy.send(bid) fails e and e.message == paused
    expect cy.send(question) fails e and e.message == paused
    expect listed(cy, :open) == [other_id] and listed(cy, :open, "welding") == [other_id]
    expect signed_in("admin").send(Server.closing.close_regardless(id)) fails e
      and e.message == "Only its seller can close a sale."
    cy.in_sale(other_id).bid(:whole, 3_000)

    enable("ann")
    expect listed(cy, :open) == [other_id, id] and bo.sale() == as_it_was
    _ = cy.send(bid)
    cy.send(question)
  })
}

test "disabling a seller leaves their closed sales as they were" with test_tabs {
  play(() => {
    Scene { id, ann, bo, .. } = new_sale()
    bo.bid(:whole, 2_500)
    ann.close_regardless()
    as_it_was = (bo.sale(), bo.deals())
    disable("ann")
    expect (bo.sale(), bo.deals()) == as_it_was
    expect listed(bo, :closed) == [id] and not bo.open_tab("/bids").is_visible("Paused")
  })
}

test "a bid that races its seller's disabling is either saved, or refused as paused" {
  play(() => {
    (id, bo, admin) = (open_sale(joined("ann")), joined("bo"), signed_in("admin"))
    disabling = Server.people.set_disabled(id_of(admin, "ann"), true)
    simulate(only: [], () => {
      replies = tasks.map_index(2, i => match i {
        0 => bo.post_call(Server.bids.place(id, :whole, 3_000))
        else => admin.post_call(disabling)
      })

      is_saved = bo.send(Server.sales.one(id)).bid_count == 1
      expect replies[1].status() == 200
      expect if is_saved { replies[0].status() == 200 } else { replies[0].contains(paused) }
    })
  })
}

test "open screens say that a sale is paused, and a bid from an old one is refused" with test_tabs {
  play(() => {
    Scene { bo, cy, .. } = new_sale()
    bo.bid(:whole, 2_500)
    (page, own_bids, late) = (bo.open_page(), bo.open_tab("/bids"), cy.open_page())
    late.click("Bid on the whole cell")
    late.type("Your bid ($)", "3000")
    late.set_network(:late_request(2s))
    late.click("Bid $3,000")
    disable("ann")
    expect becomes_true(15s, () => late.texts(css(".form-error")) == [paused])
    expect late.is_disabled("Bid $3,000")
    expect page.texts(css(".facts .badge")) == ["Paused"] and own_bids.is_visible("Paused")
    expect not page.is_visible("Bid on Arm") and not page.is_visible("Send question")

    enable("ann")
    expect becomes_true(5s, () => page.texts(css(".facts .badge")) == ["Open for bids"])
    expect page.texts(css(".own-bid")) == ["$2,500 · Winning"] and not own_bids.is_visible("Paused")
  })
}
