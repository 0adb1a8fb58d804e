// Setting, changing and ending a maximum. bid_saving.tests has the bids that maximums place.
import test_tabs { css }
import server/scenarios { wait }
import ./account { signed_in }
import ./catalog
import ./closing
import ./examples { Participant, Scene, arm, controller, new_sale, open_sale, turntable }
import ./main { play }
import ./people { disable, enable, id_of }

with scenarios

test "a maximum has to beat the best bid and reach the scrap value, or its bid is refused too" {
  play(() => {
    Scene { ann, bo, cy, .. } = new_sale()
    expect bo.bid(arm, 100, 1_199) fails e
      and e.message == "Your maximum has to reach the scrap value of $1,200."
    expect bo.bid(:whole, 100, 1_999) fails e
      and e.message == "Your maximum has to reach the scrap value of $2,000."
    expect bo.bid(arm, 1_500, 1_500) fails e
      and e.message == "Your maximum has to be higher than the bid of $1,500."
    expect bo.bid(:part(3), 1_500, 2_000) fails e and e.kind is :not_found
    expect ann.sale().bid_count == 0

    bo.bid(arm, 1_500)
    cy.bid(arm, 2_000)
    expect bo.bid(arm, 2_000, 9_000) fails e and e.kind is :invalid
    expect bo.set_maximum(arm, 2_000) fails e
      and e.message == "Your maximum has to be higher than the bid of $2,000."
    expect bo.maximums() == [0, 0, 0, 0]
    bo.set_maximum(arm, 2_001)
    expect bo.maximums() == [0, 2_001, 0, 0] and cy.maximums() == [0, 0, 0, 0]
  })
}

test "a maximum needs a bid on its lot that isn't struck out" {
  play(() => {
    Scene { ann, bo, .. } = new_sale()
    bo.bid(arm, 1_500)
    bo.bid(turntable, 600)
    ann.strike(1)
    for lot in [arm, controller, Lot.part(3)] {
      expect bo.set_maximum(lot, 5_000) fails e
        and e.message == "Place a bid along with your maximum."
    }
  })
}

test "a buyer can change or remove their maximums, which are all on one side" {
  play(() => {
    Scene { bo, .. } = new_sale()
    bo.bid(arm, 1_500, 5_000)
    bo.bid(controller, 400, 900)
    bo.set_maximum(arm, 4_000)
    bo.bid(arm, 1_600)
    expect bo.send(Server.catalog.bidding())[0].bids.map(bid => bid.maximum else 0) == [4_000, 900]

    for lot in [arm, controller] {
      expect bo.bid(:whole, 2_500, 3_000) fails e and e.message.contains("have to be on one side")
      bo.remove_maximum(lot)
    }

    bo.bid(:whole, 2_500, 3_000)
    expect bo.set_maximum(arm, 5_000) fails e and e.message.contains("have to be on one side")
    expect bo.maximums() == [3_000, 0, 0, 0]
  })
}

test "a buyer's maximums end in every sale if they're disabled, or made staff or an admin" {
  play(() => {
    Scene { id, ann, bo, cy, .. } = new_sale()
    admin = signed_in("admin")
    (other_id, bo_id) = (open_sale(ann.client), id_of(admin, "bo"))
    bo.bid(arm, 1_500, 5_000)
    bo.in_sale(other_id).bid(:whole, 2_500, 5_000)
    cy.bid(controller, 400, 900)
    undoing = [Server.people.set_disabled(bo_id, false), Server.people.set_role(bo_id, :member)]
    for call in undoing { admin.send(call) }
    expect bo.maximums() == [0, 5_000, 0, 0]

    admin.send(
      each(
        Server.people.set_disabled(bo_id, true),
        Server.people.set_role(bo_id, :staff),
        Server.people.set_role(bo_id, :admin),
      )
    )
    expect bo.set_maximum(arm, 6_000) fails e and e.kind is :forbidden | :signed_out
    for call in undoing.reversed() { admin.send(call) }
    for sale_id in [id, other_id] {
      expect Participant { client: signed_in("bo"), sale_id }.maximums() == [0, 0, 0, 0]
    }

    expect cy.maximums() == [0, 0, 900, 0]
  })
}

test "in a paused sale a maximum can only be removed, and in a closed one not even that" {
  play(() => {
    Scene { id, bo, .. } = new_sale()
    bo.bid(arm, 1_500, 5_000)
    bo.bid(controller, 400, 900)
    disable("ann")
    expect bo.set_maximum(arm, 6_000) fails e and e.message == pausing.refusal
    bo.remove_maximum(controller)

    enable("ann")
    signed_in("ann").send(Server.closing.close_regardless(id))
    expect bo.set_maximum(arm, 6_000) fails e and e.kind is :forbidden
    expect bo.remove_maximum(arm) fails e and e.message == "This sale has already closed."
    expect bo.maximums() == [0, 5_000, 0, 0]
  })
}

// ## Through the page

test "a buyer sets a maximum with a bid, sees it, changes it and removes it" with test_tabs {
  play(() => {
    Scene { bo, cy, .. } = new_sale()
    tab = bo.open_page()
    tab.click("Bid on Arm")
    tab.type("Your bid ($)", "1500")
    tab.type("Your maximum ($)", "$5,000")
    tab.click("Bid $1,500, and up to $5,000")
    expect tab.texts(css(".maximums strong")) == ["$5,000"] and tab.count(css("dialog")) == 0
    expect not cy.open_page().is_visible("Your maximums")

    tab.click("Change your maximum for Arm")
    expect tab.has_text(css(".maximum-hint"), "It's $5,000 now")
    tab.type("Your maximum ($)", "2500.00")
    tab.click("Set a maximum of $2,500")
    tab.click("Bid on Arm")
    tab.type("Your bid ($)", "1600")
    tab.click("Bid $1,600")
    expect tab.is_visible("2 bids from 1 bidder")
      and not tab.is_visible("The bidding has reached it.")

    cy.bid(arm, 2_500)
    tab.click("Your bids")
    expect tab.texts(css(".maximum")) == ["Your maximum: $2,500"]
    tab.click("Welding cell")
    expect tab.is_visible("The bidding has reached it.")
    tab.click("Remove your maximum for Arm")
    tab.click("Remove it")
    expect not tab.is_visible("Your maximums") and bo.maximums() == [0, 0, 0, 0]
  })
}

test "Remove asks first, and says what a later strike does to the maximum's bids" with test_tabs {
  play(() => {
    Scene { ann, bo, cy, di, .. } = new_sale()
    di.bid(turntable, 100)
    bo.bid(arm, 1_200, 18_000)
    cy.bid(:whole, 14_800)
    tab = bo.open_page()
    tab.click("Remove your maximum for Arm")
    expect tab.is_visible("Remove your maximum for Arm?") and bo.maximums() == [0, 18_000, 0, 0]
    expect tab.is_visible(
      "The bids that it has placed stand for now. But if an earlier bid is struck out, "
        + "they're struck out too, and aren't placed again."
    )

    removes = each(false, true)
    tab.click(if removes { "Remove it" } else { "Cancel" })
    expect tab.is_visible("Your maximum is removed.") == removes
    expect tab.texts(css(".own-bid")) == ["$14,001 · Winning"]

    ann.strike(1)
    wait(5s)
    if removes {
      expect ann.history(from: 3) == ["cy 14800", "bo 14001 auto struck"]
      expect tab.is_visible("If it closed now, this cell would go whole for $14,800.")
    } else {
      expect ann.history(from: 4) == ["bo 14001 auto struck", "bo 14001 auto"]
      expect tab.texts(css(".own-bid")) == ["$14,001 · Winning"]
    }
  })
}

test "a maximum that's mistyped or refused stops its bid too" with test_tabs {
  play(() => {
    Scene { bo, .. } = new_sale()
    tab = bo.open_page()
    tab.click("Bid on Arm")
    for (bid, maximum, field, words) in [
      ("100", "1199", "Your maximum ($)", "Your maximum has to reach the scrap value of $1,200."),
      ("100", "2500.50", "Your maximum ($)", "Enter whole dollars, from 1 to 100,000,000."),
      ("100", "100000001", "Your maximum ($)", "Enter whole dollars, from 1 to 100,000,000."),
      ("", "5000", "Your bid ($)", "Enter whole dollars, from 1 to 100,000,000."),
    ] {
      tab.type("Your bid ($)", bid)
      tab.type("Your maximum ($)", maximum)
      tab.click(css("dialog .primary"))
      expect tab.texts(css(".field-error")) == [words] and tab.is_focused(field)
    }

    expect bo.sale().bid_count == 0
  })
}

test "the bid form says that a maximum may answer, and then that one has" with test_tabs {
  play(() => {
    Scene { bo, cy, .. } = new_sale()
    bo.bid(arm, 1_500, 5_000)
    tab = cy.open_page()
    tab.click("Bid on Arm")
    expect tab.has_text(css("dialog"), "a maximum may answer it at once")
    expect tab.texts(css(".suggestions strong")) == ["$1,501"]
    tab.type("Your bid ($)", "2000")
    tab.set_network(each(:ok, :lost_reply(1)))
    tab.click("Bid $2,000")
    wait(45s)
    expect tab.texts(css(".defeat"))
      == ["Another buyer's maximum has just beaten you, with an automatic bid of $2,001."]
    expect tab.texts(css(".suggestions strong")) == ["$2,002"]
    tab.click("Cancel")
    expect tab.is_visible("3 bids from 2 bidders") and tab.count(css(".automatic")) == 1
    expect tab.texts(css(".history tr:first-child .automatic")) == ["Automatic"]

    tab.click("Bid on the whole cell")
    tab.type("Your bid ($)", "3000")
    tab.click("Bid $3,000")
    expect tab.texts(css(".defeat"))
      == ["A maximum has just beaten you, by taking the parts to $3,001."]
  })
}

test "a seller is told what a strike or a bar does to maximums, even with none" with test_tabs {
  play(() => {
    Scene { ann, bo, .. } = new_sale()
    bo.bid(arm, 1_500)
    tab = ann.open_page()
    tab.click(each("Strike out bid 1", "Bar the bidder of bid 1"))
    for words in ["will end", "Every automatic bid placed along with or after", "will bid afresh"] {
      expect tab.has_text(css("dialog"), words)
    }
  })
}
