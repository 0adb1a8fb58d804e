// Ann sells the welding cell, whose parts are worth $1,200, $300 and $500 as scrap. Bo, Cy and Di
// are the ticket's A, B and C.
import test_tabs { css }
import server/scenarios { TestClient, wait }
import ./account { joined, signed_in }
import ./bidding { history }
import ./bids
import ./catalog
import ./closing
import ./examples { Scene, arm, controller, open_sale }
import ./main { play }
import ./people { disable, enable, id_of }
import ./sales
import ./strikes

with scenarios

// One person in one sale.
pub data Buyer { client: TestClient, sale_id: Text }

pub fn Buyer.bid(self, lot: Lot, amount: Amount, maximum: Amount? = none) -> ignorable Defeat? {
  @client.send(Server.bids.place(@sale_id, lot, amount, maximum))
}

pub fn Buyer.set(self, lot: Lot, maximum: Amount) -> ignorable Defeat? {
  @client.send(Server.maximums.set(@sale_id, lot, maximum))
}

pub fn Buyer.remove(self, lot: Lot) { @client.send(Server.maximums.remove(@sale_id, lot)) }

// For the whole cell and then each part, with 0 for none.
pub fn Buyer.maximums(self) -> List<Int> {
  sale = @client.send(Server.sales.one(@sale_id))
  ([sale.whole] + sale.parts).map(lot => lot.my_maximum else 0)
}

pub fn new_sale() -> (Scene, Buyer, Buyer, Buyer) {
  (ann, bo, cy, di) = (joined("ann"), joined("bo"), joined("cy"), joined("di"))
  sale_id = open_sale(ann)
  (
    Scene { id: sale_id, ann, bo, cy, di },
    Buyer { client: bo, sale_id },
    Buyer { client: cy, sale_id },
    Buyer { client: di, sale_id },
  )
}

test "a maximum has to beat the best bid and reach the scrap value, or its bid is refused too" {
  play(() => {
    (scene, a, b, _) = new_sale()
    expect a.bid(arm, 100, 1_199) fails e
      and e.message == "Your maximum has to reach the scrap value of $1,200."
    expect a.bid(:whole, 100, 1_999) fails e
      and e.message == "Your maximum has to reach the scrap value of $2,000."
    expect a.bid(arm, 1_500, 1_500) fails e
      and e.message == "Your maximum has to be higher than the bid of $1,500."
    expect a.bid(:part(3), 1_500, 2_000) fails e and e.kind is :not_found
    expect scene.ann.send(Server.sales.one(scene.id)).bid_count == 0

    a.bid(arm, 1_500)
    b.bid(arm, 2_000)
    expect a.bid(arm, 2_000, 9_000) fails e and e.kind is :invalid
    expect a.set(arm, 2_000) fails e
      and e.message == "Your maximum has to be higher than the bid of $2,000."
    expect a.maximums() == [0, 0, 0, 0]
    a.set(arm, 2_001)
    expect a.maximums() == [0, 2_001, 0, 0] and b.maximums() == [0, 0, 0, 0]
  })
}

test "a maximum needs a bid on its lot that isn't struck out" {
  play(() => {
    (scene, a, _, _) = new_sale()
    a.bid(arm, 1_500)
    a.bid(:part(2), 600)
    scene.ann.send(Server.strikes.strike(scene.id, 1))
    for lot in [arm, controller, Lot.part(3)] {
      expect a.set(lot, 5_000) fails e and e.message == "Place a bid along with your maximum."
    }
  })
}

test "a buyer can change or remove their maximums, which are all on one side" {
  play(() => {
    (_, a, _, _) = new_sale()
    a.bid(arm, 1_500, 5_000)
    a.bid(controller, 400, 900)
    a.set(arm, 4_000)
    a.bid(arm, 1_600)
    expect a.client.send(Server.catalog.bidding())[0].bids.map(bid => bid.maximum else 0)
      == [4_000, 900]

    for lot in [arm, controller] {
      expect a.bid(:whole, 2_500, 3_000) fails e and e.message.contains("have to be on one side")
      a.remove(lot)
    }

    a.bid(:whole, 2_500, 3_000)
    expect a.set(arm, 5_000) fails e and e.message.contains("have to be on one side")
    expect a.maximums() == [3_000, 0, 0, 0]
  })
}

test "a buyer's maximums end in every sale if they're disabled, or made staff or an admin" {
  play(() => {
    ((scene, a, b, _), admin) = (new_sale(), signed_in("admin"))
    (other_id, id) = (open_sale(scene.ann), id_of(admin, "bo"))
    a.bid(arm, 1_500, 5_000)
    _ = a.client.send(Server.bids.place(other_id, :whole, 2_500, 5_000))
    b.bid(controller, 400, 900)
    undoing = [Server.people.set_disabled(id, false), Server.people.set_role(id, :member)]
    for call in undoing { admin.send(call) }
    expect a.maximums() == [0, 5_000, 0, 0]

    admin.send(
      each(
        Server.people.set_disabled(id, true),
        Server.people.set_role(id, :staff),
        Server.people.set_role(id, :admin),
      )
    )
    expect a.set(arm, 6_000) fails e and e.kind is :forbidden | :signed_out
    for call in undoing.reversed() { admin.send(call) }
    for sale_id in [scene.id, other_id] {
      expect Buyer { client: signed_in("bo"), sale_id }.maximums() == [0, 0, 0, 0]
    }

    expect b.maximums() == [0, 0, 900, 0]
  })
}

test "in a paused sale a maximum can only be removed, and in a closed one not even that" {
  play(() => {
    (scene, a, _, _) = new_sale()
    a.bid(arm, 1_500, 5_000)
    a.bid(controller, 400, 900)
    disable("ann")
    expect a.set(arm, 6_000) fails e and e.message == pausing.refusal
    a.remove(controller)

    enable("ann")
    signed_in("ann").send(Server.closing.close_regardless(scene.id))
    expect a.set(arm, 6_000) fails e and e.kind is :forbidden
    expect a.remove(arm) fails e and e.message == "This sale has already closed."
    expect a.maximums() == [0, 5_000, 0, 0]
  })
}

// ## Through the page

test "a buyer sets a maximum with a bid, sees it, changes it and removes it" with test_tabs {
  play(() => {
    (scene, a, b, _) = new_sale()
    tab = a.client.open_tab("/sales/{scene.id}")
    tab.click("Bid on Arm")
    tab.type("Your bid ($)", "1500")
    tab.type("Your maximum ($)", "$5,000")
    tab.click("Bid $1,500, and up to $5,000")
    expect tab.texts(css(".maximums strong")) == ["$5,000"] and tab.count(css("dialog")) == 0
    expect not b.client.open_tab("/sales/{scene.id}").is_visible("Your maximums")

    tab.click("Change your maximum for Arm")
    expect tab.has_text(css(".maximum-hint"), "It's $5,000 now")
    tab.type("Your maximum ($)", "2500.00")
    tab.click("Set a maximum of $2,500")
    tab.click("Bid on Arm")
    tab.type("Your bid ($)", "1600")
    tab.click("Bid $1,600")
    expect tab.is_visible("2 bids from 1 bidder")
      and not tab.is_visible("The bidding has reached it.")

    b.bid(arm, 2_500)
    tab.click("Your bids")
    expect tab.texts(css(".maximum")) == ["Your maximum: $2,500"]
    tab.click("Welding cell")
    expect tab.is_visible("The bidding has reached it.")
    tab.click("Remove your maximum for Arm")
    tab.click("Remove it")
    expect not tab.is_visible("Your maximums") and a.maximums() == [0, 0, 0, 0]
  })
}

test "Remove asks first, and says what a later strike does to the maximum's bids" with test_tabs {
  play(() => {
    (scene, a, b, c) = new_sale()
    c.bid(:part(2), 100)
    a.bid(arm, 1_200, 18_000)
    b.bid(:whole, 14_800)
    tab = a.client.open_tab("/sales/{scene.id}")
    tab.click("Remove your maximum for Arm")
    expect tab.is_visible("Remove your maximum for Arm?") and a.maximums() == [0, 18_000, 0, 0]
    expect tab.is_visible(
      "The bids that it has placed stand for now. But if an earlier bid is struck out, "
        + "they're struck out too, and aren't placed again."
    )

    removes = each(false, true)
    tab.click(if removes { "Remove it" } else { "Cancel" })
    expect tab.is_visible("Your maximum is removed.") == removes
    expect tab.texts(css(".own-bid")) == ["$14,001 · Winning"]

    scene.ann.send(Server.strikes.strike(scene.id, 1))
    wait(5s)
    if removes {
      expect history(scene, from: 3) == ["cy 14800", "bo 14001 auto struck"]
      expect tab.is_visible("If it closed now, this cell would go whole for $14,800.")
    } else {
      expect history(scene, from: 4) == ["bo 14001 auto struck", "bo 14001 auto"]
      expect tab.texts(css(".own-bid")) == ["$14,001 · Winning"]
    }
  })
}

test "a maximum that's mistyped or refused stops its bid too" with test_tabs {
  play(() => {
    (scene, a, _, _) = new_sale()
    tab = a.client.open_tab("/sales/{scene.id}")
    tab.click("Bid on Arm")
    for (bid, maximum, field, words) in [
      ("100", "1199", "Your maximum ($)", "Your maximum has to reach the scrap value of $1,200."),
      ("100", "2500.50", "Your maximum ($)", "Enter whole dollars, from 1 to 100,000,000."),
      ("100", "100000001", "Your maximum ($)", "Enter whole dollars, from 1 to 100,000,000."),
      ("", "5000", "Your bid ($)", "Enter whole dollars, from 1 to 100,000,000."),
    ] {
      tab.type("Your bid ($)", bid)
      tab.type("Your maximum ($)", maximum)
      tab.click(css("dialog .primary"))
      expect tab.texts(css(".field-error")) == [words] and tab.is_focused(field)
    }

    expect a.client.send(Server.sales.one(scene.id)).bid_count == 0
  })
}

test "the bid form says that a maximum may answer, and then that one has" with test_tabs {
  play(() => {
    (scene, a, b, _) = new_sale()
    a.bid(arm, 1_500, 5_000)
    tab = b.client.open_tab("/sales/{scene.id}")
    tab.click("Bid on Arm")
    expect tab.has_text(css("dialog"), "a maximum may answer it at once")
    expect tab.texts(css(".suggestions strong")) == ["$1,501"]
    tab.type("Your bid ($)", "2000")
    tab.set_network(each(:ok, :lost_reply(1)))
    tab.click("Bid $2,000")
    wait(45s)
    expect tab.texts(css(".defeat"))
      == ["Another buyer's maximum has just beaten you, with an automatic bid of $2,001."]
    expect tab.texts(css(".suggestions strong")) == ["$2,002"]
    tab.click("Cancel")
    expect tab.is_visible("3 bids from 2 bidders") and tab.count(css(".automatic")) == 1
    expect tab.texts(css(".history tr:first-child .automatic")) == ["Automatic"]

    tab.click("Bid on the whole cell")
    tab.type("Your bid ($)", "3000")
    tab.click("Bid $3,000")
    expect tab.texts(css(".defeat"))
      == ["A maximum has just beaten you, by taking the parts to $3,001."]
  })
}

test "a seller is told what a strike or a bar does to maximums, even with none" with test_tabs {
  play(() => {
    (scene, a, _, _) = new_sale()
    a.bid(arm, 1_500)
    tab = scene.ann.open_tab("/sales/{scene.id}")
    tab.click(each("Strike out bid 1", "Bar the bidder of bid 1"))
    for words in ["will end", "Every automatic bid placed along with or after", "will bid afresh"] {
      expect tab.has_text(css("dialog"), words)
    }
  })
}
