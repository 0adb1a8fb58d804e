// The first tests call the server directly, as anyone could, and the rest use the page.
import calls { Seen }
import tasks
import test_tabs { css }
import server/scenarios { anonymous, becomes_true, kill, start, wait }
import ./account { joined, signed_in }
import ./closing
import ./examples {
  Participant, Scene, arm, controller, new_sale, open_sale, parts_at_4800, turntable,
}
import ./main { play }
import ./people { id_of, invited }
import ./sales
import ./drafts

with scenarios

fn best_bid(reader: Participant, lot: Lot) -> Amount? { reader.sale().contest.best_bid(lot) }

test "a bid has to beat the best one for the same thing, and no other" {
  play(() => {
    Scene { bo, cy, .. } = new_sale()
    lot: Lot = each(:whole, arm)
    bo.bid(lot, 3_000)
    for amount in [2_999, 3_000] {
      expect cy.bid(lot, amount) fails e
        and e.message == "The best bid is now $3,000, and yours has to be higher."
    }

    cy.bid(controller, 1)
    cy.bid(lot, 3_001)
    cy.bid(lot, 3_002)
    expect best_bid(bo, lot) == 3_002 and best_bid(bo, controller) == 1
  })
}

test "a seller, a visitor and a bid for nothing are all refused" {
  play(() => {
    Scene { id, ann, bo, .. } = new_sale()
    expect ann.bid(:whole, 5_000) fails e and e.message == "You can't bid on your own cell."
    expect anonymous().send(Server.bids.place(id, :whole, 5_000)) fails e and e.kind is :signed_out
    expect bo.bid(:part(3), 5_000) fails e and e.message == "This cell has no such part."
  })
}

const staff_refusal = "Staff and admins can't bid, since they can disable other bidders."

test "staff and admins can't bid, but a bid from before someone got the role stands" {
  play(() => {
    Scene { id, ann, bo, .. } = new_sale()
    admin = signed_in("admin")
    bo.bid(:whole, 5_000)
    raise = Server.bids.place(id, :whole, 5_001)
    for rival in [invited("clerk", :staff).0, copy admin] {
      expect rival.send(raise) fails e and e.message == staff_refusal
    }

    admin.send(Server.people.set_role(id_of(admin, "bo"), :staff))
    expect bo.send(raise) fails e and e.message == staff_refusal
    ann.send(Server.closing.close(id, Seen.of(1)))
    expect ann.deals().map(deal => "{deal.name} {deal.total}") == ["bo 5000"]
  })
}

test "a sale can't be taken down once it has a bid" {
  play(() => {
    Scene { id, ann, bo, .. } = new_sale()
    bo.bid(turntable, 10)
    expect not ann.sale().may_take_down
    expect ann.send(Server.sales.take_down(id)) fails e
      and e.message == "Someone has bid, so this sale can't be taken down."
  })
}

test "a bid from before a sale was taken down doesn't land on the one that's opened next" {
  play(() => {
    ann = joined("ann")
    old_id = open_sale(ann)
    draft = ann.send(Server.drafts.one(ann.send(Server.sales.take_down(old_id))))
    _ = ann.send(Server.sales.open(Seen.of(draft)))
    expect joined("bo").send(Server.bids.place(old_id, :whole, 5_000)) fails e
      and e.kind is :not_found
  })
}

test "of four people who bid the same amount at once, exactly one succeeds" {
  play(() => {
    id = open_sale(joined("ann"))
    bidders = ["bo", "cy", "di", "ed"].map(name => joined(name))
    bid = Server.bids.place(id, arm, 4_000)
    simulate(only: [], () => {
      replies = tasks.map_index(bidders.size, i => bidders[i].post_call(bid))
      expect replies.count(reply => reply.status() == 200) == 1
    })
  })
}

test "a bid outlasts a restart, and isn't refused if it's sent again" {
  play(() => {
    Scene { id, bo, cy, .. } = new_sale()
    same_call = bo.client.with_header("idempotency-key", "first-bid")
    _ = same_call.send(Server.bids.place(id, :whole, 3_000))
    kill()
    start([])
    _ = same_call.send(Server.bids.place(id, :whole, 3_000))
    expect cy.bid(:whole, 3_000) fails e and e.kind is :invalid
  })
}

test "a bid is saved once, even if the server crashes or its disk fails" {
  set_time_limit(2m)
  play(() => {
    id = open_sale(joined("ann"))
    bo = Participant { client: joined("bo"), sale_id: id }
    same_call = bo.client.with_header("idempotency-key", "first-bid")
    _ = simulate(() => same_call.post_call(Server.bids.place(id, :whole, 3_000)))
    _ = same_call.send(Server.bids.place(id, :whole, 3_000))
    expect bo.sale().bid_count == 1 and best_bid(bo, :whole) == 3_000
  })
}

// ## Through the page

test "a buyer is told what each amount would do for a part, and takes the lead" with test_tabs {
  play(() => {
    Scene { cy, di, .. } = parts_at_4800()
    di.bid(:whole, 6_000)
    tab = cy.open_page()
    expect tab.texts(css(".own-bid")) == ["$250 · Below scrap value"]
    tab.click("Bid on Arm")
    expect tab.texts(css(".suggestions strong")) == ["$5,201", "$4,001"]
    tab.click("Cancel")
    tab.click("Bid on Controller")
    expect tab.is_visible("The best bid is yours, at $250. Its scrap value is $300.")
    expect tab.texts(css(".suggestions strong")) == ["$1,501", "$300"]
    for (typed, parts_total, words) in [
      ("250", "$4,800", "It takes at least $251 to beat the best bid."),
      ("299", "$4,800", "That's under its scrap value, so it can't win or help your side."),
      ("1,500", "$6,000", "You'd have the best bid, but your side would still need $1 more."),
      ("1,501", "$6,001", "You'd win if the sale closed with this bid."),
    ] {
      tab.type("Your bid ($)", typed)
      expect tab.texts(css(".forecast p")) == [words]
      expect tab.texts(css("dialog .amount")) == ["$6,000", parts_total]
    }

    tab.click("Bid $1,501")
    expect tab.is_visible("If it closed now, this cell would go in parts for $6,001.")
    expect tab.texts(css(".own-bid")) == ["$1,501 · Winning"] and tab.count(css("dialog")) == 0
  })
}

test "the best bidder for a part is only offered the raise that would win" with test_tabs {
  play(() => {
    Scene { bo, di, .. } = parts_at_4800()
    di.bid(:whole, 6_000)
    tab = bo.open_page()
    tab.click("Bid on Arm")
    expect tab.texts(css(".suggestions strong")) == ["$5,201"]
  })
}

test "the suggested whole bid ties with the parts, and wins" with test_tabs {
  play(() => {
    Scene { di, .. } = parts_at_4800()
    tab = di.open_page()
    tab.click("Bid on the whole cell")
    expect tab.is_visible("Nobody has bid yet. The parts add up to $4,800.")
    tab.click(css(".suggestions button"))
    tab.click("Bid $4,800")
    expect tab.is_visible("If it closed now, this cell would go whole for $4,800.")
    expect tab.texts(css(".own-bid")) == ["$4,800 · Winning"]
    tab.click("Bid on the whole cell")
    expect tab.is_visible("You're already winning. A higher bid would only widen your lead.")
  })
}

test "no screen asks for more than a bid can be, and what a side needs stays exact" with test_tabs {
  play(() => {
    Scene { cy, di, .. } = parts_at_4800()
    di.bid(:whole, 16_000)
    cy.bid(arm, 100_000_000)
    tab = di.open_tab("/bids")
    expect tab.texts(css(".to-win")) == ["No single bid can win"]
    tab.click("Welding cell")
    expect tab.texts(css(".needs")) == ["Needs $99,984,800 more"]
    tab.click("Bid on the whole cell")
    expect tab.texts(css(".suggestions")) == ["No single bid can win as things stand."]
    tab.click("Cancel")
    tab.click("Bid on Arm")
    tab.type("Your bid ($)", "100000000")
    expect tab.texts(css(".suggestions")) == ["No single bid can win as things stand."]
    expect tab.texts(css(".forecast p")) == ["The best bid is already the most that a bid can be."]
  })
}

test "a slip of the finger is pointed out, or refused" with test_tabs {
  play(() => {
    Scene { di, .. } = parts_at_4800()
    tab = di.open_page()
    tab.click("Bid on Arm")
    tab.type("Your bid ($)", "45000")
    expect tab.is_visible("Check the amount. It's far above the $4,001 that would win now.")
    tab.type("Your bid ($)", each("", "0", "-5", "4500.50", "100000001"))
    tab.click("Place bid")
    expect tab.count(css(".field-error")) == 1 and best_bid(di, arm) == 4_000
  })
}

test "a bid may be typed with a dollar sign, commas or no cents" with test_tabs {
  play(() => {
    Scene { di, .. } = parts_at_4800()
    tab = di.open_page()
    tab.click("Bid on Turntable")
    tab.type("Your bid ($)", each("$2,500", "2500.00"))
    tab.click("Bid $2,500")
    expect best_bid(di, turntable) == 2_500
  })
}

test "a bid from an old screen is refused if another has passed it meanwhile" with test_tabs {
  play(() => {
    Scene { bo, cy, di, .. } = parts_at_4800()
    tab = di.open_page()
    tab.click("Bid on Arm")
    tab.type("Your bid ($)", "4100")
    tab.set_network(:late_request(2s))
    tab.click("Bid $4,100")
    cy.bid(arm, 4_500)
    expect becomes_true(15s, () => {
      tab.is_visible("The best bid is now $4,500, and yours has to be higher.")
    })

    expect tab.value("Your bid ($)") == "4100" and best_bid(di, arm) == 4_500
    expect bo.open_page().texts(css(".own-bid")) == ["$4,000 · Outbid"]
  })
}

test "a bid is placed once, whatever the network does" with test_tabs {
  play(() => {
    Scene { di, .. } = parts_at_4800()
    tab = di.open_page()
    tab.click("Bid on Turntable")
    tab.type("Your bid ($)", "700")
    tab.set_network(each(:lost_request(1), :lost_reply(1), :repeat(5s)))
    tab.click("Bid $700")
    wait(45s)
    expect tab.is_visible("3 bids from 3 bidders") and tab.count(css("dialog")) == 0
  })
}

test "a seller isn't offered a way to bid" with test_tabs {
  play(() => {
    Scene { ann, .. } = parts_at_4800()
    tab = ann.open_page()
    expect not tab.is_visible("Bid on Arm") and not tab.is_visible("Bid on the whole cell")
  })
}

test "staff are told why they can't bid, even if they've begun to" with test_tabs {
  play(() => {
    Scene { id, di, .. } = parts_at_4800()
    admin = signed_in("admin")
    tab = di.open_page()
    tab.click("Bid on Arm")
    admin.send(Server.people.set_role(id_of(admin, "di"), :staff))
    expect becomes_true(45s, () => tab.texts(css("dialog .alert")) == [staff_refusal])
    expect tab.is_disabled("Place bid")

    office = admin.open_tab("/sales/{id}")
    expect office.is_visible(staff_refusal) and office.is_visible("Send question")
    expect not office.is_visible("Bid on Arm") and not office.is_visible("Bid on the whole cell")
  })
}

test "the history has each of a sale's own bids, newest first, ten to a page" with test_tabs {
  play(() => {
    Scene { ann, bo, cy, di, .. } = parts_at_4800()
    di.in_sale(open_sale(ann.client)).bid(:whole, 77)
    for amount in 501..=510 { bo.bid(turntable, amount) }

    tab = cy.open_page()
    expect tab.texts(css(".history td:nth-child(2)")) == List.filled_by(10, i => "${510 - i}")
    expect tab.texts(css(".history td:nth-child(3)")) == List<Text>.filled(10, "Bidder 1")
    tab.click("Next page")
    expect tab.texts(css(".history td:nth-child(1)")) == ["Controller", "Arm"]
    expect tab.texts(css(".history td:nth-child(2)")) == ["$250", "$4,000"]
    expect tab.texts(css(".history td:nth-child(3)")) == ["You", "Bidder 1"]
  })
}
