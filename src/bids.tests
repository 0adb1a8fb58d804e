// These call the server directly, as anyone could.
import calls { Seen }
import tasks
import server/scenarios { TestClient, anonymous, kill, start }
import ./account { joined }
import ./examples { open_sale }
import ./main { play }
import ./sales
import ./drafts

with scenarios

fn best_bid(user: TestClient, sale_id: Str, lot: Lot) -> Amount? {
  user.send(Server.sales.one(sale_id)).contest.best_bid(lot)
}

test "a bid has to beat the best one for the same thing, and no other" {
  play(() => {
    (id, bo, cy) = (open_sale(joined("ann")), joined("bo"), joined("cy"))
    lot: Lot = each(:whole, :part(0))
    bo.send(Server.bids.place(id, lot, 3_000))
    for amount in [2_999, 3_000] {
      expect cy.send(Server.bids.place(id, lot, amount)) fails e
        and e.message == "The best bid is now $3,000, and yours has to be higher."
    }

    cy.send(Server.bids.place(id, :part(1), 1))
    cy.send(Server.bids.place(id, lot, 3_001))
    cy.send(Server.bids.place(id, lot, 3_002))
    expect best_bid(bo, id, lot) == 3_002 and best_bid(bo, id, :part(1)) == 1
  })
}

test "a seller, a visitor and a bid for nothing are all refused" {
  play(() => {
    (ann, bo) = (joined("ann"), joined("bo"))
    id = open_sale(ann)
    expect ann.send(Server.bids.place(id, :whole, 5_000)) fails e
      and e.message == "You can't bid on your own cell."
    expect anonymous().send(Server.bids.place(id, :whole, 5_000)) fails e and e.kind is :signed_out
    expect bo.send(Server.bids.place(id, :part(3), 5_000)) fails e
      and e.message == "This cell has no such part."
  })
}

test "a sale can't be taken down once it has a bid" {
  play(() => {
    ann = joined("ann")
    id = open_sale(ann)
    joined("bo").send(Server.bids.place(id, :part(2), 10))
    expect not ann.send(Server.sales.one(id)).may_take_down
    expect ann.send(Server.sales.take_down(id)) fails e
      and e.message == "Someone has bid, so this sale can't be taken down."
  })
}

test "a bid from before a sale was taken down doesn't land on the one that's opened next" {
  play(() => {
    ann = joined("ann")
    old_id = open_sale(ann)
    draft = ann.send(Server.drafts.one(ann.send(Server.sales.take_down(old_id))))
    _ = ann.send(Server.sales.open(Seen.of(draft)))
    expect joined("bo").send(Server.bids.place(old_id, :whole, 5_000)) fails e
      and e.kind is :not_found
  })
}

test "of four people who bid the same amount at once, exactly one succeeds" {
  play(() => {
    simulate(only: [], () => {
      id = open_sale(joined("ann"))
      bidders = ["bo", "cy", "di", "ed"].map(name => joined(name))
      bid = Server.bids.place(id, :part(0), 4_000)
      replies = tasks.map_index(bidders.size, i => bidders[i].post_call(bid))
      expect replies.count(reply => reply.status() == 200) == 1
    })
  })
}

test "a bid outlasts a restart, and isn't refused if it's sent again" {
  play(() => {
    (id, bo, cy) = (open_sale(joined("ann")), joined("bo"), joined("cy"))
    same_call = bo.with_header("idempotency-key", "first-bid")
    same_call.send(Server.bids.place(id, :whole, 3_000))
    kill()
    start([])
    same_call.send(Server.bids.place(id, :whole, 3_000))
    expect cy.send(Server.bids.place(id, :whole, 3_000)) fails e and e.kind is :invalid
  })
}
