// Ann sells the welding cell, whose parts are worth $1,200, $300 and $500 as scrap. Bo, Cy and Di
// are the ticket's A, B and C.
import server/scenarios { TestClient }
import ./account { joined, signed_in }
import ./bids
import ./catalog
import ./closing
import ./examples { Scene, open_sale }
import ./main { play }
import ./people { id_of }
import ./sales
import ./strikes

with scenarios

pub const arm = Lot.part(0)
pub const controller = Lot.part(1)

// One person in one sale.
pub data Buyer { client: TestClient, sale_id: Text }

pub fn Buyer.bid(self, lot: Lot, amount: Amount, maximum: Amount? = none) -> ignorable Defeat? {
  @client.send(Server.bids.place(@sale_id, lot, amount, maximum))
}

pub fn Buyer.set(self, lot: Lot, maximum: Amount) -> ignorable Defeat? {
  @client.send(Server.maximums.set(@sale_id, lot, maximum))
}

pub fn Buyer.remove(self, lot: Lot) { @client.send(Server.maximums.remove(@sale_id, lot)) }

// For the whole cell and then each part, with 0 for none.
pub fn Buyer.maximums(self) -> List<Int> {
  sale = @client.send(Server.sales.one(@sale_id))
  ([sale.whole] + sale.parts).map(lot => lot.my_maximum else 0)
}

pub fn new_sale() -> (Scene, Buyer, Buyer, Buyer) {
  (ann, bo, cy, di) = (joined("ann"), joined("bo"), joined("cy"), joined("di"))
  sale_id = open_sale(ann)
  (
    Scene { id: sale_id, ann, bo, cy, di },
    Buyer { client: bo, sale_id },
    Buyer { client: cy, sale_id },
    Buyer { client: di, sale_id },
  )
}

test "a maximum has to beat the best bid and reach the scrap value, or its bid is refused too" {
  play(() => {
    (scene, a, b, _) = new_sale()
    expect a.bid(arm, 100, 1_199) fails e
      and e.message == "Your maximum has to reach the scrap value of $1,200."
    expect a.bid(:whole, 100, 1_999) fails e
      and e.message == "Your maximum has to reach the scrap value of $2,000."
    expect a.bid(arm, 1_500, 1_500) fails e
      and e.message == "Your maximum has to be higher than the bid of $1,500."
    expect a.bid(:part(3), 1_500, 2_000) fails e and e.kind is :not_found
    expect scene.ann.send(Server.sales.one(scene.id)).bid_count == 0

    a.bid(arm, 1_500)
    b.bid(arm, 2_000)
    expect a.bid(arm, 2_000, 9_000) fails e and e.kind is :invalid
    expect a.set(arm, 2_000) fails e
      and e.message == "Your maximum has to be higher than the bid of $2,000."
    expect a.maximums() == [0, 0, 0, 0]
    a.set(arm, 2_001)
    expect a.maximums() == [0, 2_001, 0, 0] and b.maximums() == [0, 0, 0, 0]
  })
}

test "a maximum needs a bid on its lot that isn't struck out" {
  play(() => {
    (scene, a, _, _) = new_sale()
    a.bid(arm, 1_500)
    a.bid(:part(2), 600)
    scene.ann.send(Server.strikes.strike(scene.id, 1))
    for lot in [arm, controller, Lot.part(3)] {
      expect a.set(lot, 5_000) fails e and e.message == "Place a bid along with your maximum."
    }
  })
}

test "a buyer can change or remove their maximums, which are all on one side" {
  play(() => {
    (_, a, _, _) = new_sale()
    a.bid(arm, 1_500, 5_000)
    a.bid(controller, 400, 900)
    a.set(arm, 4_000)
    a.bid(arm, 1_600)
    expect a.client.send(Server.catalog.bidding())[0].bids.map(bid => bid.maximum else 0)
      == [4_000, 900]

    for lot in [arm, controller] {
      expect a.bid(:whole, 2_500, 3_000) fails e and e.message.contains("have to be on one side")
      a.remove(lot)
    }

    a.bid(:whole, 2_500, 3_000)
    expect a.set(arm, 5_000) fails e and e.message.contains("have to be on one side")
    expect a.maximums() == [3_000, 0, 0, 0]
  })
}

test "a buyer's maximums end in every sale if they're disabled, or made staff or an admin" {
  play(() => {
    ((scene, a, b, _), admin) = (new_sale(), signed_in("admin"))
    (other_id, id) = (open_sale(scene.ann), id_of(admin, "bo"))
    a.bid(arm, 1_500, 5_000)
    _ = a.client.send(Server.bids.place(other_id, :whole, 2_500, 5_000))
    b.bid(controller, 400, 900)
    undoing = [Server.people.set_disabled(id, false), Server.people.set_role(id, :member)]
    for call in undoing { admin.send(call) }
    expect a.maximums() == [0, 5_000, 0, 0]

    admin.send(
      each(
        Server.people.set_disabled(id, true),
        Server.people.set_role(id, :staff),
        Server.people.set_role(id, :admin),
      )
    )
    expect a.set(arm, 6_000) fails e and e.kind is :forbidden | :signed_out
    for call in undoing.reversed() { admin.send(call) }
    for sale_id in [scene.id, other_id] {
      expect Buyer { client: signed_in("bo"), sale_id }.maximums() == [0, 0, 0, 0]
    }

    expect b.maximums() == [0, 0, 900, 0]
  })
}

test "in a paused sale a maximum can only be removed, and in a closed one not even that" {
  play(() => {
    ((scene, a, _, _), admin) = (new_sale(), signed_in("admin"))
    a.bid(arm, 1_500, 5_000)
    a.bid(controller, 400, 900)
    admin.send(Server.people.set_disabled(id_of(admin, "ann"), true))
    expect a.set(arm, 6_000) fails e and e.message == pausing.refusal
    a.remove(controller)

    admin.send(Server.people.set_disabled(id_of(admin, "ann"), false))
    signed_in("ann").send(Server.closing.close_regardless(scene.id))
    expect a.set(arm, 6_000) fails e and e.kind is :forbidden
    expect a.remove(arm) fails e and e.message == "This sale has already closed."
    expect a.maximums() == [0, 5_000, 0, 0]
  })
}
