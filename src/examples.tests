// What the tests share.
import calls { Seen }
import server/scenarios { TestClient }
import ../share/listing { Listing, Part }
import ./drafts
import ./sales

// Its scrap values add up to $2,000.
pub fn welding_cell() -> Listing {
  Listing {
    title: "Welding cell",
    group: "Body shop",
    location: "Toledo, OH",
    description: "It ran two shifts until May.",
    parts: [
      Part { id: 1, kind: :arm, name: "Arm", condition: "31,000 hours", scrap: 1_200 },
      Part { id: 2, kind: :controller, name: "Controller", condition: "", scrap: 300 },
      Part { id: 3, kind: :fixture, name: "Turntable", condition: "", scrap: 500 },
    ],
  }
}

// Opens a sale, and returns its id.
pub fn open_sale(seller: TestClient, listing: Listing = welding_cell()) -> Text {
  draft = seller.send(Server.drafts.one(seller.send(Server.drafts.add(listing))))
  seller.send(Server.sales.open(Seen.of(draft)))
}
