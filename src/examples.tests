// What the tests share.
import calls { Seen }
import codec
import server/scenarios { TestClient }
import ../share/listing { Listing, Part, max_photo_bytes }
import ./account { joined }
import ./bids
import ./drafts
import ./sales

// Its scrap values add up to $2,000.
pub fn welding_cell() -> Listing {
  Listing {
    title: "Welding cell",
    group: "Body shop",
    location: "Toledo, OH",
    description: "It ran two shifts until May.",
    parts: [
      Part { id: 1, kind: :arm, name: "Arm", condition: "31,000 hours", scrap: 1_200 },
      Part { id: 2, kind: :controller, name: "Controller", condition: "", scrap: 300 },
      Part { id: 3, kind: :fixture, name: "Turntable", condition: "", scrap: 500 },
    ],
  }
}

// A PNG of one pixel.
pub fn picture() -> calls.Upload<max_photo_bytes> {
  encoded = "iVBORw0KGgoAAAANSUhEUgAAAAEAAAABCAYAAAAfFcSJAAAADUlEQVR42mNk+M9QDwADhgGAWjR9awAAAABJRU5ErkJggg=="
  bytes = codec.from_base64(encoded) else never
  calls.Upload { client_file_name: "cell.png", client_content_type: "image/png", bytes }
}

// Opens a sale, and returns its id.
pub fn open_sale(seller: TestClient, listing: Listing = welding_cell()) -> Text {
  draft = seller.send(Server.drafts.one(seller.send(Server.drafts.add(listing))))
  seller.send(Server.sales.open(Seen.of(draft)))
}

pub data Scene { id: Text, ann: TestClient, bo: TestClient, cy: TestClient, di: TestClient }

// Ann sells the welding cell. Bo (Bidder 1) bids $4,000 for the arm, and Cy (Bidder 2) bids $250
// for the controller, which is worth $300 as scrap. With $500 of scrap for the turntable, the
// parts' total is $4,800. Di hasn't bid.
pub fn parts_at_4800() -> Scene {
  (ann, bo, cy, di) = (joined("ann"), joined("bo"), joined("cy"), joined("di"))
  id = open_sale(ann)
  _ = bo.send(Server.bids.place(id, :part(0), 4_000))
  _ = cy.send(Server.bids.place(id, :part(1), 250))
  Scene { id, ann, bo, cy, di }
}
