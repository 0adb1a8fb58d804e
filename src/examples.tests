// What the tests share, apart from accounts, which come from account.tests and people.tests.
import calls { Seen }
import codec
import server/scenarios { Checkpoint, TestClient, checkpoint, wait }
import ../share/contest { Lot }
import ../share/listing { Kind, Listing, Name, Part, Parts, max_photo_bytes }
import ../share/money { ScrapValue }
import ./account { joined }
import ./bids
import ./drafts
import ./sales

// ## Cells

// Its scrap values add up to $2,000.
pub fn welding_cell() -> Listing {
  Listing {
    title: "Welding cell",
    group: "Body shop",
    location: "Toledo, OH",
    description: "It ran two shifts until May.",
    parts: [
      Part { id: 1, kind: :arm, name: "Arm", condition: "31,000 hours", scrap: 1_200 },
      Part { id: 2, kind: :controller, name: "Controller", condition: "", scrap: 300 },
      Part { id: 3, kind: :fixture, name: "Turntable", condition: "", scrap: 500 },
    ],
  }
}

pub const arm = Lot.part(0)
pub const controller = Lot.part(1)
pub const turntable = Lot.part(2)

// Each part has this scrap value. They take the kinds in turn, and their names include the title.
pub fn cell_of_parts(count: Size, scrap: ScrapValue, title: Str = "Large cell") -> Listing {
  parts = List.filled_by(count, i => Part {
    id: i,
    kind: Kind.all[i % Kind.all.size],
    name: Name.of("Part {i + 1} of {title}") else never,
    condition: "31,000 hours",
    scrap,
  })

  Listing { ..welding_cell(), title: Name.of(title) else never, parts: Parts.of(parts) else never }
}

// A PNG of one pixel.
pub fn picture() -> calls.Upload<max_photo_bytes> {
  encoded = "iVBORw0KGgoAAAANSUhEUgAAAAEAAAABCAYAAAAfFcSJAAAADUlEQVR42mNk+M9QDwADhgGAWjR9awAAAABJRU5ErkJggg=="
  bytes = codec.from_base64(encoded) else never
  calls.Upload { client_file_name: "cell.png", client_content_type: "image/png", bytes }
}

// ## Sales

// Opens a sale, and returns its id.
pub fn open_sale(seller: TestClient, listing: Listing = welding_cell()) -> Text {
  draft = seller.send(Server.drafts.one(seller.send(Server.drafts.add(listing))))
  seller.send(Server.sales.open(Seen.of(draft)))
}

pub data Scene { id: Text, ann: TestClient, bo: TestClient, cy: TestClient, di: TestClient }

// Ann sells the welding cell. Bo (Bidder 1) bids $4,000 for the arm, and Cy (Bidder 2) bids $250
// for the controller, which is worth $300 as scrap. With $500 of scrap for the turntable, the
// parts' total is $4,800. Di hasn't bid.
pub fn parts_at_4800() -> Scene {
  (ann, bo, cy, di) = (joined("ann"), joined("bo"), joined("cy"), joined("di"))
  id = open_sale(ann)
  _ = bo.send(Server.bids.place(id, :part(0), 4_000))
  _ = cy.send(Server.bids.place(id, :part(1), 250))
  Scene { id, ann, bo, cy, di }
}

// ## Mail

// A checkpoint that comes after any mail that's already on its way.
pub fn quiet_moment() -> Checkpoint {
  wait(1m)
  checkpoint()
}

// Each mail's reader and headline, for Bo, Cy and then Di. It waits for any that were held up.
pub fn headlines(since: Checkpoint) -> List<Text> {
  wait(3m)
  ["bo", "cy", "di"].flat_map(name => {
    since.outgoing_calls(mail_to(name)).map(sent => "{name}: {sent.header("subject").cut(':').0}")
  })
}

// The first line of each mail to this person, a minute from now.
pub fn first_lines_to(name: Str, since: Checkpoint) -> List<Text> {
  wait(1m)
  since.outgoing_calls(mail_to(name)).map(sent => Text(sent.body.lines()[0]))
}

// The lines of the last mail that this person has had, apart from blank ones and its link.
pub fn last_mail_to(name: Str, since: Checkpoint) -> List<Text> {
  sent = scenarios.last_as_reply(since.outgoing_calls(mail_to(name)))
  sent.body.lines()
    .filter(line => not line.is_blank() and not line.contains("/sales/"))
    .map(line => Text(line))
}

fn mail_to(name: Str) -> Text { "MAIL {name}@example.com" }
