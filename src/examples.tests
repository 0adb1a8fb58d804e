// What the tests share, apart from accounts, which come from account.tests and people.tests.
import calls { ExportCall, Seen }
import codec
import test_tabs { BrowserTab }
import extra/data_table { Query }
import server/scenarios { Checkpoint, Reply, TestClient, checkpoint, wait }
import ../share/contest { Lot }
import ../share/listing { Kind, Listing, Name, Part, Parts, max_photo_bytes }
import ../share/money { Amount, ScrapValue }
import ./account { joined }
import ./bid_saving { Defeat }
import ./bids
import ./closing { Deal }
import ./drafts
import ./maximums
import ./sales { SaleView }
import ./strikes

// ## Cells

// Its scrap values add up to $2,000.
pub fn welding_cell() -> Listing {
  Listing {
    title: "Welding cell",
    group: "Body shop",
    location: "Toledo, OH",
    description: "It ran two shifts until May.",
    parts: [
      Part { id: 1, kind: :arm, name: "Arm", condition: "31,000 hours", scrap: 1_200 },
      Part { id: 2, kind: :controller, name: "Controller", condition: "", scrap: 300 },
      Part { id: 3, kind: :fixture, name: "Turntable", condition: "", scrap: 500 },
    ],
  }
}

pub const arm = Lot.part(0)
pub const controller = Lot.part(1)
pub const turntable = Lot.part(2)

// Each part has this scrap value. They take the kinds in turn, and their names include the title.
pub fn cell_of_parts(count: Size, scrap: ScrapValue, title: Str = "Large cell") -> Listing {
  parts = List.filled_by(count, i => Part {
    id: i,
    kind: Kind.all[i % Kind.all.size],
    name: Name.of("Part {i + 1} of {title}") else never,
    condition: "31,000 hours",
    scrap,
  })

  Listing { ..welding_cell(), title: Name.of(title) else never, parts: Parts.of(parts) else never }
}

// A PNG of one pixel.
pub fn picture() -> calls.Upload<max_photo_bytes> {
  encoded = "iVBORw0KGgoAAAANSUhEUgAAAAEAAAABCAYAAAAfFcSJAAAADUlEQVR42mNk+M9QDwADhgGAWjR9awAAAABJRU5ErkJggg=="
  bytes = codec.from_base64(encoded) else never
  calls.Upload { client_file_name: "cell.png", client_content_type: "image/png", bytes }
}

// ## One person in one sale

// They may try anything, whether they're its seller or a buyer, and fail if the server refuses.
pub data Participant { client: TestClient, sale_id: Text }

pub fn Participant.in_sale(self, sale_id: Str) -> Participant {
  Participant { client: @client, sale_id }
}

pub fn Participant.open_page(self) -> BrowserTab { @client.open_tab("/sales/{@sale_id}") }

pub fn Participant.sale(self) -> SaleView { @send(Server.sales.one(@sale_id)) }

// The bids from this number on, as in "bo 2001 auto struck". Only the seller's has names.
pub fn Participant.history(self, from: Int = 1) -> List<Text> {
  rows = @send(Server.bids.history(@sale_id, Query { page_size: 100 })).rows.reversed()
  rows[from - 1..].map(row => {
    (origin, state) =
      (if row.is_automatic { " auto" } else { "" }, if row.is_struck { " struck" } else { "" })
    "{row.bidder} {row.amount}{origin}{state}"
  })
}

pub fn Participant.bid(
  self,
  lot: Lot,
  amount: Amount,
  maximum: Amount? = none,
) -> ignorable Defeat? {
  @send(Server.bids.place(@sale_id, lot, amount, maximum))
}

pub fn Participant.set_maximum(self, lot: Lot, maximum: Amount) -> ignorable Defeat? {
  @send(Server.maximums.set(@sale_id, lot, maximum))
}

pub fn Participant.remove_maximum(self, lot: Lot) { @send(Server.maximums.remove(@sale_id, lot)) }

// For the whole cell and then each part, with 0 for none.
pub fn Participant.maximums(self) -> List<Int> {
  sale = @sale()
  ([sale.whole] + sale.parts).map(lot => lot.my_maximum else 0)
}

pub fn Participant.strike(self, bid_number: Int) {
  @send(Server.strikes.strike(@sale_id, bid_number))
}

pub fn Participant.bar(self, bid_number: Int) { @send(Server.strikes.bar(@sale_id, bid_number)) }

pub fn Participant.close_regardless(self) { @send(Server.closing.close_regardless(@sale_id)) }

pub fn Participant.deals(self) -> List<Deal> { @send(Server.closing.deals(@sale_id)) }

// These three do what their client's do, for any other call or screen.
pub fn Participant.send<T: Owned>(self, call: ExportCall<T>) -> T { @client.send(call) }

pub fn Participant.post_call<T: Owned>(self, call: ExportCall<T>) -> Reply {
  @client.post_call(call)
}

pub fn Participant.open_tab(self, address: Str) -> BrowserTab { @client.open_tab(address) }

// ## Sales to start from

// Opens a sale, and returns its id.
pub fn open_sale(seller: TestClient, listing: Listing = welding_cell()) -> Text {
  draft = seller.send(Server.drafts.one(seller.send(Server.drafts.add(listing))))
  seller.send(Server.sales.open(Seen.of(draft)))
}

// Ann sells, and the other three are buyers. Each has that name, and an address made from it.
pub data Scene { id: Text, ann: Participant, bo: Participant, cy: Participant, di: Participant }

// Nobody has bid yet.
pub fn new_sale(listing: Listing = welding_cell()) -> Scene {
  people = ["ann", "bo", "cy", "di"].map(name => joined(name))
  scene_of(people, listing)
}

// The same people, in a new sale of Ann's.
pub fn Scene.another_sale(self, listing: Listing = welding_cell()) -> Scene {
  scene_of([@ann.client, @bo.client, @cy.client, @di.client], listing)
}

fn scene_of(people: [TestClient], listing: Listing) -> Scene {
  id = open_sale(people[0], listing)
  [ann, bo, cy, di] = people.map(client => Participant { client, sale_id: id }) else never
  Scene { id, ann, bo, cy, di }
}

// Ann sells the welding cell. Bo (Bidder 1) bids $4,000 for the arm, and Cy (Bidder 2) bids $250
// for the controller, which is worth $300 as scrap. With $500 of scrap for the turntable, the
// parts' total is $4,800. Di hasn't bid.
pub fn parts_at_4800() -> Scene {
  scene = new_sale()
  scene.bo.bid(arm, 4_000)
  scene.cy.bid(controller, 250)
  scene
}

// Ann has used this many of the day's bids. Striking out bid 1 also strikes out the automatic bids
// 5 and 6, which are then placed afresh.
pub fn sale_whose_seller_has_used(count: Int) -> Scene {
  scene = new_sale()
  Scene { ann, bo, cy, di, .. } = scene
  use_bids(ann, count, rival: di)
  cy.bid(turntable, 100)
  bo.bid(arm, 10_000, 16_000)
  di.bid(controller, 2_000, 3_000)
  cy.bid(:whole, 13_500)
  expect ann.history(from: 5) == ["bo 10501 auto", "di 2500 auto"]
  scene
}

// Uses this many of someone's bids for the day in another sale, mostly by setting off 40 of a
// rival's maximums at a time.
pub fn use_bids(person: Participant, count: Int, rival: Participant) {
  sale_id = open_sale(joined("seller-{count}"), cell_of_parts(40, scrap: 0))
  (buyer, holder) = (person.in_sale(sale_id), rival.in_sale(sale_id))
  for i in 0..40 { holder.bid(:part(i), 1, 1_000) }
  for step in 1..=count / 41 { buyer.bid(:whole, Amount(step * 80)) }
  holder.remove_maximum(:part(0))
  for i in 0..count % 41 { buyer.bid(:part(0), Amount(1_000 + i)) }
}

// ## Mail

// A checkpoint that comes after any mail that's already on its way.
pub fn quiet_moment() -> Checkpoint {
  wait(1m)
  checkpoint()
}

// Each mail's reader and headline, for Bo, Cy and then Di. It waits for any that were held up.
pub fn headlines(since: Checkpoint) -> List<Text> {
  wait(3m)
  ["bo", "cy", "di"].flat_map(name => {
    since.outgoing_calls(mail_to(name)).map(sent => "{name}: {sent.header("subject").cut(':').0}")
  })
}

// The first line of each mail to this person, a minute from now.
pub fn first_lines_to(name: Str, since: Checkpoint) -> List<Text> {
  wait(1m)
  since.outgoing_calls(mail_to(name)).map(sent => Text(sent.body.lines()[0]))
}

// The lines of the last mail that this person has had, apart from blank ones and its link.
pub fn last_mail_to(name: Str, since: Checkpoint) -> List<Text> {
  sent = scenarios.last_as_reply(since.outgoing_calls(mail_to(name)))
  sent.body.lines()
    .filter(line => not line.is_blank() and not line.contains("/sales/"))
    .map(line => Text(line))
}

fn mail_to(name: Str) -> Text { "MAIL {name}@example.com" }
