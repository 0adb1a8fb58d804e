// Runs generated bids on the server and on a plain model, which is written from the brief and
// NOTES.md with none of the app's code. Two sales run side by side, and one closes partway.
import calls { Seen }
import extra/data_table { Query }
import server/scenarios { TestClient, checkpoint, kill, set_peer, start, wait }
import ../share/contest { Lot }
import ../share/listing { Listing, Name, Part, Parts }
import ../share/money { Amount, ScrapValue }
import ./account { joined }
import ./bids
import ./closing
import ./examples { open_sale, welding_cell }
import ./main { play }
import ./sales

with scenarios

// Ann sells the first cell and Bo the second, and each may bid on the other's.
const names: List<Text> = ["ann", "bo", "cy", "di"]

type Person = Int where 0 <= it <= 3

// ## The model

// Lot 0 is the whole cell, and the parts count from 1.
data ModelBid { person: Int, lot: Int, amount: Int }

data Model {
  seller: Int,
  scraps: List<Int>,
  bids: List<ModelBid> = [],
  is_closed: Bool = false,
  warned: Set<Int> = Set(),
  mail: List<(Int, Text)> = [],

  // Whose warnings are waiting for the relay. One is only true until they bid or the sale closes.
  held_up: Set<Int> = Set(),
}

fn Model.best(self, lot: Int) -> Int {
  @bids.filter(bid => bid.lot == lot).map(bid => bid.amount).max() else 0
}

fn Model.counts_for(self, lot: Int) -> Int { max(@scraps[lot - 1], @best(lot)) }

fn Model.parts_total(self) -> Int { List.filled_by(@scraps.size, i => @counts_for(i + 1)).sum() }

fn Model.wins(self, bid: ModelBid) -> Bool {
  if bid.amount < @best(bid.lot) { return false }
  goes_whole = @best(0) > 0 and @best(0) >= @parts_total()
  if bid.lot == 0 { goes_whole } else { not goes_whole and bid.amount >= @scraps[bid.lot - 1] }
}

// In the order of their first bids.
fn Model.bidders(self) -> List<Int> { Set.of(@bids.map(bid => bid.person)).keys() }

fn Model.owed_by(self, person: Int) -> Int {
  @bids.filter(bid => bid.person == person and @wins(bid)).sum(bid => bid.amount)
}

// Returns whether the bid is accepted.
fn Model.place(edit self, bid: ModelBid) -> Bool {
  if @is_closed or bid.person == @seller or bid.amount <= @best(bid.lot) { return false }
  before = copy self
  @bids.push(bid)
  @warned.swap_remove(bid.person)
  @held_up.swap_remove(bid.person)
  for held in before.bids {
    is_outbid = held.lot == bid.lot and held.amount == before.best(held.lot)
    is_set_back = is_outbid or (before.wins(held) and not @wins(held))
    if is_set_back and held.person != bid.person and @warned.add(held.person) {
      @held_up.add(held.person)
    }
  }

  true
}

fn Model.send_warnings(edit self) {
  for person in @held_up { @mail.push((person, "A warning")) }
  @held_up.clear()
}

fn Model.close(edit self) {
  @is_closed = true
  @held_up.clear()
  for person in @bidders() {
    @mail.push((person, if @owed_by(person) > 0 { "You won" } else { "Sale closed" }))
  }
}

fn Model.label(self, reader: Int, bid: ModelBid) -> Text {
  if reader == bid.person { return "You" }
  if reader == @seller { return names[bid.person] }
  "Bidder {(@bidders().find(bid.person) else never) + 1}"
}

// The address of each person that the reader has to settle with, and the sum.
fn Model.deals(self, reader: Int) -> List<(Text, Int)> {
  if not @is_closed { return [] }
  buyers =
    @bidders().filter(buyer => @owed_by(buyer) > 0 and (reader == buyer or reader == @seller))
  buyers
    .map(buyer => {
      other = if reader == buyer { @seller } else { buyer }
      (Text("{names[other]}@example.com"), @owed_by(buyer))
    })
    .sorted()
}

// ## What's generated

type Scrap = Int where 0 <= it <= 3
type Scraps = List<Scrap> where 2 <= it.size <= 5
type Nudge = Int where -1 <= it <= 2

// Amounts are aimed at the places where a dollar changes the answer.
type Aim = best_bid | scrap_value | a_tie

// After an offer `in_outage`, the mail relay stays down until one that isn't.
data Offer {
  in_second: Bool,
  person: Person,
  lot: u8,
  aim: Aim,
  nudge: Nudge,
  in_outage: Bool = false,
}

type Offers = List<Offer> where it.size <= 12

fn Model.bid_for(self, offer: Offer) -> ModelBid {
  lot = Int(offer.lot) % (@scraps.size + 1)
  target = match offer.aim {
    :best_bid => @best(lot) + 1
    :scrap_value => if lot == 0 { @scraps.sum() } else { @scraps[lot - 1] }
    :a_tie if lot == 0 => @parts_total()
    :a_tie => @counts_for(lot) + @best(0) - @parts_total()
  }

  ModelBid { person: offer.person, lot, amount: max(1, target + offer.nudge) }
}

// ## Both at once

data Pair { id: Text, model: Model }

fn open(people: [TestClient], seller: Int, scraps: [Scrap]) -> Pair {
  parts = List.filled_by(scraps.size, i => Part {
    id: i,
    kind: :other,
    name: Name.of("Part {i + 1}") else never,
    condition: "",
    scrap: scraps[i],
  })

  listing = Listing {
    ..welding_cell(),
    title: Name.of("Cell {seller}") else never,
    parts: Parts.of(parts) else never,
  }

  Pair {
    id: open_sale(people[seller], listing),
    model: Model { seller, scraps: scraps.map(scrap => Int(scrap)) },
  }
}

fn place_all(edit pairs: List<Pair>, people: [TestClient], offers: [Offer]) {
  for offer in offers {
    if offer.in_outage { set_peer("smtp", :down) }
    edit pair = pairs[if offer.in_second { 1 } else { 0 }]
    bid = pair.model.bid_for(offer)
    lot: Lot = if bid.lot == 0 { :whole } else { :part(bid.lot - 1) }
    reply = people[bid.person].post_call(
      Server.bids.place(pair.id, lot, Amount.of(bid.amount) else never)
    )
    expect reply.status() < 500
    expect (reply.status() == 200) == pair.model.place(bid)
    if not offer.in_outage { deliver_mail(edit pairs) }
  }
}

fn deliver_mail(edit pairs: List<Pair>) {
  set_peer("smtp", :ok)

  // A letter's next try comes about as long after its last as the outage has lasted.
  is_due = pairs.any(pair => not pair.model.held_up.is_empty())
  wait(if is_due { 3m } else { 1s })
  for edit pair in pairs { pair.model.send_warnings() }
}

fn expect_same(pair: Pair, people: [TestClient]) {
  Pair { id, model } = pair
  for reader, client in people {
    sale = client.send(Server.sales.one(id))
    expect (sale.bid_count, sale.bidder_count) == (model.bids.size, model.bidders().size)
    expect (sale.closed_at is not none) == model.is_closed
    expect sale.contest.proceeds() == max(model.best(0), model.parts_total())

    history = client.send(Server.bids.history(id, Query { page_size: 50 })).rows.reversed()
    expect history.map(row => (row.bidder, row.amount))
      == model.bids.map(bid => (model.label(reader, bid), bid.amount))

    deals = client.send(Server.closing.deals(id))
    expect deals.map(deal => (Text(deal.email else ""), deal.total)).sorted() == model.deals(reader)
  }
}

// The first sale's seller looks after `early`, and closes on what they saw after `unseen`.
fn run(cells: (Scraps, Scraps), early: [Offer], unseen: [Offer], late: [Offer], restarts: Bool) {
  play(() => {
    people = names.map(name => joined(name))
    var pairs: List<Pair> = [open(people, 0, cells.0), open(people, 1, cells.1)]
    since = checkpoint()
    place_all(edit pairs, people, early)
    seen = people[0].send(Server.sales.one(pairs[0].id)).bid_count
    shown = copy pairs[0].model.bids
    place_all(edit pairs, people, unseen)

    reply = people[0].post_call(Server.closing.close(pairs[0].id, Seen.of(seen)))
    expect (reply.status() == 200) == (pairs[0].model.bids == shown)
    if reply.status() != 200 { people[0].send(Server.closing.close_regardless(pairs[0].id)) }
    pairs[0].model.close()
    if restarts {
      wait(1m)  // A mail that's being sent when the server dies may be sent again.
      kill()
      start([])
    }

    place_all(edit pairs, people, late)
    expect_same(pairs[1], people)
    people[1].send(Server.closing.close(pairs[1].id, Seen.of(pairs[1].model.bids.size)))
    pairs[1].model.close()
    set_peer("smtp", :ok)
    wait(3m)
    for pair in pairs {
      expect_same(pair, people)
      for person, name in names {
        letters =
          since.outgoing_calls("MAIL {name}@example.com").filter(sent => sent.contains(pair.id))
        expect letters.map(sent => kind_of(sent.header("subject")))
          == pair.model.mail.filter(mail => mail.0 == person).map(mail => mail.1)
      }
    }
  })
}

fn kind_of(subject: Str) -> Text {
  headline = subject.cut(':').0
  if headline is "You've been outbid" | "Your side has lost the lead" {
    "A warning"
  } else {
    headline
  }
}

type FewOffers = List<Offer> where it.size <= 2

test "any run of bids and closes ends as a plain model says it should" (
  cells: (Scraps, Scraps),
  early: Offers,
  unseen: FewOffers,
  late: Offers,
  restarts: Bool,
) {
  set_time_limit(3m)
  run(cells, early, unseen, late, restarts)
}

test "cells with no scrap value at all end as the model says" {
  offers = [
    Offer { in_second: false, person: 2, lot: 1, aim: :best_bid, nudge: 0 },
    Offer { in_second: false, person: 3, lot: 0, aim: :a_tie, nudge: 0 },
    Offer { in_second: false, person: 1, lot: 2, aim: :a_tie, nudge: 1 },
  ]

  // With no bids it's scrapped for $0. Then $1 buys a part, ties for the whole, and breaks the tie.
  run(([0, 0], [0, 0]), offers[..each(0..=3)], [], offers, restarts: false)
}
