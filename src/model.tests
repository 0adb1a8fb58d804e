// Runs generated bids and strikes on the server and on a plain model, which is written from the
// brief and NOTES.md with none of the app's code. Two sales run side by side, and one closes
// partway.
import calls { Seen }
import extra/data_table { Query }
import server/scenarios { TestClient, checkpoint, kill, set_peer, start, wait }
import ../share/contest { Lot }
import ../share/listing { Listing, Name, Part, Parts }
import ../share/money { Amount, ScrapValue }
import ./account { joined, signed_in }
import ./bids
import ./closing
import ./examples { open_sale, welding_cell }
import ./main { play }
import ./people { id_of }
import ./sales
import ./strikes

with scenarios

// Ann sells the first cell and Bo the second, and each may bid on the other's.
const names: List<Text> = ["ann", "bo", "cy", "di"]

type Person = Int where 0 <= it <= 3

// ## The model

// Lot 0 is the whole cell, and the parts count from 1.
data ModelBid { person: Int, lot: Int, amount: Int, is_struck: Bool = false }

data Model {
  seller: Int,
  scraps: List<Int>,
  bids: List<ModelBid> = [],
  is_closed: Bool = false,
  barred: Set<Int> = Set(),
  strike_count: Int = 0,
  warned: Set<Int> = Set(),
  mail: List<(Int, Text)> = [],

  // Whose warnings are waiting for the relay. One is only true until they bid or the sale closes.
  held_up: Set<Int> = Set(),
}

fn Model.best(self, lot: Int) -> Int {
  @bids.filter(bid => bid.lot == lot and not bid.is_struck).map(bid => bid.amount).max() else 0
}

fn Model.counts_for(self, lot: Int) -> Int { max(@scraps[lot - 1], @best(lot)) }

fn Model.parts_total(self) -> Int { List.filled_by(@scraps.size, i => @counts_for(i + 1)).sum() }

fn Model.wins(self, bid: ModelBid) -> Bool {
  if bid.is_struck or bid.amount < @best(bid.lot) { return false }
  goes_whole = @best(0) > 0 and @best(0) >= @parts_total()
  if bid.lot == 0 { goes_whole } else { not goes_whole and bid.amount >= @scraps[bid.lot - 1] }
}

// In the order of their first bids.
fn Model.bidders(self) -> List<Int> { Set.of(@bids.map(bid => bid.person)).keys() }

fn Model.owed_by(self, person: Int) -> Int {
  @bids.filter(bid => bid.person == person and @wins(bid)).sum(bid => bid.amount)
}

// Returns whether the bid is accepted.
fn Model.place(edit self, bid: ModelBid) -> Bool {
  if @is_closed or bid.person == @seller or bid.amount <= @best(bid.lot) { return false }
  if @barred.has(bid.person) { return false }
  before = copy self
  @bids.push(bid)
  @warned.swap_remove(bid.person)
  @held_up.swap_remove(bid.person)
  for held in before.bids {
    is_outbid = not held.is_struck and held.lot == bid.lot and held.amount == before.best(held.lot)
    is_set_back = is_outbid or (before.wins(held) and not @wins(held))
    if is_set_back and held.person != bid.person and @warned.add(held.person) {
      @held_up.add(held.person)
    }
  }

  true
}

fn Model.lots_won_by(self, person: Int) -> List<Int> {
  @bids.filter(bid => bid.person == person and @wins(bid)).map(bid => bid.lot).sorted()
}

// Strikes out one bid, or bars its bidder. Returns whether that's accepted.
fn Model.strike(edit self, position: Int, bars: Bool) -> Bool {
  before = copy self
  target = before.bids.get(position) else return false
  if @is_closed or if bars { @barred.has(target.person) } else { target.is_struck } { return false }
  if bars { _ = @barred.add(target.person) }
  for i, bid in before.bids {
    if i == position or (bars and bid.person == target.person) { @bids[i].is_struck = true }
  }

  @strike_count += 1
  own_headline = if bars { "You've been barred from a sale" } else { "Your bid was struck out" }
  for person in before.bidders() {
    if person != target.person and @lots_won_by(person) == before.lots_won_by(person) { continue }
    @mail.push(
      (person, if person == target.person { own_headline } else { "A bid was struck out" })
    )
    @warned.swap_remove(person)
    @held_up.swap_remove(person)
  }

  true
}

fn Model.send_warnings(edit self) {
  for person in @held_up { @mail.push((person, "A warning")) }
  @held_up.clear()
}

fn Model.close(edit self) {
  @is_closed = true
  @held_up.clear()
  for person in @bidders() {
    @mail.push((person, if @owed_by(person) > 0 { "You won" } else { "Sale closed" }))
  }
}

fn Model.label(self, reader: Int, bid: ModelBid) -> Text {
  if reader == bid.person { return "You" }
  if reader == @seller { return names[bid.person] }
  "Bidder {(@bidders().find(bid.person) else never) + 1}"
}

// The address of each person that the reader has to settle with, and the sum.
fn Model.deals(self, reader: Int) -> List<(Text, Int)> {
  if not @is_closed { return [] }
  buyers =
    @bidders().filter(buyer => @owed_by(buyer) > 0 and (reader == buyer or reader == @seller))
  buyers
    .map(buyer => {
      other = if reader == buyer { @seller } else { buyer }
      (Text("{names[other]}@example.com"), @owed_by(buyer))
    })
    .sorted()
}

// ## What's generated

type Scrap = Int where 0 <= it <= 3
type Scraps = List<Scrap> where 2 <= it.size <= 5
type Nudge = Int where -1 <= it <= 2

// Amounts are aimed at the places where a dollar changes the answer.
type Aim = best_bid | scrap_value | a_tie

// What else happens around an offer. A strike or a bar follows it, and picks any bid so far.
type Twist = nothing | strike(u8) | bar(u8) | seller_disabled | made_staff

// After an offer `in_outage`, the mail relay stays down until one that isn't, or a strike or a bar.
data Offer {
  in_second: Bool,
  person: Person,
  lot: u8,
  aim: Aim,
  nudge: Nudge,
  in_outage: Bool = false,
  twist: Twist = :nothing,
}

type Offers = List<Offer> where it.size <= 12

fn Model.bid_for(self, offer: Offer) -> ModelBid {
  lot = Int(offer.lot) % (@scraps.size + 1)
  target = match offer.aim {
    :best_bid => @best(lot) + 1
    :scrap_value => if lot == 0 { @scraps.sum() } else { @scraps[lot - 1] }
    :a_tie if lot == 0 => @parts_total()
    :a_tie => @counts_for(lot) + @best(0) - @parts_total()
  }

  ModelBid { person: offer.person, lot, amount: max(1, target + offer.nudge) }
}

// ## Both at once

data Pair { id: Text, model: Model }

fn open(people: [TestClient], seller: Int, scraps: [Scrap]) -> Pair {
  parts = List.filled_by(scraps.size, i => Part {
    id: i,
    kind: :other,
    name: Name.of("Part {i + 1}") else never,
    condition: "",
    scrap: scraps[i],
  })

  listing = Listing {
    ..welding_cell(),
    title: Name.of("Cell {seller}") else never,
    parts: Parts.of(parts) else never,
  }

  Pair {
    id: open_sale(people[seller], listing),
    model: Model { seller, scraps: scraps.map(scrap => Int(scrap)) },
  }
}

fn place_all(edit pairs: List<Pair>, edit people: List<TestClient>, offers: [Offer]) {
  for offer in offers {
    if offer.in_outage { set_peer("smtp", :down) }
    which = if offer.in_second { 1 } else { 0 }
    place(edit pairs[which], edit people, offer)
    if not offer.in_outage { deliver_mail(edit pairs) }
    if offer.twist is :strike(pick) | :bar(pick) {
      strike(edit pairs[which], people, pick, bars: offer.twist is :bar(_))

      // Letters that wait together can arrive in any order, so no other joins a strike's.
      deliver_mail(edit pairs, is_held_up: offer.in_outage)
    }
  }
}

fn place(edit pair: Pair, edit people: List<TestClient>, offer: Offer) {
  bid = pair.model.bid_for(offer)
  lot: Lot = if bid.lot == 0 { :whole } else { :part(bid.lot - 1) }
  call = Server.bids.place(pair.id, lot, Amount.of(bid.amount) else never)
  if offer.twist is :seller_disabled {
    (admin, seller) = (signed_in("admin"), names[pair.model.seller])
    admin.send(Server.people.set_disabled(id_of(admin, seller), true))
    expect people[bid.person].post_call(call).status()
      == if bid.person == pair.model.seller { 401 } else { 403 }
    admin.send(Server.people.set_disabled(id_of(admin, seller), false))
    people[pair.model.seller] = signed_in(seller)
  } else if offer.twist is :made_staff {
    admin = signed_in("admin")
    admin.send(Server.people.set_role(id_of(admin, names[bid.person]), :staff))
    expect people[bid.person].post_call(call).status() == 403
    admin.send(Server.people.set_role(id_of(admin, names[bid.person]), :member))
  }

  reply = people[bid.person].post_call(call)
  expect reply.status() < 500
  expect (reply.status() == 200) == pair.model.place(bid)
}

// The picks count back from the newest bid, which is the likeliest to be winning.
fn strike(edit pair: Pair, people: [TestClient], pick: u8, bars: Bool) {
  count = pair.model.bids.size
  number = count - Int(pick) % max(count, 1)
  call = if bars {
    Server.strikes.bar(pair.id, number)
  } else {
    Server.strikes.strike(pair.id, number)
  }

  reply = people[pair.model.seller].post_call(call)
  expect reply.status() < 500
  expect (reply.status() == 200) == pair.model.strike(number - 1, bars)
}

fn deliver_mail(edit pairs: List<Pair>, is_held_up: Bool = false) {
  set_peer("smtp", :ok)

  // A letter's next try comes about as long after its last as the outage has lasted.
  is_due = is_held_up or pairs.any(pair => not pair.model.held_up.is_empty())
  wait(if is_due { 3m } else { 1s })
  for edit pair in pairs { pair.model.send_warnings() }
}

fn expect_same(pair: Pair, people: [TestClient]) {
  Pair { id, model } = pair
  for reader, client in people {
    sale = client.send(Server.sales.one(id))
    expect (sale.bid_count, sale.bidder_count) == (model.bids.size, model.bidders().size)
    expect (sale.closed_at is not none) == model.is_closed
    expect sale.contest.proceeds() == max(model.best(0), model.parts_total())

    expect sale.contest.whole_bid == if model.best(0) > 0 { some(model.best(0)) } else { none }
    for lot, shown in [sale.whole] + sale.parts {
      held = model.bids.filter(bid => bid.person == reader and bid.lot == lot and not bid.is_struck)
      expect (shown.my_bid else 0) == (held.map(bid => bid.amount).max() else 0)
    }

    history = client.send(Server.bids.history(id, Query { page_size: 50 })).rows.reversed()
    expect history.map(row => (row.bidder, row.amount, row.is_struck))
      == model.bids.map(bid => (model.label(reader, bid), bid.amount, bid.is_struck))

    deals = client.send(Server.closing.deals(id))
    expect deals.map(deal => (Text(deal.email else ""), deal.total)).sorted() == model.deals(reader)
  }
}

// The first sale's seller looks after `early`, and closes on what they saw after `unseen`.
fn run(cells: (Scraps, Scraps), early: [Offer], unseen: [Offer], late: [Offer], restarts: Bool) {
  play(() => {
    var people = names.map(name => joined(name))
    var pairs: List<Pair> = [open(people, 0, cells.0), open(people, 1, cells.1)]
    since = checkpoint()
    place_all(edit pairs, edit people, early)
    seen = people[0].send(Server.sales.one(pairs[0].id))
    shown = copy pairs[0].model
    place_all(edit pairs, edit people, unseen)

    reply = people[0].post_call(
      Server.closing.close(pairs[0].id, Seen.of(seen.bid_count), Seen.of(seen.strike_count))
    )
    is_as_shown = pairs[0].model.bids == shown.bids and pairs[0].model.barred == shown.barred
    expect (reply.status() == 200) == is_as_shown
    if reply.status() != 200 { people[0].send(Server.closing.close_regardless(pairs[0].id)) }
    pairs[0].model.close()
    if restarts {
      wait(1m)  // A mail that's being sent when the server dies may be sent again.
      kill()
      start([])
    }

    place_all(edit pairs, edit people, late)
    expect_same(pairs[1], people)
    (bid_count, strike_count) = (pairs[1].model.bids.size, pairs[1].model.strike_count)
    people[1].send(Server.closing.close(pairs[1].id, Seen.of(bid_count), Seen.of(strike_count)))
    pairs[1].model.close()
    set_peer("smtp", :ok)
    wait(3m)
    for pair in pairs {
      expect_same(pair, people)
      for person, name in names {
        letters =
          since.outgoing_calls("MAIL {name}@example.com").filter(sent => sent.contains(pair.id))
        expect letters.map(sent => kind_of(sent.header("subject")))
          == pair.model.mail.filter(mail => mail.0 == person).map(mail => mail.1)
      }
    }
  })
}

fn kind_of(subject: Str) -> Text {
  headline = subject.cut(':').0
  if headline is "You've been outbid" | "Your side has lost the lead" {
    "A warning"
  } else {
    headline
  }
}

type FewOffers = List<Offer> where it.size <= 2

test "any run of bids, strikes and closes ends as a plain model says it should" (
  cells: (Scraps, Scraps),
  early: Offers,
  unseen: FewOffers,
  late: Offers,
  restarts: Bool,
) {
  set_time_limit(3m)
  run(cells, early, unseen, late, restarts)
}

test "cells with no scrap value at all end as the model says" {
  offers = [
    Offer { in_second: false, person: 2, lot: 1, aim: :best_bid, nudge: 0 },
    Offer { in_second: false, person: 3, lot: 0, aim: :a_tie, nudge: 0 },
    Offer { in_second: false, person: 1, lot: 2, aim: :a_tie, nudge: 1 },
  ]

  // With no bids it's scrapped for $0. Then $1 buys a part, ties for the whole, and breaks the tie.
  run(([0, 0], [0, 0]), offers[..each(0..=3)], [], offers, restarts: false)
}
