// Runs generated bids, maximums and strikes on the server and on a plain model, which is written
// from the brief and NOTES.md with none of the app's code. Two sales run side by side, and one
// closes partway.
import calls { Seen }
import csv
import extra/data_table { Query }
import server/scenarios { TestClient, checkpoint, kill, set_peer, start, wait }
import ../share/contest { Lot }
import ../share/listing { Listing, Name, Part, Parts }
import ../share/money { Amount, ScrapValue }
import ./account { joined, signed_in }
import ./automatic_bids
import ./bids
import ./closing
import ./examples { open_sale, welding_cell }
import ./main { play }
import ./maximums
import ./people { id_of }
import ./sale { Bid, Sale }
import ./sales
import ./strikes

with scenarios

// Ann sells the first cell and Bo the second, and each may bid on the other's.
const names: List<Text> = ["ann", "bo", "cy", "di"]

type Person = Int where 0 <= it <= 3

// ## The model

// Lot 0 is the whole cell, and the parts count from 1. Bids that were placed together have the same
// `step`. A maximum is kept as the bid that it would place in full.
data ModelBid {
  person: Int,
  lot: Int,
  amount: Int,
  is_struck: Bool = false,
  is_automatic: Bool = false,
  step: Int = 0,
}

data Model {
  seller: Int,
  scraps: List<Int>,
  bids: List<ModelBid> = [],
  maximums: List<ModelBid> = [],  // the earliest first
  step: Int = 0,
  is_closed: Bool = false,
  barred: Set<Int> = Set(),
  strike_count: Int = 0,
  disabled: Set<Int> = Set(),
  warned: Set<Int> = Set(),
  mail: List<(Int, Text)> = [],

  // Whose warnings are waiting for the relay. One is only true until they bid or the sale closes.
  held_up: Set<Int> = Set(),
}

fn Model.best(self, lot: Int) -> Int {
  @bids.filter(bid => bid.lot == lot and not bid.is_struck).map(bid => bid.amount).max() else 0
}

fn Model.counts_for(self, lot: Int) -> Int { max(@scraps[lot - 1], @best(lot)) }

fn Model.parts_total(self) -> Int { List.filled_by(@scraps.size, i => @counts_for(i + 1)).sum() }

fn Model.goes_whole(self) -> Bool { @best(0) > 0 and @best(0) >= @parts_total() }

fn Model.scrap(self, lot: Int) -> Int {
  if lot == 0 { @scraps.sum() } else { @scraps[lot - 1] }
}

fn Model.best_bidder(self, lot: Int) -> Int? {
  @bids.filter(bid => bid.lot == lot and not bid.is_struck).max_by(bid => bid.amount)?.person
}

fn Model.wins(self, bid: ModelBid) -> Bool {
  if bid.is_struck or bid.amount < @best(bid.lot) { return false }
  if bid.lot == 0 {
    @goes_whole()
  } else {
    not @goes_whole() and bid.amount >= @scraps[bid.lot - 1]
  }
}

// In the order of their first bids.
fn Model.bidders(self) -> List<Int> { Set.of(@bids.map(bid => bid.person)).keys() }

fn Model.owed_by(self, person: Int) -> Int {
  @bids.filter(bid => bid.person == person and @wins(bid)).sum(bid => bid.amount)
}

// Each of these returns whether the call is accepted.
fn Model.place(edit self, bid: ModelBid, maximum: Int?) -> Bool {
  if not @may_bid(bid.person) or bid.amount <= @best(bid.lot) { return false }
  before = copy self
  @bids.push(ModelBid { ..bid, step: @step })
  if maximum is some(amount) and not @keep_maximum(ModelBid { ..bid, amount }) {
    @bids.pop()
    return false
  }

  @let_maximums_bid()
  @warn(before, bid.person)
  true
}

fn Model.set_maximum(edit self, maximum: ModelBid) -> Bool {
  before = copy self
  if not @may_bid(maximum.person) or not @keep_maximum(maximum) { return false }
  @let_maximums_bid()
  @warn(before, maximum.person)
  true
}

fn Model.remove_maximum(edit self, person: Int, lot: Int) -> Bool {
  if not @is_closed { @maximums.retain(it => (it.person, it.lot) != (person, lot)) }
  not @is_closed
}

fn Model.may_bid(self, person: Int) -> Bool {
  not @is_closed and person != @seller and not @barred.has(person)
}

fn Model.keep_maximum(edit self, maximum: ModelBid) -> Bool {
  ModelBid { person, lot, amount, .. } = maximum
  if not @bids.any(bid => bid.person == person and bid.lot == lot and not bid.is_struck) {
    return false
  }

  if amount <= @best(lot) or amount < @scrap(lot) { return false }
  if @maximums.any(it => it.person == person and (it.lot == 0) != (lot == 0)) { return false }
  _ = @remove_maximum(person, lot)
  @maximums.push(maximum)
  true
}

// A maximum that bids again in one step only raises the bid that it has just placed.
fn Model.bid_automatically(edit self, maximum: ModelBid, amount: Int) {
  if amount <= @best(maximum.lot) { return }
  bid = ModelBid { ..maximum, amount, is_automatic: true, step: @step }
  @bids.retain(other => ModelBid { ..other, amount } != bid)
  @bids.push(bid)
}

fn Model.with_all_bid_in_full(self) -> Model {
  var full = copy self
  for maximum in @maximums { full.bid_automatically(maximum, maximum.amount) }
  full
}

// Step 1. Returns the lot's highest maximum, if any can beat its best bid.
fn Model.race_on(edit self, lot: Int) -> ModelBid? {
  able = @maximums.filter(it => it.lot == lot and it.amount > @best(lot))
  most = try able.map(it => it.amount).max()
  for lower in able.filter(it => it.amount < most).sorted_by(it => it.amount) {
    @bid_automatically(lower, lower.amount)
  }

  highest = able.filter(it => it.amount == most)
  if highest.size > 1 { @bid_automatically(highest[0], most) }
  while @best_bidder(lot) != highest[0].person or @best(lot) < @scrap(lot) {
    @bid_automatically(highest[0], @best(lot) + 1)
  }

  highest[0]
}

fn Model.let_maximums_bid(edit self) {
  (full, first) = (@with_all_bid_in_full(), @bids.size)
  var highest = List<ModelBid>()
  for lot in 0..=@scraps.size {
    if @race_on(lot) is some(maximum) { highest.push(maximum) }
  }

  for maximum in highest {
    if (maximum.lot == 0) != full.goes_whole() { @bid_automatically(maximum, maximum.amount) }
  }

  while @goes_whole() != full.goes_whole() {
    for maximum in highest {
      if @goes_whole() != full.goes_whole() and @best(maximum.lot) < maximum.amount {
        @bid_automatically(maximum, @best(maximum.lot) + 1)
      }
    }
  }

  @bids[first..].sort_by(bid => ((bid.lot == 0) == full.goes_whole(), bid.lot, bid.amount))
  @step += 1
  for person in @bidders() { expect @lots_won_by(person) == full.lots_won_by(person) }
}

fn Model.warn(edit self, before: Model, actor: Int) {
  @warned.swap_remove(actor)
  @held_up.swap_remove(actor)
  for lot in 0..=@scraps.size {
    person = before.best_bidder(lot) else continue
    has_stopped_winning = before.lots_won_by(person).has(lot) and not @lots_won_by(person).has(lot)
    is_set_back = @best_bidder(lot) != person or has_stopped_winning
    if not is_set_back or person == actor or @disabled.has(person) { continue }
    if @warned.add(person) { @held_up.add(person) }
  }
}

fn Model.lots_won_by(self, person: Int) -> List<Int> {
  @bids.filter(bid => bid.person == person and @wins(bid)).map(bid => bid.lot).sorted()
}

// Strikes out one bid, or bars its bidder. Returns whether that's accepted.
fn Model.strike(edit self, position: Int, bars: Bool) -> Bool {
  before = copy self
  target = before.bids.get(position) else return false
  if @is_closed or if bars { @barred.has(target.person) } else { target.is_struck } { return false }
  if bars { _ = @barred.add(target.person) }
  for i, bid in before.bids {
    if i == position or (bars and bid.person == target.person) { @bids[i].is_struck = true }
  }

  if before.bids.find_where(bid => not bid.is_struck and not @bids.has(bid)) is some(first) {
    for edit bid in @bids {
      if bid.is_automatic and bid.step >= before.bids[first].step { bid.is_struck = true }
    }
  }

  @maximums.retain(it => it.person != target.person or not (bars or it.lot == target.lot))
  @let_maximums_bid()
  @strike_count += 1
  own_headline = if bars { "You've been barred from a sale" } else { "Your bid was struck out" }
  for person in before.bidders() {
    if person != target.person and @lots_won_by(person) == before.lots_won_by(person) { continue }
    headline = if person == target.person { own_headline } else { "A bid was struck out" }
    if not @disabled.has(person) { @mail.push((person, headline)) }
    @warned.swap_remove(person)
    @held_up.swap_remove(person)
  }

  true
}

fn Model.send_warnings(edit self) {
  for person in @held_up { @mail.push((person, "A warning")) }
  @held_up.clear()
}

fn Model.close(edit self) {
  @is_closed = true
  @held_up.clear()
  for person in @bidders() {
    @mail.push((person, if @owed_by(person) > 0 { "You won" } else { "Sale closed" }))
  }
}

fn Model.label(self, reader: Int, bid: ModelBid) -> Text {
  if reader == bid.person { return "You" }
  if reader == @seller { return names[bid.person] }
  "Bidder {(@bidders().find(bid.person) else never) + 1}"
}

// The rows of the reader's download, without their times.
fn Model.file(self, reader: Int) -> List<List<Text>> {
  var rows = List<List<Text>>()
  for i, bid in @bids {
    (name, knows_bidder) = (names[bid.person], reader == @seller or reader == bid.person)
    rows.push([
      "{i + 1}",
      if bid.lot == 0 { "Whole cell" } else { "Part {bid.lot}" },
      "{bid.amount}",
      if knows_bidder { name } else { @label(reader, bid) },
      if knows_bidder and @wins(bid) { "{name}@example.com" } else { "" },
      if bid.is_automatic { "yes" } else { "no" },
      if bid.is_struck { "Struck out" } else if @wins(bid) { "Won" } else { "" },
    ])
  }

  rows
}

// The address of each person that the reader has to settle with, and the sum.
fn Model.deals(self, reader: Int) -> List<(Text, Int)> {
  if not @is_closed { return [] }
  buyers =
    @bidders().filter(buyer => @owed_by(buyer) > 0 and (reader == buyer or reader == @seller))
  buyers
    .map(buyer => {
      other = if reader == buyer { @seller } else { buyer }
      (Text("{names[other]}@example.com"), @owed_by(buyer))
    })
    .sorted()
}

// ## What's generated

type Scrap = Int where 0 <= it <= 3
type Scraps = List<Scrap> where 2 <= it.size <= 5
type Nudge = Int where -1 <= it <= 2

// Amounts are aimed at the places where a dollar changes the answer.
type Aim = best_bid | scrap_value | a_tie

// Cy and Di sell nothing, so disabling them pauses no sale.
type OnlyBuyer = Int where 2 <= it <= 3

// What else happens around an offer. A strike or a bar follows it, and picks any bid so far. So
// does a switch, which disables a buyer or enables them again. They're enabled for an offer of
// their own.
type Twist = nothing | strike(u8) | bar(u8) | seller_disabled | made_staff | switch(OnlyBuyer)

// A maximum is this far above the amount that's aimed at.
type Headroom = Int where 0 <= it <= 6
type Call = bid | bid_with_maximum(Headroom) | set_maximum(Headroom) | remove_maximum

// After an offer `in_outage`, the mail relay stays down until one that isn't, or a strike or a bar.
data Offer {
  in_second: Bool,
  person: Person,
  lot: u8,
  aim: Aim,
  nudge: Nudge,
  call: Call = :bid,
  in_outage: Bool = false,
  twist: Twist = :nothing,
}

type Offers = List<Offer> where it.size <= 12

fn Model.bid_for(self, offer: Offer) -> ModelBid {
  lot = Int(offer.lot) % (@scraps.size + 1)
  target = match offer.aim {
    :best_bid => @best(lot) + 1
    :scrap_value => if lot == 0 { @scraps.sum() } else { @scraps[lot - 1] }
    :a_tie if lot == 0 => @parts_total()
    :a_tie => @counts_for(lot) + @best(0) - @parts_total()
  }

  ModelBid { person: offer.person, lot, amount: max(1, target + offer.nudge) }
}

// ## Both at once

data Pair { id: Text, model: Model }

fn listing_of(seller: Int, scraps: [Scrap]) -> Listing {
  parts = List.filled_by(scraps.size, i => Part {
    id: i,
    kind: :other,
    name: Name.of("Part {i + 1}") else never,
    condition: "",
    scrap: scraps[i],
  })

  Listing {
    ..welding_cell(),
    title: Name.of("Cell {seller}") else never,
    parts: Parts.of(parts) else never,
  }
}

fn open(people: [TestClient], seller: Int, scraps: [Scrap]) -> Pair {
  Pair {
    id: open_sale(people[seller], listing_of(seller, scraps)),
    model: Model { seller, scraps: scraps.map(scrap => Int(scrap)) },
  }
}

fn place_all(edit pairs: List<Pair>, edit people: List<TestClient>, offers: [Offer]) {
  for offer in offers {
    set_disabled(edit pairs, edit people, offer.person, false)
    if offer.in_outage { set_peer("smtp", :down) }
    which = if offer.in_second { 1 } else { 0 }
    if offer.twist is :seller_disabled | :made_staff {
      person = if offer.twist is :made_staff {
        Int(offer.person)
      } else {
        pairs[which].model.seller
      }

      for edit pair in pairs { pair.model.maximums.retain(it => it.person != person) }
    }

    place(edit pairs[which], edit people, offer)
    if not offer.in_outage { deliver_mail(edit pairs) }
    if offer.twist is :strike(pick) | :bar(pick) {
      strike(edit pairs[which], people, pick, bars: offer.twist is :bar(_))

      // Letters that wait together can arrive in any order, so no other joins a strike's.
      deliver_mail(edit pairs, is_held_up: offer.in_outage)
    } else if offer.twist is :switch(buyer) {
      is_disabled = pairs[0].model.disabled.has(buyer)
      set_disabled(edit pairs, edit people, buyer, not is_disabled)
    }
  }

  for person in 0..names.size { set_disabled(edit pairs, edit people, person, false) }
}

fn set_disabled(
  edit pairs: List<Pair>,
  edit people: List<TestClient>,
  person: Int,
  is_disabled: Bool,
) {
  if pairs[0].model.disabled.has(person) == is_disabled { return }
  admin = signed_in("admin")
  admin.send(Server.people.set_disabled(id_of(admin, names[person]), is_disabled))
  if not is_disabled { people[person] = signed_in(names[person]) }
  for edit pair in pairs {
    pair.model.maximums.retain(it => it.person != person)
    if is_disabled {
      _ = pair.model.disabled.add(person)
    } else {
      pair.model.disabled.swap_remove(person)
    }
  }
}

fn place(edit pair: Pair, edit people: List<TestClient>, offer: Offer) {
  bid = pair.model.bid_for(offer)
  (lot, amount) = (lot_of(bid), Amount(bid.amount))
  call = match offer.call {
    :bid | :remove_maximum => Server.bids.place(pair.id, lot, amount)
    :bid_with_maximum(more) => Server.bids.place(pair.id, lot, amount, Amount(amount + more))
    :set_maximum(more) => Server.maximums.set(pair.id, lot, Amount(amount + more))
  }

  if offer.twist is :seller_disabled {
    (admin, seller) = (signed_in("admin"), names[pair.model.seller])
    admin.send(Server.people.set_disabled(id_of(admin, seller), true))
    expect people[bid.person].post_call(call).status()
      == if bid.person == pair.model.seller { 401 } else { 403 }
    admin.send(Server.people.set_disabled(id_of(admin, seller), false))
    people[pair.model.seller] = signed_in(seller)
  } else if offer.twist is :made_staff {
    admin = signed_in("admin")
    admin.send(Server.people.set_role(id_of(admin, names[bid.person]), :staff))
    expect people[bid.person].post_call(call).status() == 403
    admin.send(Server.people.set_role(id_of(admin, names[bid.person]), :member))
  }

  reply = if offer.call is :remove_maximum {
    people[bid.person].post_call(Server.maximums.remove(pair.id, lot))
  } else {
    people[bid.person].post_call(call)
  }

  is_accepted = match offer.call {
    :bid => pair.model.place(bid, none)
    :bid_with_maximum(more) => pair.model.place(bid, bid.amount + more)
    :set_maximum(more) => pair.model.set_maximum(ModelBid { ..bid, amount: bid.amount + more })
    :remove_maximum => pair.model.remove_maximum(bid.person, bid.lot)
  }

  expect reply.status() < 500
  expect (reply.status() == 200) == is_accepted
}

fn lot_of(bid: ModelBid) -> Lot {
  if bid.lot == 0 { :whole } else { :part(bid.lot - 1) }
}

// The picks count back from the newest bid, which is the likeliest to be winning.
fn strike(edit pair: Pair, people: [TestClient], pick: u8, bars: Bool) {
  count = pair.model.bids.size
  number = count - Int(pick) % max(count, 1)
  call = if bars {
    Server.strikes.bar(pair.id, number)
  } else {
    Server.strikes.strike(pair.id, number)
  }

  reply = people[pair.model.seller].post_call(call)
  expect reply.status() < 500
  expect (reply.status() == 200) == pair.model.strike(number - 1, bars)
}

fn deliver_mail(edit pairs: List<Pair>, is_held_up: Bool = false) {
  set_peer("smtp", :ok)

  // A letter's next try comes about as long after its last as the outage has lasted.
  is_due = is_held_up or pairs.any(pair => not pair.model.held_up.is_empty())
  wait(if is_due { 3m } else { 1s })
  for edit pair in pairs { pair.model.send_warnings() }
}

fn expect_same(pair: Pair, people: [TestClient]) {
  Pair { id, model } = pair
  for reader, client in people {
    sale = client.send(Server.sales.one(id))
    expect (sale.bid_count, sale.bidder_count) == (model.bids.size, model.bidders().size)
    expect (sale.closed_at is not none) == model.is_closed
    expect sale.contest.proceeds() == max(model.best(0), model.parts_total())

    expect sale.contest.whole_bid == if model.best(0) > 0 { some(model.best(0)) } else { none }
    for lot, shown in [sale.whole] + sale.parts {
      held = model.bids.filter(bid => bid.person == reader and bid.lot == lot and not bid.is_struck)
      expect (shown.my_bid else 0) == (held.map(bid => bid.amount).max() else 0)
      maximum = model.maximums.first_where(it => it.person == reader and it.lot == lot)
      expect (shown.my_maximum else 0) == (maximum?.amount else 0)
    }

    history = client.send(Server.bids.history(id, Query { page_size: 50 })).rows.reversed()
    expect history.map(row => (row.bidder, row.amount, row.is_struck, row.is_automatic))
      == model.bids.map(
        bid => (model.label(reader, bid), bid.amount, bid.is_struck, bid.is_automatic)
      )

    deals = client.send(Server.closing.deals(id))
    expect deals.map(deal => (Text(deal.email else ""), deal.total)).sorted() == model.deals(reader)

    file = client.get("/sales/{id}/bids.csv")
    expect file.status() == if model.is_closed { 200 } else { 403 }
    if model.is_closed {
      expect csv.rows(file.body, ',')[1..].map(row => row[..1] + row[2..]) == model.file(reader)
    }
  }
}

// The first sale's seller looks after `early`, and closes on what they saw after `unseen`.
fn run(cells: (Scraps, Scraps), early: [Offer], unseen: [Offer], late: [Offer], restarts: Bool) {
  play(() => {
    var people = names.map(name => joined(name))
    var pairs: List<Pair> = [open(people, 0, cells.0), open(people, 1, cells.1)]
    since = checkpoint()
    place_all(edit pairs, edit people, early)
    seen = people[0].send(Server.sales.one(pairs[0].id))
    shown = copy pairs[0].model
    place_all(edit pairs, edit people, unseen)

    reply = people[0].post_call(
      Server.closing.close(pairs[0].id, Seen.of(seen.bid_count), Seen.of(seen.strike_count))
    )
    is_as_shown = pairs[0].model.bids == shown.bids and pairs[0].model.barred == shown.barred
    expect (reply.status() == 200) == is_as_shown
    if reply.status() != 200 { people[0].send(Server.closing.close_regardless(pairs[0].id)) }
    pairs[0].model.close()
    if restarts {
      wait(1m)  // A mail that's being sent when the server dies may be sent again.
      kill()
      start([])
    }

    place_all(edit pairs, edit people, late)
    expect_same(pairs[1], people)
    (bid_count, strike_count) = (pairs[1].model.bids.size, pairs[1].model.strike_count)
    people[1].send(Server.closing.close(pairs[1].id, Seen.of(bid_count), Seen.of(strike_count)))
    pairs[1].model.close()
    set_peer("smtp", :ok)
    wait(3m)
    for pair in pairs {
      expect_same(pair, people)
      for person, name in names {
        letters =
          since.outgoing_calls("MAIL {name}@example.com").filter(sent => sent.contains(pair.id))
        expect letters.map(sent => kind_of(sent.header("subject")))
          == pair.model.mail.filter(mail => mail.0 == person).map(mail => mail.1)
      }
    }
  })
}

fn kind_of(subject: Str) -> Text {
  headline = subject.cut(':').0
  if headline is "You've been outbid" | "Your side has lost the lead" {
    "A warning"
  } else {
    headline
  }
}

type FewOffers = List<Offer> where it.size <= 2

test "any run of bids, strikes and closes ends as a plain model says it should" (
  cells: (Scraps, Scraps),
  early: Offers,
  unseen: FewOffers,
  late: Offers,
  restarts: Bool,
) {
  set_time_limit(3m)
  run(cells, early, unseen, late, restarts)
}

test "cells with no scrap value at all end as the model says" {
  offers = [
    Offer { in_second: false, person: 2, lot: 1, aim: :best_bid, nudge: 0 },
    Offer { in_second: false, person: 3, lot: 0, aim: :a_tie, nudge: 0 },
    Offer { in_second: false, person: 1, lot: 2, aim: :a_tie, nudge: 1 },
  ]

  // With no bids it's scrapped for $0. Then $1 buys a part, ties for the whole, and breaks the tie.
  run(([0, 0], [0, 0]), offers[..each(0..=3)], [], offers, restarts: false)
}

// Offers of every kind seldom bring several maximums together, so these are all in the first sale,
// and by its buyers.
data Raise { buyer: u8, lot: u8, aim: Aim, more: Headroom, strike: (u8, Bool)? }

type Raises = List<Raise> where it.size <= 12

test "a run of bids that all have maximums ends as the model says" (
  scraps: Scraps,
  raises: Raises,
) {
  set_time_limit(3m)
  offers = raises.map(raise => Offer {
    in_second: false,
    person: Person(1 + raise.buyer % 3),
    lot: raise.lot % 3,
    aim: raise.aim,
    nudge: 0,
    call: :bid_with_maximum(raise.more),
    twist: match raise.strike {
      some((pick, true)) if pick % 4 == 0 => :bar(pick / 4)
      some((pick, false)) => :strike(pick)
      else => :nothing
    },
  })

  run((scraps, scraps), offers, [], [], restarts: false)
}

// Nor do they often set one buyer back both while disabled and afterward. So here Cy starts with
// the best bid for every lot, and Di bids against Cy.
type Upset = nothing | switch | strike(u8)
type Upsets = List<(u8, Aim, Upset)> where it.size <= 8

test "a buyer who is disabled and enabled as others bid is warned as the model says" (
  starts_disabled: Bool,
  upsets: Upsets,
) {
  set_time_limit(3m)
  var offers = List.filled_by(4, lot => Offer {
    in_second: false,
    person: 2,
    lot: u8(lot),
    aim: :scrap_value,
    nudge: 1,
  })

  if starts_disabled { offers[3].twist = :switch(2) }
  for (lot, aim, upset) in upsets {
    twist: Twist = match upset {
      :nothing => :nothing
      :switch => :switch(2)
      :strike(pick) => :strike(pick)
    }

    offers.push(Offer { in_second: false, person: 3, lot, aim, nudge: 0, twist })
  }

  run(([3, 2, 1], [0, 0]), offers, [], [], restarts: false)
}

// ## With no server, for many more runs

type Wishes = List<(Person, u8, u8)> where it.size <= 16

fn Model.wish(self, wish: (Person, u8, u8)) -> ModelBid {
  lot = Int(wish.1) % (@scraps.size + 1)
  ModelBid {
    person: wish.0,
    lot,
    amount: 1 + Int(wish.2) % if lot == 0 { 8 * @scraps.size } else { 8 },
  }
}

test "any maximums answer any bids as the model says" (
  scraps: Scraps,
  placed: Wishes,
  most: Wishes,
) {
  var model = Model { seller: -1, scraps: scraps.map(scrap => Int(scrap)) }
  var sale = Sale { seller_id: "", listing: listing_of(0, scraps), opened_at: Moment.epoch() }
  for bid in placed.map(wish => model.wish(wish)) {
    if model.best(bid.lot) > 0 { continue }
    model.bids.push(bid)
    sale.accept(Bid {
      number: model.bids.size,
      lot: lot_of(bid),
      amount: Amount(bid.amount),
      bidder_id: names[bid.person],
      bidder_number: 1,
      at: Moment.epoch(),
    })
  }

  for maximum in most.map(wish => model.wish(wish)) {
    _ = model.remove_maximum(maximum.person, maximum.lot)
    model.maximums.push(ModelBid {
      ..maximum,
      amount: max(maximum.amount, model.scrap(maximum.lot)),
    })
  }

  model.let_maximums_bid()
  expect automatic_bids.due(sale, model.maximums.map(offer_of))
    == model.bids.filter(bid => bid.is_automatic).map(offer_of)
}

fn offer_of(bid: ModelBid) -> automatic_bids.Offer {
  automatic_bids.Offer { buyer_id: names[bid.person], lot: lot_of(bid), amount: Amount(bid.amount) }
}
