// The bid form, for a buyer who has a maximum. Ann sells the welding cell, whose parts are worth
// $1,200, $300 and $500 as scrap. Bo, Cy and Di are the ticket's A, B and C.
import test_tabs { BrowserTab, css }
import extra/data_table { Query }
import server/scenarios { wait }
import ../share/money { Amount }
import ./bidding { history }
import ./bids
import ./examples { arm, controller }
import ./main { play }
import ./maximums { Buyer, new_sale }
import ./sales
import ./strikes
import ../share/contest { Lot }

with scenarios, test_tabs

// ## Changing a maximum

// Replaces what's in whichever box has the cursor, by the keyboard alone.
fn type_blindly(tab: BrowserTab, digits: Str) {
  for _ in 0..5 { tab.press("backspace") }
  for digit in digits.chars { tab.press("{digit}") }
}

fn enter_blindly(tab: BrowserTab, digits: Str) {
  type_blindly(tab, digits)
  tab.press("enter")
  wait(1s)
}

test "an amount that's typed after pressing Change is the new maximum, and not a bid" {
  play(() => {
    (scene, a, _, _) = new_sale()
    a.bid(arm, 1_500, 2_500)
    tab = a.client.open_tab("/sales/{scene.id}")
    tab.click("Change your maximum for Arm")
    enter_blindly(tab, "7000")
    expect history(scene) == ["bo 1500"] and a.maximums() == [0, 7_000, 0, 0]

    tab.click("Bid on Arm")
    enter_blindly(tab, "1600")
    expect history(scene) == ["bo 1500", "bo 1600"] and a.maximums() == [0, 7_000, 0, 0]
  })
}

test "a second try after a refusal changes the maximum alone" {
  play(() => {
    (scene, a, b, _) = new_sale()
    a.bid(arm, 1_500, 2_500)
    b.bid(arm, 3_000)
    tab = a.client.open_tab("/sales/{scene.id}")
    tab.click("Change your maximum for Arm")
    (first_try, refusal) = each(
      ("2800", "Your maximum has to be higher than the bid of $3,000."),
      ("", "Enter whole dollars, from 1 to 100,000,000."),
    )
    enter_blindly(tab, first_try)
    expect tab.texts(css(".field-error")) == [refusal]
    enter_blindly(tab, "7000")
    expect history(scene) == ["bo 1500", "cy 3000", "bo 3001 auto"]
  })
}

test "a second try after being beaten changes the maximum alone" {
  play(() => {
    (scene, a, b, _) = new_sale()
    a.bid(arm, 1_500, 2_500)
    b.bid(arm, 3_000, 5_000)
    tab = a.client.open_tab("/sales/{scene.id}")
    tab.click("Change your maximum for Arm")
    type_blindly(tab, "4000")
    if each(false, true) { tab.click("Set a maximum of $4,000") } else { tab.press("enter") }
    expect tab.has_text(css(".defeat"), "an automatic bid of $4,001")
    enter_blindly(tab, "7000")
    expect history(scene, from: 3)
      == ["bo 4000 auto", "cy 4001 auto", "cy 5000 auto", "bo 5001 auto"]
  })
}

test "a buyer who goes from Change to the bid's box can still bid" {
  play(() => {
    (scene, a, _, _) = new_sale()
    a.bid(arm, 1_500, 2_500)
    tab = a.client.open_tab("/sales/{scene.id}")
    tab.click("Change your maximum for Arm")
    tab.click("Your bid ($)")
    enter_blindly(tab, "1600")
    expect history(scene) == ["bo 1500", "bo 1600"] and a.maximums() == [0, 2_500, 0, 0]
  })
}

type Thousands = Int where 1 <= it <= 9

// What a buyer does in the form, without going to the bid's box.
type Entry = amount(Thousands) | blank | suggestion

// What others do while it's open.
type Meanwhile = nothing | rival_on_lot(Thousands) | rival_on_whole(Thousands) | own_bid_struck

data Try { meanwhile: Meanwhile, entry: Entry, clicks: Bool }

type Tries = List<Try> where it.size <= 6

// The rival bids as little as they can, with a maximum that's this much higher.
fn Buyer.compete(self, lot: Lot, more: Thousands) {
  least = @client.send(Server.sales.one(@sale_id)).contest.bid_to_win(lot) else never
  @remove(if lot is :whole { arm } else { :whole })
  @bid(lot, least, Amount(least + more * 1_000))
}

// Returns the amount that was entered, or 0.
fn send_entry(tab: BrowserTab, entry: Entry, clicks: Bool) -> Int {
  if entry is :suggestion and tab.texts(css(".suggestions strong")).first() is some(amount) {
    tab.click(css(".suggestions button:first-child"))
    tab.click(css("dialog .primary"))
    return amount.replace("$", "").replace(",", "").to_int() else never
  }

  digits: Text = if entry is :amount(thousands) { "{thousands}000" } else { "" }
  type_blindly(tab, digits)
  if clicks { tab.click(css("dialog .primary")) } else { tab.press("enter") }
  digits.to_int() else 0
}

test "after Change, each try sets the maximum if it may be set, and none bids" (tries: Tries) {
  set_time_limit(2m)
  play(() => {
    (scene, a, b, _) = new_sale()
    a.bid(arm, 1_500, 2_500)
    tab = a.client.open_tab("/sales/{scene.id}")
    var is_struck = false
    for attempt in tries {
      if tab.count(css("dialog")) == 0 { tab.click("Change your maximum for Arm") }
      match attempt.meanwhile {
        :rival_on_lot(more) => b.compete(arm, more)
        :rival_on_whole(more) => b.compete(:whole, more)
        :own_bid_struck if not is_struck => {
          scene.ann.send(Server.strikes.strike(scene.id, 1))
          is_struck = true
        }
        else => {}
      }

      wait(2s)
      before = a.client.send(Server.sales.one(scene.id))
      entered = send_entry(tab, attempt.entry, attempt.clicks)
      wait(1s)
      expect history(scene).count(bid => bid.starts_with("bo") and not bid.contains("auto")) == 1
      may_be_set = not is_struck and entered > (before.contest.best_bid(arm) else 0)
      expect a.maximums()[1] == if may_be_set { entered } else { before.parts[0].my_maximum else 0 }
    }
  })
}

// ## Bidding against one's own maximum

const own_maximum_warning =
  "Your own maximum on the other side may answer this bid, and raise what you pay."

// Opens a form, and says whether it warns before anything is typed, and then says "You'd win".
fn try_form(tab: BrowserTab, button: Str, amount: Int) -> (Bool, Bool) {
  if tab.count(css("dialog")) > 0 { tab.click("Cancel") }
  tab.click(button)
  warns = tab.is_visible(own_maximum_warning)
  tab.type("Your bid ($)", "{amount}")
  expect tab.is_visible(own_maximum_warning) == warns
  (warns, tab.has_text(css("dialog"), "You'd win"))
}

const whole_button = "Bid on the whole cell"

test "a buyer is warned that their own maximum may answer, and may still bid" {
  play(() => {
    (scene, a, b, c) = new_sale()
    a.bid(arm, 1_200, 18_000)
    b.bid(:whole, 14_800)
    c.bid(controller, 400)
    (tab, other_tab) =
      (a.client.open_tab("/sales/{scene.id}"), c.client.open_tab("/sales/{scene.id}"))
    expect try_form(other_tab, whole_button, 16_000) == (false, true)
    expect try_form(tab, "Bid on Turntable", 600) == (false, true)
    expect try_form(tab, whole_button, 16_000) == (true, false)
    tab.click("Bid $16,000")
    expect history(scene, from: 5) == ["bo 16000", "bo 15101 auto"]
  })
}

test "a maximum on either side gets the warning, unless the bidding has reached it" {
  play(() => {
    (scene, a, b, c) = new_sale()
    a.bid(arm, 1_500, 2_500)
    b.bid(arm, 3_000)
    expect try_form(a.client.open_tab("/sales/{scene.id}"), whole_button, 3_800) == (false, true)
    c.bid(:whole, 4_000, 25_000)
    expect try_form(c.client.open_tab("/sales/{scene.id}"), "Bid on Arm", 3_500) == (true, false)
  })
}

// The whole cell is 0, and the parts count from 1.
type LotNumber = Int where 0 <= it <= 3

fn lot_of(number: LotNumber) -> Lot {
  if number == 0 { :whole } else { :part(number - 1) }
}

// Amounts are in thousands, so that bids often just reach a maximum.
data Move { is_own: Bool, lot: LotNumber, amount: Thousands, headroom: Thousands }

type Moves = List<Move> where it.size <= 5

// Only the buyer has maximums here, since a rival's is a secret that the form can't allow for.
test "a bid that's said to win does, and a warning comes just with a maximum that can answer" (
  moves: Moves,
  number: LotNumber,
  extra: u8,
) {
  set_time_limit(2m)
  play(() => {
    (scene, a, b, _) = new_sale()
    for move in moves {
      (buyer, most): (Buyer, Amount?) = if move.is_own {
        (a, Amount((move.amount + move.headroom) * 1_000))
      } else {
        (b, none)
      }

      _ = buyer.bid(lot_of(move.lot), Amount(move.amount * 1_000), most) catch refusal {
        expect refusal.kind is :invalid
        continue
      }
    }

    (lot, sale) = (lot_of(number), a.client.send(Server.sales.one(scene.id)))
    amount = Amount((sale.contest.bid_to_win(lot) else never) + extra)
    button: Text = if number == 0 { whole_button } else { "Bid on {lot.name_in(sale.listing)}" }
    tab = a.client.open_tab("/sales/{scene.id}")
    (warns, promises) = try_form(tab, button, amount)
    expect promises == not warns

    a.bid(lot, amount)
    if promises {
      expect a.client.send(Server.sales.one(scene.id)).contest.is_winning(lot)
    }

    // A bid that nothing can beat has every maximum on the other side bid in full, if it has room.
    a.bid(lot, 1_000_000)
    rows = scene.ann.send(Server.bids.history(scene.id, Query { page_size: 50 })).rows
    other_side_answered = rows.any(row => {
      row.number > sale.bid_count
        and row.is_automatic
        and (row.lot == "Whole cell") != (number == 0)
    })

    expect warns == other_side_answered
  })
}
