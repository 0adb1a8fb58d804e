// The bid form's advice, and what it does for a buyer who has a maximum.
import test_tabs { BrowserTab, css }
import extra/data_table { Query }
import server/scenarios { wait }
import ../share/contest { Lot }
import ../share/money { Amount }
import ./account { signed_in }
import ./bids
import ./closing
import ./examples { Participant, Scene, arm, controller, new_sale }
import ./main { play }
import ./people { disable, enable }

with scenarios, test_tabs

// ## Advice

test "the form questions a bid of five times what would win, unless it's its lot's first" {
  play(() => {
    Scene { bo, cy, .. } = new_sale()
    tab = cy.open_page()
    tab.click("Bid on Arm")
    tab.type("Your bid ($)", "100000")
    wins = "You'd win if the sale closed with this bid."
    expect tab.texts(css(".forecast p")) == [wins]

    bo.bid(arm, 4_000)
    wait(5s)
    tab.type("Your bid ($)", "20004")
    expect tab.texts(css(".forecast p")) == [wins]
    tab.type("Your bid ($)", "20005")
    expect tab.texts(css(".forecast p"))
      == [wins, "Check the amount. It's far above the $4,001 that would win now."]
  })
}

// What's in the bid's box, and in the maximum's.
fn boxes(tab: BrowserTab) -> (Text, Text) {
  (tab.value("Your bid ($)"), tab.value("Your maximum ($)"))
}

test "after Bid, a suggested amount goes in the bid's box" {
  play(() => {
    Scene { ann, bo, cy, .. } = new_sale()
    cy.bid(:whole, 6_000)
    tab = bo.open_page()
    tab.click("Bid on Controller")
    expect tab.texts(css(".suggestions button"))
      == ["$4,301 wins as things stand", "$300 wins if others add the rest"]
    tab.click("$300 wins if others add the rest")
    expect boxes(tab) == ("300", "")
    expect tab.is_visible("You'd have the best bid, but your side would still need $4,001 more.")
    tab.click("Bid $300")
    expect tab.is_visible("Your bid of $300 is in.") and ann.history() == ["cy 6000", "bo 300"]
  })
}

// ## Changing a maximum

test "after Change, a suggested amount goes in the maximum's box" {
  play(() => {
    Scene { ann, bo, cy, .. } = new_sale()
    bo.bid(arm, 1_500, 2_500)
    cy.bid(:whole, 4_000)
    tab = bo.open_page()
    tab.click("Change your maximum for Arm")
    expect tab.texts(css("dialog .primary")) == ["Set maximum"]
    tab.click("$3,201 wins as things stand")
    expect boxes(tab) == ("", "3201")
    tab.click("Set a maximum of $3,201")
    expect tab.is_visible("Your maximum of $3,201 is set.")
    expect ann.history() == ["bo 1500", "cy 4000", "bo 2500 auto", "bo 3201 auto"]
    expect tab.texts(css(".own-bid")) == ["$3,201 · Winning"]
  })
}

test "after Bid, a buyer who has a bid on that lot can set a maximum alone" {
  play(() => {
    Scene { ann, bo, .. } = new_sale()
    bo.bid(arm, 1_500)
    tab = bo.open_page()
    tab.click("Bid on Arm")
    expect tab.texts(css("dialog .primary")) == ["Place bid"]
    tab.type("Your maximum ($)", "2500")
    tab.click("Set a maximum of $2,500")
    expect ann.history() == ["bo 1500"] and bo.maximums() == [0, 2_500, 0, 0]
  })
}

test "a maximum can't be changed in a paused sale, nor changed or removed in a closed one" {
  play(() => {
    Scene { id, bo, .. } = new_sale()
    bo.bid(arm, 1_500, 2_500)
    tab = bo.open_page()
    expect tab.texts(css(".maximums button")) == ["Change", "Remove"]
    disable("ann")
    wait(5s)
    expect tab.texts(css(".maximums button")) == ["Remove"]

    enable("ann")
    wait(5s)
    tab.click("Change your maximum for Arm")
    tab.type("Your maximum ($)", "7000")
    signed_in("ann").send(Server.closing.close_regardless(id))
    wait(5s)
    expect tab.is_visible("The seller has just closed this sale.")
    expect tab.is_disabled("Set a maximum of $7,000")
    tab.click("Cancel")
    expect tab.texts(css(".maximums strong")) == ["$2,500"]
      and tab.count(css(".maximums button")) == 0
  })
}

// Replaces what's in whichever box has the cursor, by the keyboard alone.
fn type_blindly(tab: BrowserTab, digits: Str) {
  for _ in 0..5 { tab.press("backspace") }
  for digit in digits.chars { tab.press("{digit}") }
}

fn enter_blindly(tab: BrowserTab, digits: Str) {
  type_blindly(tab, digits)
  tab.press("enter")
  wait(1s)
}

test "an amount that's typed after pressing Change is the new maximum, and not a bid" {
  play(() => {
    Scene { ann, bo, .. } = new_sale()
    bo.bid(arm, 1_500, 2_500)
    tab = bo.open_page()
    tab.click("Change your maximum for Arm")
    enter_blindly(tab, "7000")
    expect ann.history() == ["bo 1500"] and bo.maximums() == [0, 7_000, 0, 0]

    tab.click("Bid on Arm")
    enter_blindly(tab, "1600")
    expect ann.history() == ["bo 1500", "bo 1600"] and bo.maximums() == [0, 7_000, 0, 0]
  })
}

test "a second try after a refusal changes the maximum alone" {
  play(() => {
    Scene { ann, bo, cy, .. } = new_sale()
    bo.bid(arm, 1_500, 2_500)
    cy.bid(arm, 3_000)
    tab = bo.open_page()
    tab.click("Change your maximum for Arm")
    (first_try, refusal) = each(
      ("2800", "Your maximum has to be higher than the bid of $3,000."),
      ("", "Enter whole dollars, from 1 to 100,000,000."),
    )
    enter_blindly(tab, first_try)
    expect tab.texts(css(".field-error")) == [refusal]
    enter_blindly(tab, "7000")
    expect ann.history() == ["bo 1500", "cy 3000", "bo 3001 auto"]
  })
}

test "a second try after being beaten changes the maximum alone" {
  play(() => {
    Scene { ann, bo, cy, .. } = new_sale()
    bo.bid(arm, 1_500, 2_500)
    cy.bid(arm, 3_000, 5_000)
    tab = bo.open_page()
    tab.click("Change your maximum for Arm")
    type_blindly(tab, "4000")
    if each(false, true) { tab.click("Set a maximum of $4,000") } else { tab.press("enter") }
    expect tab.has_text(css(".defeat"), "an automatic bid of $4,001")
    enter_blindly(tab, "7000")
    expect ann.history(from: 3) == ["bo 4000 auto", "cy 4001 auto", "cy 5000 auto", "bo 5001 auto"]
  })
}

test "a buyer who goes from Change to the bid's box can still bid" {
  play(() => {
    Scene { ann, bo, .. } = new_sale()
    bo.bid(arm, 1_500, 2_500)
    tab = bo.open_page()
    tab.click("Change your maximum for Arm")
    tab.click("Your bid ($)")
    enter_blindly(tab, "1600")
    expect ann.history() == ["bo 1500", "bo 1600"] and bo.maximums() == [0, 2_500, 0, 0]
  })
}

type Thousands = Int where 1 <= it <= 9

// What a buyer does in the form, without going to the bid's box.
type Entry = amount(Thousands) | blank | suggestion

// What others do while it's open.
type Meanwhile = nothing | rival_on_lot(Thousands) | rival_on_whole(Thousands) | own_bid_struck

data Try { meanwhile: Meanwhile, entry: Entry, clicks: Bool }

type Tries = List<Try> where it.size <= 6

// The rival bids as little as they can, with a maximum that's this much higher.
fn compete(rival: Participant, lot: Lot, more: Thousands) {
  least = rival.sale().contest.bid_to_win(lot) else never
  rival.remove_maximum(if lot is :whole { arm } else { :whole })
  rival.bid(lot, least, Amount(least + more * 1_000))
}

// Returns the amount that was entered, or 0.
fn send_entry(tab: BrowserTab, entry: Entry, clicks: Bool) -> Int {
  if entry is :suggestion and tab.texts(css(".suggestions strong")).first() is some(amount) {
    tab.click(css(".suggestions button:first-child"))
    tab.click(css("dialog .primary"))
    return amount.replace("$", "").replace(",", "").to_int() else never
  }

  digits: Text = if entry is :amount(thousands) { "{thousands}000" } else { "" }
  type_blindly(tab, digits)
  if clicks { tab.click(css("dialog .primary")) } else { tab.press("enter") }
  digits.to_int() else 0
}

test "after Change, each try sets the maximum if it may be set, and none bids" (tries: Tries) {
  set_time_limit(2m)
  play(() => {
    Scene { ann, bo, cy, .. } = new_sale()
    bo.bid(arm, 1_500, 2_500)
    tab = bo.open_page()
    var is_struck = false
    for attempt in tries {
      if tab.count(css("dialog")) == 0 { tab.click("Change your maximum for Arm") }
      match attempt.meanwhile {
        :rival_on_lot(more) => compete(cy, arm, more)
        :rival_on_whole(more) => compete(cy, :whole, more)
        :own_bid_struck if not is_struck => {
          ann.strike(1)
          is_struck = true
        }
        else => {}
      }

      wait(2s)
      before = bo.sale()
      entered = send_entry(tab, attempt.entry, attempt.clicks)
      wait(1s)
      expect ann.history().count(bid => bid.starts_with("bo") and not bid.contains("auto")) == 1
      may_be_set = not is_struck and entered > (before.contest.best_bid(arm) else 0)
      expect bo.maximums()[1]
        == if may_be_set { entered } else { before.parts[0].my_maximum else 0 }
    }
  })
}

// ## Bidding against one's own maximum

const own_maximum_warning =
  "Your own maximum on the other side may answer this bid, and raise what you pay."

// Opens a form, and says whether it warns before anything is typed, and then says "You'd win".
fn try_form(tab: BrowserTab, button: Str, amount: Int) -> (Bool, Bool) {
  if tab.count(css("dialog")) > 0 { tab.click("Cancel") }
  tab.click(button)
  warns = tab.is_visible(own_maximum_warning)
  tab.type("Your bid ($)", "{amount}")
  expect tab.is_visible(own_maximum_warning) == warns
  (warns, tab.has_text(css("dialog"), "You'd win"))
}

const whole_button = "Bid on the whole cell"

test "a buyer is warned that their own maximum may answer, and may still bid" {
  play(() => {
    Scene { ann, bo, cy, di, .. } = new_sale()
    bo.bid(arm, 1_200, 18_000)
    cy.bid(:whole, 14_800)
    di.bid(controller, 400)
    (tab, other_tab) = (bo.open_page(), di.open_page())
    expect try_form(other_tab, whole_button, 16_000) == (false, true)
    expect try_form(tab, "Bid on Turntable", 600) == (false, true)
    expect try_form(tab, whole_button, 16_000) == (true, false)
    tab.click("Bid $16,000")
    expect ann.history(from: 5) == ["bo 16000", "bo 15101 auto"]
  })
}

test "a maximum on either side gets the warning, unless the bidding has reached it" {
  play(() => {
    Scene { bo, cy, di, .. } = new_sale()
    bo.bid(arm, 1_500, 2_500)
    cy.bid(arm, 3_000)
    expect try_form(bo.open_page(), whole_button, 3_800) == (false, true)
    di.bid(:whole, 4_000, 25_000)
    expect try_form(di.open_page(), "Bid on Arm", 3_500) == (true, false)
  })
}

test "the warnings go from an open form once the buyer's maximum has been bid in full" {
  play(() => {
    Scene { bo, cy, .. } = new_sale()
    bo.bid(arm, 1_500, 2_500)
    tab = bo.open_page()
    expect try_form(tab, whole_button, 4_000) == (true, false)
    expect tab.texts(css(".forecast p"))
      == ["This bid would take the lead, but your own maximum may take it back."]

    cy.bid(arm, 2_499)
    wait(5s)
    expect tab.texts(css("dialog .alert")) == ["You'd win if the sale closed with this bid."]
  })
}

// The whole cell is 0, and the parts count from 1.
type LotNumber = Int where 0 <= it <= 3

fn lot_of(number: LotNumber) -> Lot {
  if number == 0 { :whole } else { :part(number - 1) }
}

// Amounts are in thousands, so that bids often just reach a maximum.
data Move { is_own: Bool, lot: LotNumber, amount: Thousands, headroom: Thousands }

type Moves = List<Move> where it.size <= 5

// Only the buyer has maximums here, since a rival's is a secret that the form can't allow for.
test "a bid that's said to win does, and a warning comes just with a maximum that can answer" (
  moves: Moves,
  number: LotNumber,
  extra: u8,
) {
  set_time_limit(2m)
  play(() => {
    Scene { id, ann, bo, cy, .. } = new_sale()
    for move in moves {
      (buyer, most): (Participant, Amount?) = if move.is_own {
        (bo, Amount((move.amount + move.headroom) * 1_000))
      } else {
        (cy, none)
      }

      _ = buyer.bid(lot_of(move.lot), Amount(move.amount * 1_000), most) catch refusal {
        expect refusal.kind is :invalid
        continue
      }
    }

    (lot, sale) = (lot_of(number), bo.sale())
    amount = Amount((sale.contest.bid_to_win(lot) else never) + extra)
    button: Text = if number == 0 { whole_button } else { "Bid on {lot.name_in(sale.listing)}" }
    tab = bo.open_page()
    (warns, promises) = try_form(tab, button, amount)
    expect promises == not warns

    bo.bid(lot, amount)
    if promises { expect bo.sale().contest.is_winning(lot) }

    // A bid that nothing can beat has every maximum on the other side bid in full, if it has room.
    bo.bid(lot, 1_000_000)
    rows = ann.send(Server.bids.history(id, Query { page_size: 50 })).rows
    other_side_rose = rows.any(row => {
      row.number > sale.bid_count
        and row.is_automatic
        and (row.lot == "Whole cell") != (number == 0)
    })

    expect warns == other_side_rose
  })
}
