// The bid form, for a buyer who has a maximum. Ann sells the welding cell, whose parts are worth
// $1,200, $300 and $500 as scrap. Bo, Cy and Di are the ticket's A, B and C.
import test_tabs { BrowserTab, css }
import server/scenarios { wait }
import ./bidding { history }
import ./main { play }
import ./maximums { arm, new_sale }

with scenarios, test_tabs

// ## Changing a maximum

// Replaces what's in whichever box has the cursor, by the keyboard alone.
fn type_blindly(tab: BrowserTab, digits: Str) {
  for _ in 0..5 { tab.press("backspace") }
  for digit in digits.chars { tab.press("{digit}") }
}

fn enter_blindly(tab: BrowserTab, digits: Str) {
  type_blindly(tab, digits)
  tab.press("enter")
  wait(1s)
}

test "an amount that's typed after pressing Change is the new maximum, and not a bid" {
  play(() => {
    (scene, a, _, _) = new_sale()
    a.bid(arm, 1_500, 2_500)
    tab = a.client.open_tab("/sales/{scene.id}")
    tab.click("Change your maximum for Arm")
    enter_blindly(tab, "7000")
    expect history(scene) == ["bo 1500"] and a.maximums() == [0, 7_000, 0, 0]

    tab.click("Bid on Arm")
    enter_blindly(tab, "1600")
    expect history(scene) == ["bo 1500", "bo 1600"] and a.maximums() == [0, 7_000, 0, 0]
  })
}

test "a second try after a refusal changes the maximum alone" {
  play(() => {
    (scene, a, b, _) = new_sale()
    a.bid(arm, 1_500, 2_500)
    b.bid(arm, 3_000)
    tab = a.client.open_tab("/sales/{scene.id}")
    tab.click("Change your maximum for Arm")
    (first_try, refusal) = each(
      ("2800", "Your maximum has to be higher than the bid of $3,000."),
      ("", "Enter whole dollars, from 1 to 100,000,000."),
    )
    enter_blindly(tab, first_try)
    expect tab.texts(css(".field-error")) == [refusal]
    enter_blindly(tab, "7000")
    expect history(scene) == ["bo 1500", "cy 3000", "bo 3001 auto"]
  })
}

test "a second try after being beaten changes the maximum alone" {
  play(() => {
    (scene, a, b, _) = new_sale()
    a.bid(arm, 1_500, 2_500)
    b.bid(arm, 3_000, 5_000)
    tab = a.client.open_tab("/sales/{scene.id}")
    tab.click("Change your maximum for Arm")
    type_blindly(tab, "4000")
    if each(false, true) { tab.click("Set a maximum of $4,000") } else { tab.press("enter") }
    expect tab.has_text(css(".defeat"), "an automatic bid of $4,001")
    enter_blindly(tab, "7000")
    expect history(scene, from: 3)
      == ["bo 4000 auto", "cy 4001 auto", "cy 5000 auto", "bo 5001 auto"]
  })
}

test "a buyer who goes from Change to the bid's box can still bid" {
  play(() => {
    (scene, a, _, _) = new_sale()
    a.bid(arm, 1_500, 2_500)
    tab = a.client.open_tab("/sales/{scene.id}")
    tab.click("Change your maximum for Arm")
    tab.click("Your bid ($)")
    enter_blindly(tab, "1600")
    expect history(scene) == ["bo 1500", "bo 1600"] and a.maximums() == [0, 2_500, 0, 0]
  })
}
