// README.md's first sale, step by step. If a figure or a label changes here, change it there.
import test_tabs { BrowserTab, css, open_tab }
import server/scenarios { checkpoint, wait }
import ./account { mailed_code }
import ./main { play }

with scenarios, test_tabs

fn join(name: Str) -> BrowserTab {
  (tab, since) = (open_tab("/", browser: name), checkpoint())
  tab.click("Create an account")
  tab.type("Email", "{name.lower_ascii()}@example.com")
  tab.type("Name", name)
  tab.type("Password", "a-long-password")
  tab.click("Join")
  tab.type("Code", mailed_code(name, since))
  tab.click("Join")
  tab
}

fn list_the_cell(ann: BrowserTab) {
  ann.click("List a cell")
  ann.type("Title", "Welding cell")
  ann.type("Selling group", "Body shop")
  ann.type("Pickup location", "Toledo, OH")
  for i, (name, scrap) in [("Arm", "1200"), ("Controller", "300"), ("Turntable", "500")] {
    ann.type("Name of part {i + 1}", name)
    ann.type("Scrap value of part {i + 1}", scrap)
  }

  for button in ["Save draft", "Open for bids", "Open the sale"] { ann.click(button) }
}

test "README.md's first sale goes as it says" {
  play(() => {
    (ann, bo, cy) = (join("Ann"), join("Bo"), join("Cy"))
    list_the_cell(ann)
    expect ann.is_visible("If it closed now, this cell would go to scrap for $2,000.")

    wait(5s)
    bo.click("Welding cell")
    bo.click("Bid on Arm")
    bo.type("Your bid ($)", "4000")
    bo.click("Bid $4,000")
    expect bo.is_visible("If it closed now, this cell would go in parts for $4,800.")

    cy.click("Welding cell")
    cy.click("Bid on the whole cell")
    cy.type("Your bid ($)", "6000")
    cy.click("Bid $6,000")
    wait(5s)
    expect bo.is_visible("If it closed now, this cell would go whole for $6,000.")
    expect bo.texts(css(".for-parts .needs")) == ["Needs $1,201 more"]

    bo.click("Bid on Arm")
    bo.click("$5,201 wins as things stand")
    bo.type("Your maximum ($)", "7000")
    bo.click("Bid $5,201, and up to $7,000")
    expect bo.texts(css(".total")) == ["$6,000", "$6,001"]

    cy.click("Bid on the whole cell")
    cy.type("Your bid ($)", "7000")
    cy.click("Bid $7,000")
    expect cy.is_visible("A maximum has just beaten you, by taking the parts to $7,001.")
    cy.click("Cancel")
    expect cy.texts(css(".history tr:first-child td:nth-child(2)")) == ["$6,201 Automatic"]

    wait(5s)
    ann.click("Close sale…")
    expect ann.texts(css(".awards small")) == ["Bo", "Scrap", "Scrap"]
    ann.click("Close the sale")
    wait(5s)
    expect ann.is_visible("This cell went in parts for $7,001.")
    expect ann.texts(css(".deals a")) == ["bo@example.com"]
    expect bo.texts(css(".deals a")) == ["ann@example.com"]
    for tab in [ann, bo] { expect tab.texts(css(".deals .owed")) == ["$6,201"] }
    expect cy.is_visible("Download the bids")
  })
}
