// What a visitor sees: the idea, an example of it, and the form to sign in.
import icons { Icon }
import ../../share/contest { Contest, PartPrice }
import ../../share/listing { Listing, Part }
import ./contest_bars { Comparison }
import ./drawings { CellDrawing }
import ./sign_in { SignInForm }
import ./wording { short_verdict }

const example = Listing {
  title: "An example",
  group: "Body shop",
  location: "Toledo",
  description: "",
  parts: [
    Part { id: 1, kind: :arm, name: "Arm", condition: "", scrap: 1_400 },
    Part { id: 2, kind: :controller, name: "Controller", condition: "", scrap: 300 },
    Part { id: 3, kind: :fixture, name: "Fixture", condition: "", scrap: 900 },
    Part { id: 4, kind: :conveyor, name: "Conveyor", condition: "", scrap: 1_200 },
  ],
}

const example_bids = Contest {
  whole_bid: 17_000,
  parts: [
    PartPrice { scrap: 1_400, best_bid: 11_500 },
    PartPrice { scrap: 300, best_bid: 4_200 },
    PartPrice { scrap: 900, best_bid: 2_600 },
    PartPrice { scrap: 1_200, best_bid: none },
  ],
}

pub view Welcome() {
  <main class="welcome">
    <div class="pitch">
      <p class="name"><Icon name={icons.scale}/>"Whole or in Parts"</p>
      <h2>"Retired robot cells, sold whichever way pays more."</h2>
      <p class="muted">
        "Bid on a complete cell, or on just its arm, controller or fixtures. The best whole bid is up against the sum of the best part bids, and you always see how much more your side needs."
      </p>
    </div>
    <SignInForm/>
    <figure class="card">
      <div class="scene"><CellDrawing listing={example} contest={example_bids}/></div>
      <figcaption class="stack">
        <Comparison contest={example_bids} listing={example}/>
        <small class="muted">"For example: {short_verdict(example_bids, is_closed: false)}"</small>
      </figcaption>
    </figure>
  </main>
}
