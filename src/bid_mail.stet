// What bidders are told by mail. A sale can close at any time, so they can't be left to keep
// checking.
import server/backend { Tx }
import ../share/contest { Contest, Lot }
import ../share/money { Amount, dollars }
import ../share/standing { Standing, standing_of }
import ./letters { queue, queue_warning, withdraw_warning }
import ./sale { Bid, Sale }
import ./state { State }

// Warns those whom the user's bid or maximum has set back, once the automatic bids are in. Each
// gets one warning until they bid again, so that two others who trade the lead don't fill their
// mailbox.
pub fn warn_of_bids(edit db: State, edit tx: Tx, sale_id: Str, earlier: Sale, later: Sale) {
  user_id = copy tx.user_id
  clear_warning(edit db, edit tx, sale_id, user_id)
  (before, after) = (earlier.contest(), later.contest())
  new_bids = db.bids.all().under(sale_id).after((sale_id, earlier.bid_count)).values()
  for _, held in earlier.best_bids {
    if held.bidder_id == user_id or db.warned.has((sale_id, held.bidder_id)) { continue }
    bid = new_bids.last_where(it => is_same_stake(it, held)) else held
    headline = setback(
      standing_of(before, held.lot, held.amount),
      standing_of(after, held.lot, bid.amount),
    ) else continue
    subject: Text = "{headline}: {earlier.listing.title}"
    if queue_warning(edit tx, bid.bidder_id, sale_id, subject, warning(earlier, after, bid)) {
      db.warned.put((sale_id, bid.bidder_id), true)
    }
  }
}

fn is_same_stake(one: Bid, other: Bid) -> Bool {
  one.lot == other.lot and one.bidder_id == other.bidder_id
}

// Drops any warning that's still waiting for this person, who can then be warned afresh.
fn clear_warning(edit db: State, edit tx: Tx, sale_id: Str, person_id: Str) {
  db.warned.remove((sale_id, person_id))
  withdraw_warning(edit tx, person_id, sale_id)
}

table setback(before: Standing, after: Standing) -> Str? {
  _        | :outbid      => "You've been outbid"
  :winning | :side_behind => "Your side has lost the lead"
  _        | _            => none
}

// The holder of a best bid is due a warning just when a new bid passes theirs, or stops it from
// winning. `warn_of_bids` still sends none for their own bid, if they've been warned already, or if
// they're disabled.
pub proof fn setback_is_exact(before: Contest, held: Lot, best: Amount, lot: Lot, amount: Amount) {
  require before.has(held) and before.best_bid(held) == some(best)
  require before.has(lot) and amount > (before.best_bid(lot) else 0)

  spec after = before.with_bid(lot, amount)
  spec headline = setback(standing_of(before, held, best), standing_of(after, held, best))
  claim (headline == "You've been outbid") == (lot == held)
  claim (headline is not none)
    == (lot == held or (before.is_winning(held) and not after.is_winning(held)))
}

fn warning(sale: Sale, contest: Contest, bid: Bid) -> Text {
  """
    {your_bid(sale, bid)} isn't winning. As things stand, {advice(contest, bid.lot)}.

    We won't write about this sale again until it closes, you bid again or set a maximum, or a bid is struck out.
    """
}

fn advice(contest: Contest, lot: Lot) -> Text {
  contest.bid_to_win(lot).map(amount => "{dollars(amount)} would win") else "no single bid can win"
}

// What a bidder is told when the seller strikes out their bids.
pub data Notice { bidder_id: Text, headline: Text, text: Text }

pub fn strike_notice(sale: Sale, bid: Bid, had_maximum: Bool) -> Notice {
  ending = if had_maximum { " Your maximum for this lot has ended." } else { "" }
  Notice {
    bidder_id: bid.bidder_id,
    headline: "Your bid was struck out",
    text: "{your_bid(sale, bid)} has been struck out by the seller, and counts for nothing.{ending}",
  }
}

pub fn bar_notice(bidder_id: Str) -> Notice {
  Notice {
    bidder_id,
    headline: "You've been barred from a sale",
    text: "The seller has struck out all of your bids in this sale, and you can't place any more.",
  }
}

// Sends one mail to that bidder, and one to anyone else who has started or stopped winning a lot.
// Nothing withdraws these, and they may be held up, so they only say what happened.
pub fn announce_strike(
  edit db: State,
  edit tx: Tx,
  sale_id: Str,
  earlier: Sale,
  later: Sale,
  notice: Notice,
) {
  var changes = Map<Text, List<Text>>()
  changes[notice.bidder_id] = []
  (before, after) = (leading_bids(earlier), leading_bids(later))
  for bid in before.filter(bid => not after.any(it => is_same_stake(it, bid))) {
    changes.get_or_insert(bid.bidder_id, []).push("{your_bid(later, bid)} stopped winning.")
  }

  for bid in after.filter(bid => not before.any(it => is_same_stake(it, bid))) {
    changes.get_or_insert(bid.bidder_id, []).push("{your_bid(later, bid)} started winning.")
  }

  for person_id, lines in changes {
    (headline, opening): (Str, Str) = if person_id == notice.bidder_id {
      (notice.headline, notice.text)
    } else {
      ("A bid was struck out", "The seller has struck out another buyer's bid.")
    }

    effect: Text = if lines.is_empty() { "" } else { "\n\nAt that moment:\n{lines.join("\n")}" }
    text: Text = "{opening}{effect}\n\nThe sale's page shows how things stand now."
    clear_warning(edit db, edit tx, sale_id, person_id)
    queue(edit tx, person_id, sale_id, "{headline}: {later.listing.title}", text)
  }
}

// The bids that would win if the sale closed now.
fn leading_bids(sale: Sale) -> List<Bid> {
  contest = sale.contest()
  sale.best_bids.values().filter(bid => contest.is_winning(bid.lot))
}

fn your_bid(sale: Sale, bid: Bid) -> Text {
  "{bid.lot.name_in(sale.listing)}: your bid of {dollars(bid.amount)}"
}

// Tells everyone who bid whether they've won.
pub fn announce_result(db: State, edit tx: Tx, sale_id: Str, sale: Sale) {
  winning_bids = sale.winning_bids()
  for bidder_id in Set.of(db.bids.all().under(sale_id).map(row => row.value().bidder_id)) {
    withdraw_warning(edit tx, bidder_id, sale_id)
    (headline, text) = result_for(sale, winning_bids.filter(bid => bid.bidder_id == bidder_id))
    queue(edit tx, bidder_id, sale_id, "{headline}: {sale.listing.title}", text)
  }
}

// A headline and a text, for someone who has won with these bids.
fn result_for(sale: Sale, won: [Bid]) -> (Text, Text) {
  if won.is_empty() { return ("Sale closed", "None of your bids won.") }
  lines = won.map(bid => "{bid.lot.name_in(sale.listing)}: {dollars(bid.amount)}").join("\n")
  ("You won", "{lines}\n\nThe seller's address is on the sale's page.")
}
