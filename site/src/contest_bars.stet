// A side's total as a bar. Both sides' bars are to the same scale, so the leader's is full.
import ../../share/contest { Contest, Side }
import ../../share/listing { Listing }
import ../../share/money { dollars }

// The figures are always given in words too, so a screen reader skips this.
pub view Bar(side: Side, contest: Contest, listing: Listing, is_thin: Bool = false) {
  <div class="bar for-{side.name}" class.thin={is_thin} aria-hidden="true">
    match side {
      :whole => if contest.whole_bid is some(bid) {
        <Piece name="Whole cell" amount={bid} out_of={contest.proceeds()}/>
      }
      :parts => for i, part in contest.parts key i {
        if part.value() == 0 { continue }
        <Piece
          name={listing.parts[i].name}
          amount={part.value()}
          out_of={contest.proceeds()}
          is_scrap={not part.has_buyer()}
        />
      }
    }
  </div>
}

// Both sides in a small space, each with its total.
pub view Comparison(contest: Contest, listing: Listing) {
  <dl class="comparison">
    <div class="for-whole" class.ahead={contest.leader() is :whole}>
      <dt>"Whole"</dt>
      <dd><Bar side={:whole} contest={contest} listing={listing} is_thin={true}/></dd>
      <dd class="amount">{contest.whole_bid.map(bid => dollars(bid)) else "No bid"}</dd>
    </div>
    <div class="for-parts" class.ahead={contest.leader() is :parts}>
      <dt>"Parts"</dt>
      <dd><Bar side={:parts} contest={contest} listing={listing} is_thin={true}/></dd>
      <dd class="amount">{dollars(contest.parts_total())}</dd>
    </div>
  </dl>
}

view Piece(name: Str, amount: Int, out_of: Int, is_scrap: Bool = false) {
  live percent = (F64(amount) * 100.0 / F64(out_of) * 100.0).round() / 100.0

  <div
    class="piece"
    class.scrap={is_scrap}
    style.width="{@percent}%"
    data-tip="{name}: {dollars(amount)}{if is_scrap { " as scrap" } else { "" }}"
  >
    <span>{name}</span>
  </div>
}
