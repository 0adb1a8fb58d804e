// After closing, whom the seller or a winner has to settle with.
import icons { Icon }
import ../../share/money { dollars }
import ../../src/closing { Deal }

pub view DealsCard(deals: List<Deal>, is_seller: Bool) {
  if deals.is_empty() { return }

  <div class="card deals">
    <hgroup>
      <h2>
        <Icon name={icons.handshake}/>if is_seller { "Your buyers" } else { "You won" }
      </h2>
      <p>
        "Write to {if is_seller { "them" } else { "the seller" }} to arrange payment and pickup."
      </p>
    </hgroup>
    <ul>
      for i, deal in deals key i {
        <li>
          <div>
            <strong>{deal.name}</strong>
            if deal.email is some(email) { <a href="mailto:{email}">{email}</a> }
          </div>
          <span class="lots">{deal.lots.join(", ")}</span>
          <strong class="owed">{dollars(deal.total)}</strong>
        </li>
      }
    </ul>
  </div>
}
