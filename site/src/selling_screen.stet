// A seller's own cells.
import icons { Icon }
import ../../share/money { dollars }
import ../../src/catalog
import ../../src/drafts { OwnDraft }
import ./layout { Empty, Shell }
import ./sale_cards { SaleCards }

view SellingScreen() at "/selling" in Shell {
  live my_drafts = await Server.drafts.mine()
  live my_sales = await Server.catalog.selling()

  <title>"Selling"</title>
  <main class="flow">
    <header>
      <hgroup><h1>"Selling"</h1><p>"The cells that you have listed, and your drafts."</p></hgroup>
      <a class="button primary" href="/selling/new"><Icon name={icons.plus}/>"List a cell"</a>
    </header>
    if @my_drafts.is_empty() and @my_sales.is_empty() {
      <Empty icon={icons.tag} title="You aren't selling anything yet">
        "List a retired cell as a set of parts, and let the bids decide how it goes."
      </Empty>
    }
    if not @my_drafts.is_empty() {
      <section>
        <h2>"Drafts"</h2>
        <ul class="list drafts">
          for draft in @my_drafts { <DraftRow draft={draft}/> }
        </ul>
      </section>
    }
    if not @my_sales.is_empty() {
      <section>
        <h2>"Your sales"</h2>
        <SaleCards sales={@my_sales}/>
      </section>
    }
  </main>
}

view DraftRow(draft: OwnDraft) {
  live listing = draft.listing

  <li>
    <div>
      <a href="/selling/drafts/{draft.id}">{@listing.title}</a>
      <small>"{@listing.parts.size} parts · {dollars(@listing.scrap_total())} as scrap"</small>
    </div>
  </li>
}
