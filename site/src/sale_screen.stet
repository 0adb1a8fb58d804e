// One cell's sale.
import locale
import router
import ../../src/sales
import ./contest_card { ContestCard }
import ./layout { Shell }
import ./listing_views { Description, ListingHeading }
import ./parts_table { PartsTable }

view SaleScreen(id: Text) at "/sales/{id}" in Shell {
  live sale = await Server.sales.one(id)

  action take_down() {
    skip if running

    draft_id = await Server.sales.take_down(id)
    router.replace("/selling/drafts/{draft_id}")
  }

  <title>{@sale.listing.title}</title>
  <main class="flow">
    <header>
      <ListingHeading listing={@sale.listing}>
        <span class="badge success">"Open for bids"</span>
      </ListingHeading>
      if @sale.may_take_down {
        <button on.click={take_down()}>"Take back to draft"</button>
      }
    </header>
    <ContestCard sale={@sale}/>
    <section>
      <h2>"The parts"</h2>
      <PartsTable sale={@sale}/>
    </section>
    <section>
      <h2>"About this cell"</h2>
      <Description listing={@sale.listing}/>
      <p class="muted">"Listed by {@sale.seller} on {locale.date_time(@sale.opened_at)}."</p>
    </section>
  </main>
}
