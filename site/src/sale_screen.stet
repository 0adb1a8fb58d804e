// One cell's sale.
import icons { Icon }
import locale
import router
import widgets/dialog
import ../../share/contest { Lot }
import ../../src/closing
import ../../src/questions
import ../../src/sales { SaleView }
import ./bid_dialog { BidDialog }
import ./bid_entry { FormBox }
import ./bid_history { BidHistory }
import ./close_dialog { CloseDialog }
import ./contest_card { ContestCard }
import ./deals_card { DealsCard }
import ./layout { Shell }
import ./listing_views { Description, ListingHeading }
import ./own_maximums { OwnMaximums }
import ./parts_table { PartsTable }
import ./photo_views { Gallery }
import ./question_list { Questions }
import ./wording { StatusBadge }

view SaleScreen(id: Text) at "/sales/{id}" in Shell {
  live sale = await Server.sales.one(id)
  live deals = await Server.closing.deals(id)
  live asked = await Server.questions.list(id)
  var bid_form: (Lot, FormBox)? = none
  var is_closing = false

  action take_down() {
    skip if running

    detail = "Buyers will no longer see it, and its questions will be deleted."
    if not await dialog.confirm("Take this sale down?", detail: detail, accept: "Take it down") {
      return
    }

    draft_id = await Server.sales.take_down(id)
    router.replace("/selling/drafts/{draft_id}")
  }

  <title>{@sale.listing.title}</title>
  <main class="flow">
    <header>
      <ListingHeading listing={@sale.listing}>
        <StatusBadge is_closed={@sale.closed_at is not none} is_paused={@sale.is_paused}/>
      </ListingHeading>
      <div class="row">
        if @sale.may_bid {
          <button class="primary" on.click={@bid_form = (:whole, :bid)}>
            "Bid on the whole cell"
          </button>
        }
        if @sale.may_take_down {
          <button on.click={take_down()}>"Take back to draft"</button>
        }
        if @sale.may_close {
          <button class="primary" on.click={@is_closing = true}>"Close sale…"</button>
        }
        if @sale.may_download {
          <a class="button" href="/sales/{id}/bids.csv" download="">
            <Icon name={icons.download}/>
            "Download the bids"
          </a>
        }
      </div>
    </header>
    if @sale.closed_at is none and not @sale.is_mine and @sale.bid_refusal is some(reason) {
      <p class="alert">{reason}</p>
    }
    <DealsCard deals={@deals} is_seller={@sale.is_mine}/>
    <Gallery cell_id={id} photo_ids={@sale.photo_ids}/>
    <ContestCard sale={@sale}/>
    <section>
      <h2>"The parts"</h2>
      <PartsTable sale={@sale} on.bid={@bid_form = (value, :bid)}/>
    </section>
    <OwnMaximums sale={@sale} on.change={@bid_form = (value, :maximum)}/>
    <About sale={@sale}/>
    <div class="columns">
      <section>
        <h2>"Questions"</h2>
        <Questions sale={@sale} asked={@asked}/>
      </section>
      <section class="past-bids">
        <h2>"Bid history"</h2>
        <BidHistory sale_id={id} may_strike={@sale.may_strike}/>
      </section>
    </div>
  </main>
  if @is_closing and @sale.may_close {
    <CloseDialog sale={@sale} on.close={@is_closing = false}/>
  }
  if @bid_form is some((lot, main_box)) {
    <BidDialog sale={@sale} lot={lot} main_box={main_box} on.close={@bid_form = none}/>
  }
}

view About(sale: SaleView) {
  <section>
    <h2>"About this cell"</h2>
    <Description listing={sale.listing}/>
    <p class="muted">
      "Listed by {sale.seller} on {locale.date_time(sale.opened_at)}."
      if sale.closed_at is some(closed_at) { " Closed on {locale.date_time(closed_at)}." }
    </p>
  </section>
}
