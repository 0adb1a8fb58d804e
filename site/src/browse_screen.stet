// The first screen, with every cell that's for sale or has been sold.
import icons { Icon }
import widgets/tabs
import ../../src/catalog { Status }
import ./layout { Empty, Shell }
import ./sale_cards { SaleCards }

view BrowseScreen(
  edit status: Status = :open,
  edit search: Text = "",
  edit after: Text? = none,
) at "/" in Shell {
  live page = await Server.catalog.browse(@status, @search, @after)

  <title>"Cells for sale"</title>
  <main class="flow">
    <header>
      <hgroup>
        <h1>"Cells for sale"</h1>
        <p>"Bid on a whole cell, or on just the parts you need. The side that pays more wins."</p>
      </hgroup>
      <a class="button" href="/selling/new"><Icon name={icons.plus}/>"List a cell"</a>
    </header>
    <div class="row filters">
      <tabs.Tabs
        id="status"
        aria-label="Sales"
        items={Status.all}
        selected={@status}
        on.select={(@status, @after) = (value, none)}
      >
        view label(tab) {
          if tab is :open { "Open" } else { "Closed" }
        }
      </tabs.Tabs>
      <input
        type="search"
        class="end"
        aria-label="Search"
        placeholder="Search by make, part or place"
        value={@search}
        on.input={(@search, @after) = (value, none)}
      />
    </div>
    <tabs.Panel id="status">
      if not @page.sales.is_empty() {
        <SaleCards sales={@page.sales}/>
      } else if @after is not none {
        <Empty icon={icons.factory} title="There are no older sales">
          "They may have closed, or been paused or taken down."
        </Empty>
      } else if not @search.is_blank() {
        <Empty icon={icons.search} title="No cell matches that">"Try fewer words."</Empty>
      } else if @status is :open {
        <Empty icon={icons.factory} title="Nothing is for sale just now">
          "If your group has a retired cell, be the first to list it."
        </Empty>
      } else {
        <Empty icon={icons.gavel} title="No sale has closed yet">
          "Results will be kept here."
        </Empty>
      }
    </tabs.Panel>
    <nav class="row" aria-label="Pages">
      if @after is not none {
        <a href="/?status={@status.name}&search={@search}">"Newest sales"</a>
      }
      if @page.next is some(next) {
        <a class="end" href="/?status={@status.name}&search={@search}&after={next}">
          "Older sales"
        </a>
      }
    </nav>
  </main>
}
