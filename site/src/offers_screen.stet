// All of a user's offers, with those that need an answer first.
import locale
import extra/data_table { Column, DataTable, FilterOption }
import ../../share/offer_stage { Stage }
import ../../src/businesses
import ../../src/inbox { Awaited, OfferRow }
import ./format { dollars }
import ./layout { Shell }
import ./stages { StageBadge }

view OffersScreen() at "/offers" in Shell {
  live mine = await Server.businesses.mine()
  live rows = await Server.inbox.list()
  live is_grower = @mine?.is_grower() == true
  live table = data_table.table(@rows, row => row.id, columns(@is_grower))

  <title>"Offers"</title>
  <main class="flow">
    <h1>
      if @is_grower { "Offers for your plants" } else { "Your offers" }
    </h1>
    if @rows.is_empty() {
      <p class="empty">
        if @is_grower {
          "When a buyer makes you an offer, it will be here."
        } else {
          "Choose a grower on the board, fill a cart, and your offer will be here."
        }
      </p>
    } else {
      <Totals rows={@rows} is_grower={@is_grower}/>
      <DataTable table={@table} label="Offers">
        view cell(row, field) {
          match field {
            "other" => <div class="other-side">
              <a class="row-link" href="/offers/{row.id}">{row.other}</a>
              if row.is_counter { <small class="counter-tag">"Counter-offer"</small> }
              if row.address is some(address) { <div class="address">{address}</div> }
              <div class="phone">{row.phone}</div>
            </div>
            "stage" => <StageBadge stage={row.stage}/>
            "deliver_on" => "{locale.date(row.deliver_on)}"
            "per_tray" => "{dollars(row.per_tray)}"
            "total" => "{dollars(row.total)}"
            else => "{@table.cell_text(row, field)}"
          }
        }
      </DataTable>
    }
  </main>
}

view Totals(rows: [OfferRow], is_grower: Bool) {
  live sales = rows.filter(row => row.stage is :accepted)

  <dl class="stats">
    <div>
      <dt>"Awaiting an answer"</dt><dd>{rows.count(row => row.stage.is_open())}</dd>
    </div>
    <div>
      <dt>
        if is_grower { "Trays sold" } else { "Trays bought" }
      </dt>
      <dd>{@sales.sum(row => row.trays).with_commas()}</dd>
    </div>
    <div><dt>"Carts"</dt><dd>{@sales.sum(row => row.carts).with_commas()}</dd></div>
    <div><dt>"Value, with delivery"</dt><dd>{dollars(@sales.sum(row => row.total))}</dd></div>
  </dl>
}

fn columns(is_grower: Bool) -> List<Column> {
  options = Stage.all.map(stage => FilterOption { value: stage.name, label: stages.label(stage) })
  sides = [
    FilterOption { value: Awaited.you.name, label: "You" },
    FilterOption {
      value: Awaited.other_side.name,
      label: if is_grower { "The buyer" } else { "The grower" },
    },
    FilterOption { value: Awaited.nobody.name, label: "Nobody" },
  ]

  [
    data_table.column(
      "other",
      if is_grower { "Buyer" } else { "Grower" },
      cell_class: "wrap",
      also_shows: ["address", "phone"],
    ),
    data_table.column("stage", "Status", options: options, cell_class: "card-top"),
    data_table.column("deliver_on", "Deliver on"),
    data_table.column("trays", "Trays"),
    data_table.column("carts", "Carts", cell_class: "wide-only"),
    data_table.column("per_tray", "Per tray", cell_class: "wide-only"),
    data_table.column("total", "Total"),
    data_table.column("awaited", "Awaiting", options: sides, searchable: false),
  ]
}
