// A grower's own listings.
import calls
import icons { Icon }
import extra/data_table { DataTable }
import widgets/dialog
import ../../share/plants { Listed }
import ../../src/listings
import ./format { cart_terms, dollars, inches }
import ./layout { Shell }
import ./listing_forms { EditListing, NewListing }
import ./plant_label { PlantLabel, category_options }

view StockScreen() at "/stock" in Shell {
  live inventory = await Server.listings.mine()
  live columns = [
    data_table.column("plant.name", "Plant", cell_class: "wrap", also_shows: ["plant.contents"]),
    data_table.column(
      "plant.category",
      "Kind",
      options: category_options(),
      cell_class: "wide-only",
    ),
    data_table.column("plant.height", "Height"),
    data_table.column("plant.price", "Price a tray"),
    data_table.column("stock", "Trays left"),
    data_table.actions_column("Change", width: 96),
  ]
  live table =
    data_table.table(@inventory.listings, it => it.id, @columns, default_sort: "plant.name")
  var is_adding = false
  var editing_id: Text? = none

  <title>"Your stock"</title>
  <main class="flow">
    <header>
      <hgroup>
        <h1>"Your stock"</h1>
        <p><a href="/business">"Your cart"</a> ": {cart_terms(@inventory.cart)}"</p>
      </hgroup>
      <button class="primary" on.click={@is_adding = true}>
        <Icon name={icons.plus}/>"List a plant"
      </button>
    </header>
    <DataTable
      table={@table}
      label="Your listings"
      empty="List a plant, and buyers will see it on the board."
    >
      view cell(listed, field) {
        match field {
          "plant.name" => <PlantLabel plant={listed.plant}/>
          "plant.category" => "{listed.plant.category.label}"
          "plant.height" => "{inches(listed.plant.height)}"
          "plant.price" => "{dollars(listed.plant.price)}"
          "stock" => if listed.stock == 0 {
            <span class="badge warning">"Sold out"</span>
          } else {
            "{listed.stock.with_commas()}"
          }
          else => <RowButtons listed={listed} on.edit={@editing_id = listed.id}/>
        }
      }
    </DataTable>
    if @is_adding { <NewListing on.close={@is_adding = false}/> }
    if @inventory.listings.first_where(it => it.id == @editing_id) is some(listed) {
      <EditListing
        listed={listed}
        open_offers={@inventory.open_offers.get(listed.id) else 0}
        on.close={@editing_id = none}
      />
    }
  </main>
}

view RowButtons(listed: Listed, on.edit) {
  live name = listed.plant.name
  live decision = calls.deciding_on(listed)

  <span class="row-buttons">
    <button class="ghost icon small" aria-label="Edit {@name}" on.click={on.edit()}>
      <Icon name={icons.pencil}/>
    </button>
    <button
      class="ghost icon small"
      aria-label="Remove {@name}"
      on.click={
        detail = "An offer that includes it can't be accepted after that."
        if await dialog.confirm(
          "Remove {@name}?",
          detail: detail,
          accept: "Remove",
          is_destructive: true,
        ) {
          await Server.listings.remove(@decision.seen)
        }
      }
    >
      <Icon name={icons.trash_2}/>
    </button>
  </span>
}
