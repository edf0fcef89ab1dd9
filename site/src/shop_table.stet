// The table of a grower's plants, with a control for picking each.
import editing { Draft }
import icons { Icon }
import extra/data_table { Column, DataTable, Query }
import ../../share/free_rides { FreeRide }
import ../../share/orders { Bill, max_trays }
import ../../share/plants { Listed }
import ./format { dollars, inches }
import ./free_ride_list { AddRide }
import ./plant_label { PlantLabel, category_options }
import ./tray_picker { Pick, tray_picker }

pub view ShopTable(
  listings: [Listed],
  may_pick: Bool,
  rides: [FreeRide],
  picker: tray_picker,
  find: Str = "",
) {
  var query = Query { search: find, page_size: 50 }

  // A plant that has sold out stays while it's picked, so that it can be taken off. If that's done
  // by typing, it stays until the next count, so that nothing moves as its field is left.
  live rows = listings.filter(listed => {
    listed.stock > 0 or picker.order.trays_of(listed.id) > 0 or picker.was_last_typed(listed.id)
  })

  live table = data_table.table(
    @rows,
    it => it.id,
    columns(may_pick),
    @query,
    default_sort: "plant.name",
    on.query: @query = value,
  )

  <div>
    <DataTable table={@table} label="Plants" empty="They have nothing for sale just now.">
      view cell(listed, field) {
        picked = picker.order.trays_of(listed.id)
        match field {
          "plant.name" => <PlantLabel plant={listed.plant}>
            <small class="narrow-only">
              "{dollars(listed.plant.price)} · {inches(listed.plant.height)} · {listed.stock.with_commas()} left"
            </small>
          </PlantLabel>
          "plant.height" => "{inches(listed.plant.height)}"
          "plant.price" => <PriceCell listed={listed} picked={picked} bill={picker.bill}/>
          "stock" => <StockCell stock={listed.stock} picked={picked}/>
          "free" => if rides.first_where(it => it.listed.id == listed.id) is some(ride) {
            <AddRide
              order={picker.order}
              ride={ride}
              on.pick={picker.choose(value)}
              aria-label="Fill the space with {listed.plant.name}"
            />
          }
          "trays" => <Stepper listed={listed} picked={picked} picker={picker}/>
          else => "{listed.plant.category.label}"
        }
      }
    </DataTable>
  </div>
}

fn columns(may_pick: Bool) -> List<Column> {
  var all: List<Column> = [
    data_table.column("plant.name", "Plant", cell_class: "wrap", also_shows: ["plant.contents"]),
    data_table.column("plant.category", "Kind", options: category_options(), hidden: may_pick),
    data_table.column("plant.height", "Height", cell_class: "wide-only"),
    data_table.column("stock", "Left", cell_class: "wide-only"),
    data_table.column("plant.price", "Price", width: 124, cell_class: "wide-only"),
  ]

  if may_pick {
    all.push(data_table.column("trays", "Trays", width: 184, has_data: false))
    all.push(data_table.column("free", "Rides free", width: 90, has_data: false))
  }

  all
}

view PriceCell(listed: Listed, picked: Int, bill: Bill) {
  <span class="figure">
    {dollars(listed.plant.price)}
    if picked > 0 {
      <small>"{dollars(bill.delivered_price(listed.plant))} delivered"</small>
    }
  </span>
}

view StockCell(stock: Int, picked: Int) {
  if picked <= stock {
    "{stock.with_commas()}"
  } else {
    <span class="badge danger">
      if stock == 0 { "Sold out" } else { "Only {stock}" }
    </span>
  }
}

view Stepper(listed: Listed, picked: Int, picker: tray_picker) {
  live name = listed.plant.name
  live most = min(listed.stock, max_trays)
  live is_typing = picker.is_being_typed(listed.id)

  // A draft reads its text as every form's fields do, and lets the picker say why some won't do.
  var typed = Draft.of(picked)

  task follow_pick {
    restart on picked, @is_typing

    if not @is_typing { @typed.set(picked) }
  }

  fn choose(trays: Int) {
    picker.choose(Pick { listing_id: listed.id, trays: min(trays, @most) })
  }

  <div class="stepper" class.picked={picked > 0}>
    <button
      class="icon small"
      aria-label="One less {@name}"
      disabled={picked == 0}
      on.click={choose(picked - 1)}
    >
      <Icon name={icons.minus}/>
    </button>
    // Until its form is reset, Stet takes a typed count for unsaved text, and warns when it goes.
    <form
      on.submit={
        picker.confirm(listed.id)
        form.reset()
      }
      on.focusout={
        picker.finish_typing()
        form.reset()
      }
    >
      <input
        inputmode="numeric"
        aria-label="Trays of {@name}"
        value={edit @typed}
        on.input={picker.type_in(
          listed.id,
          if @typed.text().is_blank() { 0 } else { @typed.value() },
        )}
        on.change={picker.finish_typing()}
      />
    </form>
    <button
      class="icon small"
      aria-label="One more {@name}"
      disabled={picked >= @most}
      on.click={choose(picked + 1)}
    >
      <Icon name={icons.plus}/>
    </button>
  </div>
}
