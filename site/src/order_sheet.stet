// An order in full: its carts, and a table of its lines.
import fields
import extra/data_table { Column }
import ../../share/orders { Bill, Order }
import ../../share/plants { Plant }
import ../../share/units { Usd }
import ./cart_drawing { CartDrawings }
import ./format { dollars, inches }
import ./loading_list { LoadingList }
import ./plant_label { PlantLabel }

data Row { id: Text, plant: Plant, trays: Int, delivered: Usd, cost: Usd }

Row is fields.Fields

pub view OrderSheet(order: Order, bill: Bill) {
  live rows = order.lines.map(line => Row {
    id: line.listing_id,
    plant: line.plant,
    trays: line.trays,
    delivered: bill.delivered_price(line.plant),
    cost: line.cost(),
  })

  live table = data_table.table(@rows, row => row.id, columns(), is_paged: false)

  <div class="stack order-sheet">
    <div class="card"><CartDrawings order={order}/></div>
    <data_table.Table table={@table} label="Trays in this offer">
      view cell(row, field) {
        match field {
          "plant.name" => <PlantLabel plant={row.plant}/>
          "plant.height" => "{inches(row.plant.height)}"
          "plant.price" => "{dollars(row.plant.price)}"
          "delivered" => "{dollars(row.delivered)}"
          "cost" => "{dollars(row.cost)}"
          else => "{row.trays}"
        }
      }
    </data_table.Table>
    <LoadingList order={order}/>
  </div>
}

fn columns() -> List<Column> {
  [
    data_table.column("plant.name", "Plant", cell_class: "wrap"),
    data_table.column("plant.height", "Height", width: 90, cell_class: "wide-only"),
    data_table.column("trays", "Trays", width: 80),
    data_table.column("plant.price", "Price", width: 100),
    data_table.column("delivered", "Delivered", width: 110),
    data_table.column("cost", "Subtotal", width: 120),
  ]
}
