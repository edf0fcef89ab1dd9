// The first screen: a card for each grower, and a table of every plant that's for sale.
import icons { Icon }
import extra/data_table { DataTable, Query }
import ../../src/board { GrowerCard }
import ../../src/businesses
import ../../src/picks
import ./format { cart_terms, dollars, inches, trays }
import ./layout { Shell }
import ./plant_label { PlantLabel, TrayArt, category_options }

view BoardScreen(
  edit search: Text = "",
  edit filter: Text = "",
  edit sort: Text = "",
  edit page: Int = 1,
  edit page_size: Int = 25,
) at "/" in Shell {
  live mine = await Server.businesses.mine()
  live growers = await Server.board.growers()
  live picked = await Server.picks.totals()

  // An awaited call is made before the view exists, so it can use the parameters but not `query`.
  live found = await Server.board.plants(query_of(@search, @filter, @sort, @page, @page_size))
  live query = query_of(@search, @filter, @sort, @page, @page_size)
  live table = data_table.table(
    @found.rows,
    row => row.id,
    columns(),
    @query,
    default_sort: "plant.name",
    server_total: @found.total,
    is_loading: @found.query != @query,
    on.query: (@search, @filter, @sort, @page, @page_size) = value.parts(),
  )

  <title>"The spring board"</title>
  <main class="flow">
    <header>
      <hgroup>
        <h1>"The spring board"</h1>
        <p>"Delivery is charged by the cart, so the fuller the cart, the less each tray costs."</p>
      </hgroup>
      if @mine?.is_grower() == true {
        <a class="button primary" href="/stock">"List your plants"</a>
      }
    </header>
    if @mine is none {
      <div class="card row welcome-note">
        <p>"Tell us about your garden center or nursery, and you can start buying or selling."</p>
        <a class="button primary end" href="/business">"Set up your business"</a>
      </div>
    }
    if @growers.is_empty() {
      <p class="empty">"No grower has listed any plants yet."</p>
    } else {
      <ul class="growers">
        for grower in @growers {
          <GrowerTile grower={grower} picked={@picked.get(grower.id) else 0}/>
        }
      </ul>
      <hgroup>
        <h2>"Every plant"</h2>
        <p>
          "“Delivered” is the cost of a tray with its delivery, on a cart that's full of that plant."
        </p>
      </hgroup>
      <DataTable table={@table} label="Plants for sale">
        view cell(row, field) {
          match field {
            "plant.name" => <a
              class="row-link"
              href="/growers/{row.grower_id}?find={row.plant.name}"
            >
              <PlantLabel plant={row.plant}/>
            </a>
            "plant.category" => "{row.plant.category.label}"
            "plant.height" => "{inches(row.plant.height)}"
            "plant.price" => "{dollars(row.plant.price)}"
            "delivered" => <strong>{dollars(row.delivered)}</strong>
            else => "{@table.cell_text(row, field)}"
          }
        }
      </DataTable>
    }
  </main>
}

fn query_of(search: Str, filter: Str, sort: Str, page: Int, page_size: Int) -> Query {
  Query { search, filter, sort, page, page_size }
}

fn columns() -> List<data_table.Column> {
  [
    data_table.column("plant.name", "Plant", cell_class: "wrap"),
    data_table.column("grower", "Grower", cell_class: "wrap"),
    data_table.column(
      "plant.category",
      "Kind",
      options: category_options(),
      cell_class: "wide-only",
    ),
    data_table.column("plant.height", "Height"),
    data_table.column("stock", "Trays left"),
    data_table.column("per_cart", "Trays a cart", cell_class: "wide-only"),
    data_table.column("plant.price", "Price"),
    data_table.column("delivered", "Delivered"),
  ]
}

view GrowerTile(grower: GrowerCard, picked: Int) {
  <li>
    <a class="card grower" href="/growers/{grower.id}" aria-label={grower.name}>
      <svg viewBox="-2 -19 70 19" preserveAspectRatio="xMidYMax meet" aria-hidden="true">
        for i, plant in grower.showcase key i {
          <g transform="translate({33.0 + (F64(i) - F64(grower.showcase.size) / 2.0) * 11.0} 0)">
            <TrayArt plant={plant} height={(4 + plant.height / 2).clamp(6, 17)}/>
          </g>
        }
      </svg>
      if picked > 0 { <span class="badge primary">"{trays(picked)} picked"</span> }
      <div>
        <h2>{grower.name}</h2>
        <p>
          <Icon name={icons.map_pin}/>
          "{grower.place} · {grower.plant_count.with_noun("plant", "plants")}"
        </p>
        <p><Icon name={icons.truck}/>{cart_terms(grower.cart)}</p>
      </div>
    </a>
  </li>
}
