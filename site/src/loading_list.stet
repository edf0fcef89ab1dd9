// What goes on each shelf, for whoever loads the carts or checks them in.
import ../../share/orders { Order }
import ../../share/stacking { Shelf }
import ./format { color_and_contents, inches }

pub view LoadingList(order: Order) {
  <div class="loading-list">
    <h2>"Loading list " <small class="muted">"from the bottom shelf up"</small></h2>
    for i, cart in order.carts() key i {
      <div class="card">
        <h3>"Cart {i + 1}"</h3>
        <ol>
          for j, shelf in cart.shelves key j {
            <li><ShelfLoad order={order} shelf={shelf}/></li>
          }
        </ol>
      </div>
    }
  </div>
}

// Each plant has a line of its own, such as "3 × Rose (Red, 6 pots)".
view ShelfLoad(order: Order, shelf: Shelf) {
  <div class="shelf-load">
    <span class="muted">"{inches(shelf.height)}: "</span>
    <div>
      for line, count in trays_by_line(shelf) key line {
        plant = order.lines[line].plant
        <div><strong>"{count} × {plant.name}"</strong>" ({color_and_contents(plant)})"</div>
      }
    </div>
  </div>
}

fn trays_by_line(shelf: Shelf) -> Map<Int, Int> {
  var counts = Map<Int, Int>()
  for tray in shelf.trays { counts.get_or_insert(tray.line, 0) += 1 }
  counts
}
