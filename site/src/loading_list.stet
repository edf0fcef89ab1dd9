// What goes on each shelf, for whoever loads the carts or checks them in.
import ../../share/orders { Order }
import ../../share/stacking { Shelf }
import ./format { inches }

pub view LoadingList(order: Order) {
  <div class="loading-list">
    <h2>"Loading list " <small class="muted">"from the bottom shelf up"</small></h2>
    for i, cart in order.carts() key i {
      <div class="card">
        <h3>"Cart {i + 1}"</h3>
        <ol>
          for j, shelf in cart.shelves key j {
            <li><span class="muted">"{inches(shelf.height)}: "</span>{contents(order, shelf)}</li>
          }
        </ol>
      </div>
    }
  </div>
}

// Such as "3 × Rose, 1 × Sage".
fn contents(order: Order, shelf: Shelf) -> Text {
  var counts = Map<Int, Int>()
  for tray in shelf.trays { counts.get_or_insert(tray.line, 0) += 1 }
  counts.map((line, count) => "{count} × {order.lines[line].plant.name}").join(", ")
}
