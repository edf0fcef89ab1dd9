// The part that both screens for picking trays share: a table of plants, and beside it the carts,
// the bill and the free rides.
import icons { Icon }
import ../../share/free_rides
import ../../share/orders { Bill }
import ../../share/plants { Listed }
import ./bill_summary { BillSummary }
import ./cart_drawing { CartDrawings }
import ./format { carts, dollars, trays }
import ./free_ride_list { FreeRideList }
import ./shop_table { ShopTable }
import ./tray_picker { tray_picker }

// `label`, `hint`, `heading` and `next_step` are for the panel of carts. The hint stands in for
// the bill while there's none, and the next step follows the bill.
pub view Workbench(
  listings: [Listed],
  picker: tray_picker,
  label: Str,
  hint: Str,
  heading: view(),
  next_step: view(),
  may_pick: Bool = true,
  find: Str = "",
) {
  live order = picker.order
  live rides = free_rides.find(@order, listings)

  <div class="workbench">
    <ShopTable listings={listings} may_pick={may_pick} rides={@rides} picker={picker} find={find}/>
    <aside id="carts" class="card side-panel" aria-label={label}>
      heading()
      <CartDrawings order={@order}/>
      if not may_pick or @order.lines.is_empty() {
        <p class="muted">{hint}</p>
      } else {
        <BillSummary bill={picker.bill} cart={@order.cart}/>
        next_step()
        <FreeRideList order={@order} rides={@rides} on.pick={picker.choose(value)}/>
      }
    </aside>
  </div>
  if not @order.lines.is_empty() { <RunningTotal bill={picker.bill}/> }
}

// On a small screen the carts are below the table, so this keeps the main figures in view.
view RunningTotal(bill: Bill) {
  <a class="running-total" href="#carts">
    <span>"{trays(bill.trays)} on {carts(bill.carts)}"</span>
    <strong>"{dollars(bill.per_tray())} a tray"</strong>
    <Icon name={icons.shopping_cart}/>
  </a>
}
