// What an order costs, in all and for each tray.
import ../../share/orders { Bill }
import ../../share/profile { CartTerms }
import ./format { carts, dollars, trays }

pub view BillSummary(bill: Bill, cart: CartTerms) {
  <dl class="bill">
    <div><dt>"{trays(bill.trays)} of plants"</dt><dd>{dollars(bill.plants)}</dd></div>
    <div>
      <dt>"Delivery, {carts(bill.carts)} at {dollars(cart.charge)}"</dt>
      <dd>{dollars(bill.delivery)}</dd>
    </div>
    <div class="total"><dt>"Total"</dt><dd>{dollars(bill.total())}</dd></div>
    <div class="per-tray">
      <dt>
        "Delivered cost per tray"
        <small>"{dollars(bill.delivery_per_tray())} of it is delivery"</small>
      </dt>
      <dd>{dollars(bill.per_tray())}</dd>
    </div>
  </dl>
}
