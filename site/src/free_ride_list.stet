// The listings that would ride in the carts' empty spaces, with a button to add each.
import ../../share/free_rides { FreeRide }
import ../../share/orders { Order, max_trays }
import ../../src/picks
import ./format { dollars, inches }
import ./plant_label { Thumbnail }

// The table of plants marks the rest.
const most_shown = 3

pub view FreeRideList(grower_id: Str, order: Order, rides: [FreeRide]) {
  <div class="free-rides">
    <h3>"Rides at no extra delivery charge"</h3>
    if order.lines.sum(line => Int(line.trays)) >= max_trays {
      <p class="muted">"An offer can have up to {max_trays.with_commas()} trays."</p>
    } else if rides.is_empty() {
      <p class="muted">"Nothing else would fit without another cart."</p>
    }
    <ul>
      for ride in rides[..min(rides.size, most_shown)] key ride.listed.id {
        plant = ride.listed.plant
        fuller = ride.bill_with(order)
        <li class="plant">
          <Thumbnail plant={plant}/>
          <span>
            <strong>{plant.name}</strong>
            <small>
              "{inches(plant.height)} · {dollars(plant.price)} · delivery falls to {dollars(fuller.delivery_per_tray())} a tray"
            </small>
          </span>
          <AddRide
            grower_id={grower_id}
            order={order}
            ride={ride}
            aria-label="Add {ride.trays} {plant.name}"
          />
        </li>
      }
    </ul>
    if rides.size > most_shown {
      <p class="muted">"The table marks {rides.size - most_shown} more under “Rides free”."</p>
    }
  </div>
}

pub view AddRide(grower_id: Str, order: Order, ride: FreeRide, ...button) {
  live id = ride.listed.id

  <button
    class="small ride"
    on.click={Server.picks.set(@id, grower_id, order.trays_of(@id) + ride.trays)}
    ...
  >
    "+{ride.trays}"
  </button>
}
