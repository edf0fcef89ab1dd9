// The listings that would ride in the carts' empty spaces, with a button to add each.
import ../../share/free_rides { FreeRide }
import ../../share/orders { Order, max_trays, too_many_trays }
import ./format { color_and_contents, dollars, inches }
import ./plant_label { Thumbnail }
import ./tray_picker { Pick }

// The table of plants marks the rest.
const most_shown = 3

pub view FreeRideList(order: Order, rides: [FreeRide], on.pick: Pick) {
  <div class="free-rides">
    <h3>"Rides at no extra delivery charge"</h3>
    if order.tray_count() >= max_trays {
      <p class="muted">{too_many_trays}</p>
    } else if rides.is_empty() {
      <p class="muted">"Nothing else would fit without another cart."</p>
    }
    <ul>
      for ride in rides[..min(rides.size, most_shown)] key ride.listed.id {
        plant = ride.listed.plant
        fuller = ride.bill_with(order)
        <li class="plant">
          <Thumbnail plant={plant}/>
          <span>
            <strong>{plant.name}</strong>
            " "
            <span class="muted">{color_and_contents(plant)}</span>
            <small>
              "{inches(plant.height)} · {dollars(plant.price)} · delivery falls to {dollars(fuller.delivery_per_tray())} a tray"
            </small>
          </span>
          <AddRide
            order={order}
            ride={ride}
            on.pick={on.pick(value)}
            aria-label="Add {ride.trays} {plant.name}"
          />
        </li>
      }
    </ul>
    if rides.size > most_shown {
      <p class="muted">"The table marks {rides.size - most_shown} more under “Rides free”."</p>
    }
  </div>
}

pub view AddRide(order: Order, ride: FreeRide, on.pick: Pick, ...button) {
  live id = ride.listed.id

  <button
    class="small ride"
    on.click={on.pick(Pick { listing_id: @id, trays: order.trays_of(@id) + ride.trays })}
    ...
  >
    "+{ride.trays}"
  </button>
}
