import server/scenarios { TestClient }
import ./account { joined }
import ./businesses { new_buyer, new_grower }
import ./listings { change_listing, list, listed }
import ./main { play }
import ./board

// Gil the grower, with 40 trays of pansies, 20 of sage and 9 of roses.
pub data Nursery { gil: TestClient, id: Text, pansy: Text, sage: Text, rose: Text }

pub fn open_nursery(name: Str = "Gil") -> Nursery {
  gil = new_grower(name)
  pansy = list(gil, "Pansy", 5, 12.5, 40)
  sage = list(gil, "Sage", 12, 18, 20)
  rose = list(gil, "Rose", 25, 40, 9)
  card = gil.send(Server.board.growers()).first_where(it => it.name == "{name} Nursery")
    else panic("they have plants to sell")
  Nursery { gil, id: card.id, pansy, sage, rose }
}

pub fn Nursery.pick(self, buyer: TestClient, listing_id: Str, trays: TrayCount) {
  buyer.send(Server.picks.set(listing_id, @id, trays))
}

pub fn Nursery.picks_of(self, buyer: TestClient) -> Picks {
  buyer.send(Server.picks.from_grower(@id))
}

test "each buyer's picks are their own, and reserve nothing" with scenarios {
  play(() => {
    (nursery, bea, bo) = (open_nursery(), new_buyer("Bea"), new_buyer("Bo"))
    nursery.pick(bea, nursery.rose, 9)
    nursery.pick(bea, nursery.pansy, 3)
    nursery.pick(bo, nursery.rose, 8)
    expect bea.send(Server.picks.totals()).get(nursery.id) == 12
    expect listed(nursery.gil, nursery.rose).stock == 9

    bea.send(Server.picks.clear(nursery.id))
    expect nursery.picks_of(bea).is_empty() and nursery.picks_of(bo).get(nursery.rose) == 8
    nursery.pick(bo, nursery.rose, 0)
    expect bo.send(Server.picks.totals()).is_empty()
  })
}

test "only a buyer picks, and only what that grower lists" with scenarios {
  play(() => {
    (nursery, other, bea) = (open_nursery(), open_nursery(name: "Gus"), new_buyer("Bea"))
    for outsider in [copy nursery.gil, copy other.gil, joined("ann")] {
      expect nursery.pick(outsider, nursery.rose, 1) fails e and e.kind is :forbidden
    }

    expect nursery.pick(bea, other.rose, 1) fails e and e.kind is :not_found
  })
}

test "a buyer can't pick more than is left, but can always pick fewer" with scenarios {
  play(() => {
    (nursery, bea) = (open_nursery(), new_buyer("Bea"))
    expect nursery.pick(bea, nursery.rose, 10) fails e
      and e.message == "Rose has only 9 trays left."
    nursery.pick(bea, nursery.rose, 9)
    change_listing(nursery.gil, nursery.rose, it => it.stock = 0)
    nursery.pick(bea, nursery.rose, 8)
    expect nursery.pick(bea, nursery.rose, 9) fails e and e.message == "Rose is sold out."
  })
}

test "picks come to at most 1,000 trays, not counting a listing that's gone" with scenarios {
  play(() => {
    (nursery, bea) = (open_nursery(), new_buyer("Bea"))
    plugs = list(nursery.gil, "Plugs", 3, 9, 5_000)
    nursery.pick(bea, plugs, 999)
    nursery.pick(bea, nursery.rose, 1)
    expect nursery.pick(bea, nursery.rose, 2) fails e and e.message.contains("up to 1,000 trays")

    nursery.gil.send(Server.listings.remove(calls.Seen.of(listed(nursery.gil, plugs))))
    nursery.pick(bea, nursery.rose, 2)
    expect bea.send(Server.picks.totals()).get(nursery.id) == 2
  })
}
