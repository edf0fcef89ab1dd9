#!/usr/bin/env python3
"""Takes the largest offer that's allowed through the built server: 1,000 trays from 500 listings,
each on a cart of its own. Every listing is changed, which blocks it, and is changed back. It's then
accepted, the server is killed, and the sale has to be there still.
"""
import datetime

from support.built_server import Business, start

CART = {"height": 120, "trays_per_shelf": 1, "charge": 45}


def offer_everything(grower, buyer):
    lines = []
    for number in range(500):
        plant = {
            "name": f"{number:03}".ljust(80, "é"),
            "contents": "é" * 60,
            "category": "shrub",
            "color": "pink",
            "height": 120 - number // 10,
            "price": 5000,
        }
        listing_id = grower.call("listings/add", supply={"plant": plant, "stock": 3})
        lines.append({"listing_id": listing_id, "plant": plant, "trays": 2})

    grower_id = buyer.call("board/growers")[0]["id"]
    for line in lines:
        buyer.call("picks/set", listing_id=line["listing_id"], grower_id=grower_id, trays=2)

    day = str(datetime.date.today() + datetime.timedelta(days=7))
    seen = {"cart": CART, "lines": lines}
    return buyer.call("offers/make", grower_id=grower_id, seen=seen, deliver_on=day, note="")


def recolor_everything(grower, color):
    for listed in grower.call("listings/mine")["listings"]:
        was = {"plant": listed["plant"], "stock": listed["stock"]}
        now = {**was, "plant": {**listed["plant"], "color": color}}
        grower.call("listings/update", id=listed["id"], change={"was": was, "now": now})


server = start()
try:
    grower, buyer = Business("gil", {"grower": CART}), Business("bea", "buyer")
    offer_id = offer_everything(grower, buyer)
    assert len(grower.call("listings/mine")["open_offers"]) == 500

    recolor_everything(grower, "blue")
    offer = buyer.call("inbox/one", id=offer_id)
    assert (offer["stage"], len(offer["relistings"])) == ("blocked", 500), offer["stage"]
    recolor_everything(grower, "pink")

    grower.call("answers/accept", id=offer_id, reply="")
    server.kill()
    server.wait()
    server = start()

    offer = buyer.call("inbox/one", id=offer_id)
    assert offer["stage"] == "accepted", offer["stage"]
    assert offer["bill"] == {"trays": 1000, "carts": 1000, "plants": 5_000_000, "delivery": 45_000}
    assert [listed["stock"] for listed in grower.call("listings/mine")["listings"]] == [1] * 500
finally:
    server.kill()
    server.wait()
