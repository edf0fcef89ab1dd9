#!/usr/bin/env python3
"""Takes the largest offer that's allowed through the built server: 1,000 trays from 500 listings,
each on a cart of its own. Every listing is changed, which blocks it, and is changed back. It's then
accepted, the server is killed, and the sale has to be there still. Then the same order is offered
again, and is answered with a counter-offer that changes every line, which the buyer accepts.
The buyer's review names each while it's open, and the grower's list then has the longest address
and phone.
"""
import datetime

from support.built_server import Business, start

CART = {"height": 120, "trays_per_shelf": 1, "charge": 45}
DAY = str(datetime.date.today() + datetime.timedelta(days=7))
ADDRESS, PHONE = "🌷" * 160, "📞" * 30


def list_everything(grower):
    lines = []
    for number in range(500):
        plant = {
            "name": f"{number:03}".ljust(80, "é"),
            "contents": "é" * 60,
            "category": "shrub",
            "color": "pink",
            "height": 120 - number // 10,
            "price": 5000,
        }
        listing_id = grower.call("listings/add", supply={"plant": plant, "stock": 3})
        lines.append({"listing_id": listing_id, "plant": plant, "trays": 2})

    return lines


def offer_everything(buyer, lines):
    grower_id = buyer.call("board/growers")[0]["id"]
    for line in lines:
        buyer.call("picks/set", listing_id=line["listing_id"], grower_id=grower_id, trays=2)

    seen = {"cart": CART, "lines": lines}
    return buyer.call("offers/make", grower_id=grower_id, seen=seen, deliver_on=DAY, note="")


def still_open(buyer):
    rows = buyer.call("inbox/open_with", grower_id=buyer.call("board/growers")[0]["id"])
    return [(row["id"], row["trays"], row["total"]) for row in rows]


def change_everything(grower, stock=3, **details):
    for listed in grower.call("listings/mine")["listings"]:
        was = {"plant": listed["plant"], "stock": listed["stock"]}
        now = {"plant": {**listed["plant"], **details}, "stock": stock}
        grower.call("listings/update", id=listed["id"], change={"was": was, "now": now})


server = start()
try:
    grower, buyer = Business("gil", {"grower": CART}), Business("bea", "buyer", ADDRESS, PHONE)
    lines = list_everything(grower)
    offer_id = offer_everything(buyer, lines)
    assert len(grower.call("listings/mine")["open_offers"]) == 500

    change_everything(grower, color="blue")
    offer = buyer.call("inbox/one", id=offer_id)
    assert (offer["stage"], len(offer["relistings"])) == ("blocked", 500), offer["stage"]
    assert still_open(buyer) == [(offer_id, 1000, 5_045_000)]
    change_everything(grower, color="pink")

    grower.call("answers/accept", id=offer_id, reply="")
    server.kill()
    server.wait()
    server = start()

    offer = buyer.call("inbox/one", id=offer_id)
    assert offer["stage"] == "accepted", offer["stage"]
    assert offer["bill"] == {"trays": 1000, "carts": 1000, "plants": 5_000_000, "delivery": 45_000}
    assert [listed["stock"] for listed in grower.call("listings/mine")["listings"]] == [1] * 500

    change_everything(grower, stock=2)
    offer_id = offer_everything(buyer, lines)
    change_everything(grower, stock=2, price=4000)
    cheaper = [{**line, "plant": {**line["plant"], "price": 4000}} for line in lines]
    seen = {"cart": CART, "lines": cheaper}
    counter_id = grower.call("counters/send", offer_id=offer_id, seen=seen, deliver_on=DAY, note="é" * 500)
    assert len(grower.call("listings/mine")["open_offers"]) == 500

    server.kill()
    server.wait()
    server = start()
    assert buyer.call("inbox/waiting_count") == 1
    assert still_open(buyer) == [(counter_id, 1000, 4_045_000)]
    buyer.call("answers/accept", id=counter_id, reply="")
    counter = grower.call("inbox/one", id=counter_id)
    assert (counter["bill"]["plants"], counter["first"]["bill"]["plants"]) == (4_000_000, 5_000_000)
    assert [row["stage"] for row in buyer.call("inbox/list")] == ["accepted", "countered", "accepted"]
    contacts = [(row["address"], row["phone"]) for row in grower.call("inbox/list")]
    assert contacts == [(ADDRESS, PHONE), (ADDRESS, ""), (ADDRESS, PHONE)]
    assert [listed["stock"] for listed in grower.call("listings/mine")["listings"]] == [0] * 500
finally:
    server.kill()
    server.wait()
