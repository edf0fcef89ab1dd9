#!/usr/bin/env python3
"""Puts over a megabyte in each text that the page can send, one at a time. The built server may
refuse it, but has to answer promptly. The exports for accounts are the starter's, and are left out.
"""
import datetime
import pathlib
import re
import time
import urllib.error

from support.built_server import Business, start

MOST_SECONDS = 5  # A call that reads its text once takes a few hundredths of a second.
FOR_ACCOUNTS = {"account", "people", "reset"}
CART = {"height": 60, "trays_per_shelf": 4, "charge": 45}
PLANT = {"name": "Rose", "contents": "", "category": "shrub", "color": "red", "height": 25, "price": 40}

# Each part is different, since sorting them or dropping the repeats is what takes time.
LONG_TEXTS = [
    " ".join(map(str, range(250_000))),
    ",".join(map(str, range(250_000))),
    ",".join(f"{number}:a" for number in range(200_000)),
]


def exports():
    return {
        f"{path.stem}/{name}"
        for path in (pathlib.Path(__file__).parent.parent / "src").glob("*.stet")
        for name in re.findall(r"^export \w+ (\w+)", path.read_text(), re.MULTILINE)
        if path.stem not in FOR_ACCOUNTS
    }


def ordinary_calls(grower, buyer):
    """Gives a caller and some arguments for each export."""
    supply = {"plant": PLANT, "stock": 9}
    listing_id = grower.call("listings/add", supply=supply)
    shop = {"grower_id": buyer.call("board/growers")[0]["id"]}
    pick = {**shop, "listing_id": listing_id, "trays": 1}
    order = {"cart": CART, "lines": [{"listing_id": listing_id, "plant": PLANT, "trays": 1}]}
    day = str(datetime.date.today() + datetime.timedelta(days=7))
    offer = {**shop, "seen": order, "deliver_on": day, "note": ""}
    buyer.call("picks/set", **pick)
    offer_id = buyer.call("offers/make", **offer)
    buyer.call("picks/set", **pick)

    # This goes to an offer of its own, which no other call can close.
    counter = {"offer_id": buyer.call("offers/make", **offer), "seen": order, "deliver_on": day, "note": ""}
    buyer.call("picks/set", **pick)
    profile = buyer.call("businesses/mine")
    query = {"search": "", "filter": "", "sort": "", "page": 1, "page_size": 25}
    return {
        "answers/accept": (grower, {"id": offer_id, "reply": ""}),
        "answers/decline": (grower, {"id": offer_id, "reply": ""}),
        "answers/withdraw": (buyer, {"id": offer_id}),
        "board/growers": (buyer, {}),
        "board/plants": (buyer, {"query": query}),
        "board/shop": (buyer, shop),
        "businesses/mine": (buyer, {}),
        "businesses/set_up": (buyer, {"profile": profile}),
        "businesses/update": (buyer, {"change": {"was": profile, "now": profile}}),
        "counters/send": (grower, counter),
        "inbox/list": (buyer, {}),
        "inbox/one": (buyer, {"id": offer_id}),
        "inbox/open_with": (buyer, shop),
        "inbox/waiting_count": (grower, {}),
        "listings/add": (grower, {"supply": supply}),
        "listings/mine": (grower, {}),
        "listings/remove": (grower, {"seen": {"id": listing_id, **supply}}),
        "listings/update": (grower, {"id": listing_id, "change": {"was": supply, "now": supply}}),
        "offers/make": (buyer, offer),
        "picks/clear": (buyer, shop),
        "picks/from_grower": (buyer, shop),
        "picks/repeat": (buyer, {"offer_id": offer_id}),
        "picks/set": (buyer, pick),
        "picks/totals": (buyer, {}),
    }


def with_one_long_text(value):
    """Gives a copy of the value for each text in it, and each long text to put there."""
    if isinstance(value, str):
        yield from LONG_TEXTS
    elif isinstance(value, dict):
        for key, part in value.items():
            yield from ({**value, key: longer} for longer in with_one_long_text(part))
    elif isinstance(value, list):
        yield from ([longer, *value[1:]] for longer in with_one_long_text(value[0]))


server = start()
try:
    calls = ordinary_calls(Business("gil", {"grower": CART}), Business("bea", "buyer"))
    assert set(calls) == exports(), f"ordinary_calls is out of date: {set(calls) ^ exports()}"
    for export, (caller, ordinary) in calls.items():
        for arguments in with_one_long_text(ordinary):
            began = time.monotonic()
            try:
                caller.call(export, **arguments)
            except urllib.error.HTTPError as refusal:
                assert refusal.code in (400, 404), f"{export} got {refusal.code}"
            seconds = time.monotonic() - began
            assert seconds < MOST_SECONDS, f"{export} took {seconds:.0f} seconds"
finally:
    server.kill()
    server.wait()
