#!/usr/bin/env python3
"""Runs two copies of the built server on one database, and has many hotels settle disputes over
one laundry's sheets at the same time. Then a site approves the largest stocktake while its work goes
on, and another reverses the largest entries. Every request is sent to both copies at once."""
import os
from concurrent.futures import ThreadPoolExecutor

from service import (
    ADMIN, MOST_LINES, MOST_PIECES, call, call_both, check_balance, new_party, serving,
)

HOTELS, ROUNDS = 8, 10


def serve_hotel(laundry, hotel, linen):
    """Sends 10 sheets each round. The hotel counts 9, and the laundry accepts all but the last."""
    for turn in range(ROUNDS):
        delivery = call_both(laundry["clerk"], "/deliveries", {
            **linen, "reference": f"{hotel['id']}-{turn}", "condition": "clean", "pieces": 10,
            "from_site_id": laundry["site"], "to_site_id": hotel["site"],
        })
        counts = f"/deliveries/{delivery['id']}/counts"
        assert call_both(hotel["clerk"], counts, {"pieces": 9})["status"] == "disputed"
        check_balance(laundry)
        if turn == ROUNDS - 1:
            return
        accepted = call_both(laundry["clerk"], counts, {"pieces": 9, "revision": 2})
        assert accepted["status"] == "settled"
        call_both(hotel["manager"], "/losses", {
            **linen, "reference": f"{turn}", "site_id": hotel["site"], "condition": "clean",
            "pieces": 1,
        })


def busy_day():
    laundry = new_party("Suds", "laundry")
    hotels = [new_party(f"Hotel {number}", "hotel") for number in range(HOTELS)]
    sheet = call(ADMIN, "/item-types", {"name": "Sheet"})["id"]
    linen = {"owner_id": laundry["id"], "item_type_id": sheet}

    # This is the largest entry that's allowed.
    call_both(laundry["manager"], "/issues", {
        **linen, "reference": "\N{BASKET}" * 100, "site_id": laundry["site"], "pieces": MOST_PIECES,
    })
    with ThreadPoolExecutor(HOTELS) as pool:
        list(pool.map(lambda hotel: serve_hotel(laundry, hotel, linen), hotels))

    lost, disputed = HOTELS * (ROUNDS - 1), HOTELS * 10
    total = check_balance(laundry)
    assert total == {
        "issued": MOST_PIECES, "clean": MOST_PIECES - lost - disputed, "soiled": 0, "lost": lost,
        "condemned": 0, "provisional": disputed, "disputed": disputed,
        "disputed_deliveries": HOTELS, "disputed_difference": HOTELS,
    }, total


def largest_stocktake():
    """Every line needs two moves and has a delivery on its way, and the body, as it's indented, is
    over other routes' limit."""
    laundry, hotel = new_party("Bubbles", "laundry"), new_party("Ritz", "hotel")
    at_site = {"site_id": laundry["site"], "owner_id": laundry["id"]}
    items = [call(ADMIN, "/item-types", {"name": f"Item {n}"})["id"] for n in range(MOST_LINES)]
    for item in items:
        call(laundry["manager"], "/issues", {
            **at_site, "reference": f"{item}", "item_type_id": item, "pieces": MOST_PIECES,
        })

    sent = {item: call(laundry["clerk"], "/deliveries", {
        "reference": f"{item}", "owner_id": laundry["id"], "item_type_id": item, "pieces": 10,
        "condition": "clean", "from_site_id": laundry["site"], "to_site_id": hotel["site"],
    })["id"] for item in items}

    counted = call_both(laundry["clerk"], "/stocktakes", {
        "reference": "\N{BASKET}" * 100, "site_id": laundry["site"], "lines": [
            {"owner_id": laundry["id"], "item_type_id": item, "clean": 899_983, "soiled": 100_000}
            for item in reversed(items)
        ],
    })
    assert [line["item_type_id"] for line in counted["lines"]] == items

    def work(item):
        call_both(laundry["clerk"], "/uses", {
            **at_site, "reference": f"use {item}", "item_type_id": item, "pieces": 1,
        })
        call_both(hotel["clerk"], f"/deliveries/{sent[item]}/counts", {"pieces": 9 + item % 2})

    used = items[::5]
    with ThreadPoolExecutor(4) as pool:
        approval = pool.submit(
            call_both, laundry["manager"], f"/stocktakes/{counted['id']}/approval", {}
        )
        list(pool.map(work, used))
    assert [line["lost"] for line in approval.result()["lines"]] == [7] * MOST_LINES

    total = check_balance(laundry)
    assert (total["issued"], total["soiled"], total["lost"]) == (
        MOST_PIECES * MOST_LINES, 100_000 * MOST_LINES + len(used), 7 * MOST_LINES
    ), total


def largest_reversals():
    """All of these are under one reference, and each mistake is sent again once it's reversed."""
    hotel = new_party("Savoy", "hotel")
    manager = hotel["manager"]
    entry = {
        "reference": "\N{BASKET}" * 100, "site_id": hotel["site"], "owner_id": hotel["id"],
        "item_type_id": call(ADMIN, "/item-types", {"name": "Robe"})["id"], "pieces": MOST_PIECES,
    }
    call_both(manager, "/issues", {**entry, "reference": "rightly"})
    for path, body in [("/issues", entry), ("/condemnations", {**entry, "condition": "clean"})]:
        mistaken = call_both(manager, path, body)
        reversal = call_both(manager, f"/movements/{mistaken['id']}/reversal", {})
        assert reversal["reverses"] == mistaken["id"], reversal
        assert call_both(manager, path, body, refused=409)["code"] == "already_reversed"

    call_both(manager, "/issues", {**entry, "pieces": 50})
    total = check_balance(hotel)
    assert total["issued"] == total["clean"] == MOST_PIECES + 50, total


with serving([os.environ["DATABASE_URL"]] * 2):
    busy_day()
    largest_stocktake()
    largest_reversals()
