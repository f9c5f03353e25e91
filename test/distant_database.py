#!/usr/bin/env python3
"""Approves the largest stocktake while people use its linen, through a copy of the server whose
database is 5 ms away. The other copy is beside the database, and only sets the scene."""
import itertools
import os
import queue
import random
import socket
import threading
import time
import urllib.parse
from concurrent.futures import ThreadPoolExecutor, wait

from service import ADMIN, MOST_LINES, PORTS, call, check_balance, new_party, serving

DELAY, FAR = 0.005, PORTS[1]
references = itertools.count()


def in_background(function, *arguments):
    threading.Thread(target=function, args=arguments, daemon=True).start()


def forward(source, target, delay):
    """Passes on all that arrives, each piece that long after it came."""
    held = queue.SimpleQueue()

    def receive():
        try:
            while piece := source.recv(65536):
                held.put((time.monotonic() + delay, piece))
        except OSError:
            pass
        held.put(None)

    in_background(receive)
    try:
        for due, piece in iter(held.get, None):
            time.sleep(max(due - time.monotonic(), 0))
            target.sendall(piece)
        target.shutdown(socket.SHUT_WR)
    except OSError:
        pass


def distant(database_url):
    """Returns another address for the database, where what's sent to it is held for a while."""
    url = urllib.parse.urlsplit(database_url)
    listener = socket.create_server(("127.0.0.1", 0))

    def relay():
        while True:
            server, database = listener.accept()[0], socket.create_connection((url.hostname, url.port))
            for end in [server, database]:
                end.setsockopt(socket.IPPROTO_TCP, socket.TCP_NODELAY, 1)
            in_background(forward, server, database, DELAY)
            in_background(forward, database, server, 0)

    in_background(relay)
    user = url.netloc.rpartition("@")[0]
    return url._replace(netloc=f"{user}@127.0.0.1:{listener.getsockname()[1]}").geturl()


def rent_out(laundry, hotel, item):
    linen = {"owner_id": laundry["id"], "item_type_id": item, "reference": f"item {item}"}
    call(laundry["manager"], "/issues", {**linen, "site_id": laundry["site"], "pieces": 10_000})
    delivery = call(laundry["clerk"], "/deliveries", {
        **linen, "condition": "clean", "pieces": 5_000,
        "from_site_id": laundry["site"], "to_site_id": hotel["site"],
    })
    call(hotel["clerk"], f"/deliveries/{delivery['id']}/counts", {"pieces": 5_000})


def count_two_short(laundry):
    lines, after = [], ""
    while after is not None:
        page = call(laundry["clerk"], f"/stock?site_id={laundry['site']}&after={after}")
        lines += [{
            "owner_id": held["owner_id"], "item_type_id": held["item_type_id"],
            "clean": held["clean"] - 2, "soiled": held["soiled"],
        } for held in page["items"]]
        after = page.get("next")
    return call(laundry["clerk"], "/stocktakes", {
        "reference": f"{next(references)}", "site_id": laundry["site"], "lines": lines,
    })["id"]


def approve_during_uses(laundry, user, choose_item):
    """Sends the approval once, and a use twice a second until it's answered. `call` fails unless
    each is taken."""
    before, stocktake = check_balance(laundry), count_two_short(laundry)
    with ThreadPoolExecutor(64) as pool:
        started, uses = time.monotonic(), []
        approval = pool.submit(
            call, laundry["manager"], f"/stocktakes/{stocktake}/approval", {}, FAR
        )
        while not approval.done():
            uses.append(pool.submit(call, user["clerk"], "/uses", {
                "reference": f"{next(references)}", "site_id": user["site"],
                "owner_id": laundry["id"], "item_type_id": choose_item(), "pieces": 1,
            }, FAR))
            wait([approval], timeout=0.5)
        print(f"answered in {time.monotonic() - started:.1f} s, during {len(uses)} uses")

    assert [line["lost"] for line in approval.result()["lines"]] == [2] * MOST_LINES
    assert all(use.result()["kind"] == "use" for use in uses)
    after = check_balance(laundry)
    assert after["lost"] - before["lost"] == 2 * MOST_LINES, (before, after)
    assert after["soiled"] - before["soiled"] == len(uses), (before, after)


with serving([os.environ["DATABASE_URL"], distant(os.environ["DATABASE_URL"])]):
    suds, grand = new_party("Suds", "laundry"), new_party("Grand", "hotel")
    items = [call(ADMIN, "/item-types", {"name": f"Item {n}"})["id"] for n in range(MOST_LINES)]
    for item in items:
        rent_out(suds, grand, item)

    chooser = random.Random(1)
    for party, fixed in [(grand, items[0]), (suds, items[-1])]:
        approve_during_uses(suds, party, lambda: fixed)
        approve_during_uses(suds, party, lambda: chooser.choice(items))
