#!/usr/bin/env python3
# A market's waits haven't been entered yet, so the whole season's sprays hold every pallet that's
# headed there. The hold list still has to load, and the mail about blanking those waits to go.
import time

import built_server

BLOCKS, SPRAYS_ON_EACH, PALLETS, PICKINGS_IN_EACH = 40, 40, 2000, 8

with built_server.running() as officer:
    officer.call("people/invite", name="Gina", email="gina@example.com", role="grower")
    grower_id = officer.call("blocks/growers")[0]["id"]
    block = {"orchard": "Riverbend", "variety": "Hayward", "grower_id": grower_id}
    block_ids = [officer.call("blocks/add", details=block | {"name": f"B{i}"}) for i in range(BLOCKS)]
    market_id = officer.call("waits/add", axis="market", name="Japan")
    product_ids = [officer.call("waits/add", axis="product", name=f"Product {i}") for i in range(10)]
    for i in range(SPRAYS_ON_EACH):
        spray = {"product_id": product_ids[i % 10], "sprayed_on": officer.days_ago(10 + 5 * i)}
        officer.call("sprays/log", new=spray | {"block_ids": block_ids})

    yesterday = officer.days_ago(1)
    for i in range(PALLETS):
        picks = [
            {"row": row, "block_id": block_ids[(i + row) % BLOCKS], "picked_on": yesterday}
            for row in range(PICKINGS_IN_EACH)
        ]
        officer.call("packing/record", entered={"label": f"KP-{i}", "picks": picks}, market_id=market_id)

    holds = officer.call("holds/board")["holds"]
    assert [hold["label"] for hold in holds] == [f"KP-{i}" for i in range(PALLETS)]

    # The longest page of it names every spray.
    explained = officer.call("holds/explain", ids=[hold["id"] for hold in holds[-100:]])
    assert [len(it["findings"]) for it in explained] == [SPRAYS_ON_EACH * PICKINGS_IN_EACH] * 100

    for days in [0, None]:
        was = officer.call("waits/whole_table")["markets"][0]["sheet"]
        now = was | {"waits": [wait | {"days": days} for wait in was["waits"]]}
        officer.call("waits/update", axis="market", id=market_id, change={"was": was, "now": now})

    # The server prints each mail in its log.
    for _ in range(600):
        with open("server.log") as log:
            mailed = log.read().count(" (in store)")
        if mailed == PALLETS:
            break
        time.sleep(0.1)
    assert mailed == PALLETS, mailed
