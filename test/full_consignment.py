#!/usr/bin/env python3
# Takes the largest consignment, with 500 pallets of 100 pickings each, through every step. Midway, a
# season's sprays come to count against all of its fruit.
import json
import time

import built_server

BLOCKS, SPRAYS_ON_EACH, PALLETS, PICKINGS_IN_EACH = 100, 40, 500, 100
TOO_MANY = "A consignment can't have more than 500 pallets."

with built_server.running() as officer:

    def timed(export, expected=200, **arguments):
        start = time.monotonic()
        status, body = officer.post(export, **arguments)
        print(f"{export}: {status}, {len(body)} bytes, {time.monotonic() - start:.2f} s")
        assert status == expected, f"{export} got {status}: {body[:200]}"
        return json.loads(body or "null")

    def refusal(export, **arguments):
        return json.dumps(timed(export, 400, **arguments))

    def set_waits(market_id, days):
        markets = officer.call("waits/whole_table")["markets"]
        was = next(market["sheet"] for market in markets if market["id"] == market_id)
        now = was | {"waits": [wait | {"days": days} for wait in was["waits"]]}
        officer.call("waits/update", axis="market", id=market_id, change={"was": was, "now": now})

    officer.call("people/invite", name="Gina", email="gina@example.com", role="grower")
    grower_id = officer.call("blocks/growers")[0]["id"]
    block = {"orchard": "R" * 60, "variety": "Hayward", "grower_id": grower_id}
    block_ids = [officer.call("blocks/add", details=block | {"name": f"{i:B>60}"}) for i in range(BLOCKS)]
    japan, china = (officer.call("waits/add", axis="market", name=name) for name in ["Japan", "China"])
    product_ids = [officer.call("waits/add", axis="product", name=f"Product {i}") for i in range(10)]
    for market_id in [japan, china]:
        set_waits(market_id, 3)
    for i in range(SPRAYS_ON_EACH):
        spray = {"product_id": product_ids[i % 10], "sprayed_on": officer.days_ago(10 + 5 * i)}
        officer.call("sprays/log", new=spray | {"block_ids": block_ids})

    days = [officer.days_ago(1 + i) for i in range(5)]
    labels = [f"{i:K>30}" for i in range(PALLETS + 1)]
    for i, label in enumerate(labels):
        picks = [
            {"row": row, "block_id": block_ids[row], "picked_on": days[i % 5]}
            for row in range(PICKINGS_IN_EACH)
        ]
        officer.call("packing/record", entered={"label": label, "picks": picks}, market_id=china)

    voyage = {"buyer": "Tokyo Fresh", "arrives_on": officer.days_ago(-20)}
    booking = voyage | {"reference": "C-1", "market_id": japan, "vessel": "Southern Star"}
    id = officer.call("booking/open", booking=booking)
    named = [{"labelled": label} for label in labels]

    assert TOO_MANY in refusal("loading/load", id=id, market_id=japan, named=named)
    timed("loading/load", id=id, market_id=japan, named=named[:PALLETS])
    assert TOO_MANY in refusal("loading/load", id=id, market_id=japan, named=named[PALLETS:])
    timed("loading/unload", id=id, named=named[:PALLETS])
    timed("loading/load", id=id, market_id=japan, named=named[:PALLETS])

    set_waits(japan, 365)
    message = refusal("departure/depart", seen=timed("consignments/one", id=id)["position"])
    assert all(f"{label} isn't cleared" in message for label in labels[:PALLETS])
    set_waits(japan, 3)
    timed("departure/depart", seen=timed("consignments/one", id=id)["position"])
    timed("statements/reissue", seen=timed("consignments/one", id=id)["position"])

    set_waits(japan, 365)
    assert timed("consignments/list")[0]["on_hold_list"] == PALLETS
    assert len(timed("statements/one", id=id, number=2)["faults"]) == PALLETS

    # Every one of these pallets is on each block's list, with all its pickings.
    listing = timed("block_pallets/page", block_id=block_ids[-1], query={"page_size": 1000})
    assert [row["label"] for row in listing["found"]["rows"]] == labels[::-1]
    assert all(len(row["fruit"]) == PICKINGS_IN_EACH for row in listing["found"]["rows"])

    # Each pallet saves its own list of what was followed up, which here is 400 sprays.
    set_waits(japan, 25)
    timed("voyages/follow_up", seen=timed("consignments/one", id=id)["risk"], reason="Recalled.")
    assert timed("consignments/list")[0]["on_hold_list"] == 0

    diversion = voyage | {"market_id": china, "reason": "Japan is closed."}
    timed("voyages/divert", seen=timed("consignments/one", id=id)["position"], diversion=diversion)
    page = timed("statements/one", id=id, number=3)
    assert page["faults"] == []
    assert [len(it["picks"]) for it in page["statement"]["pallets"]] == [PICKINGS_IN_EACH] * PALLETS
