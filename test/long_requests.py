#!/usr/bin/env python3
# Fills each list that an export takes, and each text that holds a list, to about a megabyte. The
# server has to answer promptly, since others wait for its core.
import time

import built_server

MOST_SECONDS = 3

with built_server.running() as officer:
    spray = officer.call("sample/load")
    market = officer.call("waits/whole_table")["markets"][0]
    pallet_id = officer.call("pallet_list/page", query={})["rows"][0]["id"]
    pallet = officer.call("pallets/one", id=pallet_id)

    words = [f"w{i}" for i in range(80_000)]
    pick = {"block_id": spray["block_ids"][0], "picked_on": officer.days_ago(1)}
    contents = {"label": "KP-1", "picks": [pick | {"row": row} for row in range(12_000)]}
    seen = pallet["position"] | {"spray_ids": words}
    risk = pallet["risk"] | {"waits": [{"spray_id": word, "wait": 1} for word in words[:30_000]]}
    sheet = market["sheet"] | {"waits": [{"id": word, "days": 1} for word in words[:40_000]]}
    correction = {"was": pallet["contents"], "now": contents | {"label": pallet["label"]}}
    new_waits = {"was": market["sheet"], "now": sheet}

    voyage = {"market_id": market["id"], "buyer": "Tokyo Fresh", "arrives_on": officer.days_ago(-20)}
    load_id = officer.call("booking/open", booking=voyage | {"reference": "C-1", "vessel": "Star"})
    target = {"id": load_id, "market_id": market["id"]}
    labels = [{"labelled": word} for word in words[:50_000]]
    load_seen, load_risk = seen | {"id": load_id}, risk | {"id": load_id}

    # Repeats of one picking count as one, which is why two of these are accepted.
    requests = [
        (400, "pallet_list/page", {"query": {"search": " ".join(words)}}),
        (400, "pallet_list/page", {"query": {"sort": ",".join(words)}}),
        (400, "pallet_list/page", {"query": {"filter": "market:" + ",market:".join(words)}}),
        (400, "block_pallets/page", {"block_id": pick["block_id"], "query": {"search": " ".join(words)}}),
        (400, "block_pallets/page", {"block_id": pick["block_id"], "query": {"filter": ",".join(words)}}),
        (404, "sprays/log", {"new": spray | {"block_ids": words}}),
        (400, "packing/preview", {"picks": [pick] * 12_000}),
        (200, "packing/record", {"entered": contents, "market_id": market["id"]}),
        (400, "dispatch/ship", {"seen": seen}),
        (400, "dispatch/redirect", {"seen": seen, "market_id": market["id"]}),
        (400, "corrections/decide", {"seen": seen, "decision": "cancel", "reason": "Why."}),
        (400, "corrections/follow_up", {"seen": risk, "reason": "Why."}),
        (200, "corrections/correct", {"id": pallet_id, "corrections_seen": 0, "change": correction, "reason": "Why."}),
        (400, "waits/update", {"axis": "market", "id": market["id"], "change": new_waits}),
        (400, "loading/load", target | {"named": labels}),
        (400, "loading/load", target | {"named": [{"labelled": "".join(words)}]}),
        (400, "loading/unload", {"id": load_id, "named": [{"ticked": pallet_id}] * 20_000}),
        (400, "departure/depart", {"seen": load_seen}),
        (400, "statements/reissue", {"seen": load_seen}),
        (400, "voyages/follow_up", {"seen": load_risk, "reason": "Why."}),
        (400, "voyages/divert", {"seen": load_seen, "diversion": voyage | {"reason": "Why."}}),
    ]

    failures = []
    for expected, export, arguments in requests:
        start = time.monotonic()
        status, _ = officer.post(export, **arguments)
        seconds = time.monotonic() - start
        if status != expected or seconds > MOST_SECONDS:
            failures.append(f"{export} got {status} after {seconds:.0f} s")

    assert not failures, failures
