#!/usr/bin/env python3
"""Lists the shots of 20,000 products, while a picker asks for answers."""
import time

from support.harness import PNG, call, for_each, picker_asking, server, timed

VIEWS = {"back": ["clip"], "front": ["cap"], "nib": ["tip"]}


def stock_bin(number):
    call("PUT", f"/bins/b{number}", {"aisle": "A", "along_cm": number * 200, "height_cm": 0})
    for n in range(number * 10, number * 10 + 10):
        features = {"cap": f"cap {n % 5}", "clip": "steel", "ink": "gel", "tip": f"tip {n % 2}"}
        call("PUT", f"/products/p{n}", {"name": "Ink", "features": features})
        call("PUT", f"/products/p{n}/views", {"views": VIEWS})
        call("POST", f"/products/p{n}/photos?shows=cap", PNG)
        call("POST", "/moves", {"sku": f"p{n}", "to": f"b{number}"})


with server():
    for_each(range(2000), stock_bin)
    with picker_asking("/bins/b0/stock/p0"):
        started = time.monotonic()
        lists = timed("GET", "/shots")
        assert time.monotonic() - started < 6

    assert (lists["total_shots"], lists["total_stuck"], len(lists["shots"])) == (20_000, 0, 50)
    assert [shot["sku"] for shot in lists["shots"][:3]] == ["p0", "p1", "p10"]

    longest = timed("GET", "/shots?limit=500&aisle=a")["shots"]
    assert [shot["sku"] for shot in longest] == sorted(f"p{n}" for n in range(20_000))[:500]
    for shot in lists["shots"] + longest:
        assert (shot["views"], shot["settled"], shot["left"]) == (["front", "nib"], 1, 0)
