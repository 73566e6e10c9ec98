#!/usr/bin/env python3
"""Marks one product, which is in 1,000 bins, with each of 20,000 others, and then deletes it."""
from support.harness import PICKER, call, for_each, server, timed

# Half of them sort before the bottle, and half after.
CABLES = [f"{letter}{n:063}" for letter in "az" for n in range(10_000)]
BINS = range(1000)
WHITE = {"brand": "acme", "color": "white"}


def add_cable(sku):
    call("PUT", f"/products/{sku}", {"name": "Cable", "features": WHITE | {"length": "1m"}})
    call("PUT", f"/products/bottle/unlike/{sku}")


def stock_bin(n):
    call("PUT", f"/bins/b{n}", {"aisle": "A", "along_cm": n * 200, "height_cm": 0})
    call("POST", "/moves", {"sku": "bottle", "to": f"b{n}"})


with server():
    call("PUT", "/products/bottle", {"name": "Bottle", "features": WHITE | {"volume": "250"}})
    for_each(BINS, stock_bin)
    for_each(CABLES, add_cable)

with server():
    assert timed("GET", "/products/bottle/unlike", token=PICKER) == {"unlike": CABLES}
    assert len(timed("POST", "/moves", {"sku": CABLES[0], "to": "b0"})["answers"]) == 1
    assert timed("GET", "/bins/b0/stock/bottle", token=PICKER)["unresolved"] == []
    assert timed("GET", "/shots")["total_stuck"] == 0

    # Reading the marks counts as work, so the page ends long before the bottle's last bin.
    page = timed("GET", "/confusions")
    assert page["answers"] == [] and page["next"] < "b2"

    for_each(BINS, lambda n: call("POST", "/moves", {"sku": "bottle", "from": f"b{n}"}))
    timed("DELETE", "/products/bottle")
    for sku in [CABLES[0], CABLES[-1]]:
        assert call("GET", f"/products/{sku}/unlike") == {"unlike": []}
