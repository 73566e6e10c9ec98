#!/usr/bin/env python3
"""Asks for lists of shots that would take too much time, or too much memory."""
import time

from support.harness import Refusal, call, for_each, picker_asking, server

CROWD = range(8000)


def place(drawer, aisle):
    call("PUT", f"/bins/{drawer}", {"aisle": aisle, "along_cm": 0, "height_cm": 0})


def shelve(sku, *drawers):
    call("PUT", f"/products/{sku}", {"name": "Ink", "features": {"cap": sku, "tip": "fine"}})
    for drawer in drawers:
        call("POST", "/moves", {"sku": sku, "to": drawer})


def fill(n):
    # The drawer is filled in an aisle of its own, where there's little to choose again.
    place(f"d{n}", f"d{n}")
    shelve(f"ink{n}", f"d{n}")
    call("POST", "/moves", {"sku": "ubiquitous", "to": f"d{n}"})


def expect_refusal(path):
    with picker_asking("/bins/quiet/stock/red"):
        started = time.monotonic()
        try:
            call("GET", path)
            raise AssertionError("the whole crowd was ranked")
        except Refusal as refusal:
            assert refusal.args == (422, "too_much_work")
        assert time.monotonic() - started < 15


with server():
    for name in ["quiet", "solo"]:
        place(name, name)
    shelve("red", "quiet")
    shelve("blue", "quiet")
    shelve("ubiquitous", "solo")
    for_each(CROWD, fill)
    for_each(CROWD, lambda n: place(f"d{n}", "crowd"))

    # This aisle has just one product, but its 64 million confusions don't fit in memory.
    expect_refusal("/shots?aisle=solo")

    # The inks are ranked before that one. Each takes little memory, but together they take too long.
    expect_refusal("/shots")
    assert call("GET", "/shots?aisle=quiet")["total_stuck"] == 2
