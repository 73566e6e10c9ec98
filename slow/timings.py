#!/usr/bin/env python3
"""Measures the timings in README.md, for each warehouse that's named, or else for all of them.

Run it as million_keys.py says. Each warehouse is stocked in a folder of its own and kept, so a
second run can time another build on the same data. The hash beside each time is of its reply.
"""
import hashlib
import os
import statistics
import sys
import time
from collections import Counter
from concurrent.futures import ThreadPoolExecutor
from pathlib import Path

sys.path.insert(0, str(Path(__file__).resolve().parent.parent / "test"))
from support.harness import PNG, Refusal, call, for_each, server

SHORT = ["cap", "clip", "ink", "tip"]
LONGEST = [f"{n:064}" for n in range(32)]


def save(sku, names, odd=(), value="odd"):
    """Any two products of the same names look alike, if few of their features are odd."""
    width = 100 if names is LONGEST else 5
    features = {name: (value if name in odd else "").rjust(width, "x") for name in names}
    call("PUT", f"/products/{sku}", {"name": "n" * 2 * width, "features": features})


def save_with_photo(sku, names, n):
    save(sku, names, [names[n % len(names)]])
    views = {f"v{at}": names[at::8] for at in range(min(8, len(names)))}
    call("PUT", f"/products/{sku}/views", {"views": views})
    call("POST", f"/products/{sku}/photos?shows={names[0]}", PNG)


def fill(bin_name, skus, aisle, along_cm=0, height_cm=0):
    # The bin is filled in an aisle of its own, where there's little to choose again.
    call("PUT", f"/bins/{bin_name}", {"aisle": f"_{bin_name}", "along_cm": 0, "height_cm": 0})
    for sku in skus:
        call("POST", "/moves", {"sku": sku, "to": bin_name})
    call("PUT", f"/bins/{bin_name}", {"aisle": aisle, "along_cm": along_cm, "height_cm": height_cm})


def ask(method, path, body=None):
    started = time.monotonic()
    try:
        reply = call(method, path, body)
    except Refusal as refusal:
        return time.monotonic() - started, str(refusal)
    return time.monotonic() - started, hashlib.sha256(str(reply).encode()).hexdigest()[:8]


def measure(method, path, body=None, times=3, beside_lists=0):
    with ThreadPoolExecutor(max(beside_lists, 1)) as pool:
        lists = [pool.submit(ask, "GET", "/shots") for _ in range(beside_lists)]
        time.sleep(0.2)
        results = [ask(method, path, body) for _ in range(times)]
    seconds = statistics.median(seconds for seconds, _ in results)
    print(f"{seconds:7.3f} s  {method} {path}  {results[-1][1]}", flush=True)
    if lists:
        outcomes = Counter(each.result()[1] for each in lists)
        print(f"{'':11}beside {beside_lists} lists of shots, which got {dict(outcomes)}")


def measure_stock(bin_name, sku):
    measure("GET", f"/bins/{bin_name}/stock/{sku}", times=5)
    measure("POST", "/moves", {"sku": sku, "to": bin_name})
    measure("GET", "/confusions")
    measure("GET", "/shots")


def ten_to_a_bin(is_empty, names):
    """20,000 products, with no bin near another."""
    if is_empty:
        for_each(range(20_000), lambda n: save_with_photo(f"p{n}", names, n))
        skus = lambda b: [f"p{n}" for n in range(b * 10, b * 10 + 10)]
        for_each(range(2000), lambda b: fill(f"b{b}", skus(b), "A", b * 200))
    measure_stock("b0", "p0")


def cabinet(is_empty, names):
    """1,000 look-alikes, all within reach of each other."""
    if is_empty:
        for_each(range(1000), lambda n: save_with_photo(f"p{n}", names, n))
        for_each(range(1000), lambda n: fill(f"b{n}", [f"p{n}"], "A"))
    measure_stock("b0", "p0")
    for lists in [4, 40]:
        measure("GET", "/bins/b0/stock/p0", times=1, beside_lists=lists)


def every_drawer(is_empty):
    """A product with 100 photos is in all 1,000 drawers of a cabinet that's 2 m by 1.25 m."""
    if is_empty:
        save("plain", LONGEST)
        for_each(range(1000), lambda n: save_with_photo(f"p{n}", LONGEST, n))
        place = lambda n: ("A", n % 40 * 5, n // 40 * 5)
        for_each(range(1000), lambda n: fill(f"b{n}", [f"p{n}", "plain"], *place(n)))
        for n in range(100):
            query = "&".join(f"shows={name}" for name in LONGEST[n % 7 :][: n % 16 + 1])
            call("POST", f"/products/plain/photos?{query}", PNG + bytes(n))
    measure_stock("b500", "plain")
    for lists in [4, 40]:
        measure("GET", "/bins/b500/stock/plain", times=1, beside_lists=lists)


def many_aisles(is_empty, aisles):
    """50 look-alikes are in every aisle, beside as many other products as there are aisles."""
    common = [f"c{n}" for n in range(50)]

    def stock_aisle(a):
        others = [f"p{a}-{n}" for n in range(aisles)]
        for n, sku in enumerate(others):
            save(sku, [f"{name}{n}" for name in SHORT])
        fill(f"b{a}", common + others, f"A{a}")

    if is_empty:
        for n, sku in enumerate(common):
            save(sku, SHORT, [SHORT[n % 4]])
        for_each(range(aisles), stock_aisle)
        for n, sku in enumerate(common):
            save_with_photo(sku, SHORT, n)
    measure("GET", "/bins/b0/stock/c1", times=5)
    measure("POST", "/moves", {"sku": "c0", "to": "b0"})
    measure("GET", "/shots?aisle=A0")


def huge_crowd(is_empty):
    """40,000 of the largest products are within reach of one bin, and 20,000 of another."""

    def stock(n):
        save(f"p{n}", LONGEST, LONGEST, str(n))
        fill(f"b{n}", [f"p{n}"], "A", 0 if n < 20_000 else 100 if n > 20_000 else 200)

    if is_empty:
        for_each(range(40_001), stock)
    for n in [20_000, 0]:
        measure("GET", f"/bins/b{n}/stock/p{n}")
    measure("GET", "/confusions")
    measure("POST", "/moves", {"sku": "p0", "to": "b0"})


def many_marks(_is_empty):
    """One product has no marks, another has 20,000, and a third has 200,000 and is deleted."""

    def add(n):
        save(f"p{n}", SHORT)
        for sku in ["most", "some"] if n < 20_000 else ["most"]:
            call("PUT", f"/products/{sku}/unlike/p{n}")

    for sku in ["none", "some", "most"]:
        save(sku, SHORT)
    fill("b0", ["none", "some"], "A")
    for_each(range(200_000), add)
    for sku in ["none", "some"]:
        measure("GET", f"/bins/b0/stock/{sku}", times=21)
    measure("DELETE", "/products/most", times=1)


WAREHOUSES = {
    "bins": lambda is_empty: ten_to_a_bin(is_empty, SHORT),
    "bins-longest": lambda is_empty: ten_to_a_bin(is_empty, LONGEST),
    "cabinet": lambda is_empty: cabinet(is_empty, SHORT),
    "cabinet-longest": lambda is_empty: cabinet(is_empty, LONGEST),
    "every-drawer": every_drawer,
    "100-aisles": lambda is_empty: many_aisles(is_empty, 100),
    "300-aisles": lambda is_empty: many_aisles(is_empty, 300),
    "450-aisles": lambda is_empty: many_aisles(is_empty, 450),
    "huge-crowd": huge_crowd,
    "marks": many_marks,
}

for name in sys.argv[1:] or WAREHOUSES:
    print(name, flush=True)
    os.environ["DATA"] = name
    is_empty = not Path(name).exists()
    with server():
        WAREHOUSES[name](is_empty)
