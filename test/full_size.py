#!/usr/bin/env python3
"""Runs the built server on the largest photo and crowded cabinets, and kills it in between."""
import time
from concurrent.futures import ThreadPoolExecutor

from support.harness import PICKER, PNG, Refusal, call, server, timed

FEATURES = [f"{n:064}" for n in range(32)]
SCREWS = 1000


def fill(drawer, sku, cabinet):
    # The drawer is filled in an aisle of its own, where there's nothing to choose again.
    call("PUT", f"/bins/{drawer}", {"aisle": drawer, "along_cm": 0, "height_cm": 0})
    call("POST", "/moves", {"sku": sku, "to": drawer})
    call("PUT", f"/bins/{drawer}", {"aisle": cabinet, "along_cm": 0, "height_cm": 0})


def shelve(sku, odd_values, cabinet="screws"):
    features = {name: odd_values.get(name, "").rjust(100, "x") for name in FEATURES}
    call("PUT", f"/products/{sku}", {"name": "n" * 200, "features": features})
    fill(sku, sku, cabinet)


# Padding before a JPEG's last marker is the slowest thing to check, since it's read byte by byte.
largest = b"\xff\xd8\xff\xda\0\2x".ljust((20 << 20) - 1, b"\xff") + b"\xd9"

with server():
    shelve("plain", {})
    with ThreadPoolExecutor(8) as pool:
        list(pool.map(lambda n: shelve(f"screw{n}", {FEATURES[n % 32]: "odd"}), range(SCREWS)))

    for n in range(99):
        query = "&".join(f"shows={name}" for name in FEATURES[: n % 16 + 1])
        call("POST", f"/products/plain/photos?{query}", PNG + bytes(n))

    try:
        timed("POST", "/products/plain/photos", largest[:-1])
        raise AssertionError("a picture without its last byte was saved")
    except Refusal as refusal:
        assert refusal.args == (415, "incomplete_picture")

    url = timed("POST", "/products/plain/photos", largest)["url"]

with server():
    assert timed("GET", url, token=PICKER) == largest

    answer = timed("GET", "/bins/plain/stock/plain", token=PICKER)
    assert answer["photo"]["bytes"] == len(PNG) + 15
    unresolved = {f"screw{n}" for n in range(SCREWS) if n % 32 >= 16}
    assert {each["sku"] for each in answer["unresolved"]} == unresolved
    assert set(answer["wanted_photos"][0]["settles"]) == unresolved

    moved = timed("POST", "/moves", {"sku": "plain", "from": "plain", "to": "screw0"})
    assert len(moved["answers"]) + len(moved["also_affected"]) == SCREWS + 1
    assert len(timed("GET", "/confusions")["answers"]) == 10_000 // SCREWS

    # These make the longest answers, since any two differ on as much as look-alikes can.
    washers = [f"washer{n:058}" for n in range(1000)]
    with ThreadPoolExecutor(8) as pool:
        list(pool.map(lambda sku: shelve(sku, dict.fromkeys(FEATURES[16:], sku), "w"), washers))

    moved = timed("POST", "/moves", {"sku": washers[0], "from": washers[0], "to": washers[1]})
    assert sorted(each["sku"] for each in moved["answers"] + moved["also_affected"]) == washers
    assert len(moved["answers"][0]["unresolved"]) == len(washers) - 1

    first = timed("GET", "/confusions?after=washer/")
    second = call("GET", f"/confusions?after={first['next']}")
    listed = [each["sku"] for each in first["answers"] + second["answers"]]
    assert len(listed) >= 2 and listed == washers[: len(listed)]

    # A settled placement takes as long to look at as any other, but never fills a page.
    query = "&".join(f"shows={name}" for name in FEATURES)
    for _ in range(100):
        call("POST", f"/products/{washers[2]}/photos?{query}", PNG)
    with ThreadPoolExecutor(8) as pool:
        list(pool.map(lambda n: fill(f"z{n}", washers[2], "w"), range(1000)))

    settled = timed("GET", "/confusions?after=z/")
    assert settled["answers"] == [] and settled["next"] is not None

    # Red is in each drawer of this cabinet, so its wanted photo has to be safe in them all.
    red = {"cap": "red", "clip": "steel", "tip": "fine"}
    call("PUT", "/products/red", {"name": "Red", "features": red})
    for n in range(1000):
        odd = {"tip": "bold"} if n % 2 else {"cap": "blue"}
        call("PUT", f"/products/ink{n}", {"name": "Ink", "features": red | odd})
    with ThreadPoolExecutor(8) as pool:
        list(pool.map(lambda n: fill(f"ink{n}", "red", "inks"), range(1000)))
        list(pool.map(lambda n: fill(f"ink{n}", f"ink{n}", "inks"), range(1000)))
    call("POST", "/products/red/photos?shows=cap", PNG.ljust(100))

    for drawer in ["ink0", "ink999"]:
        started = time.monotonic()
        [wanted] = timed("GET", f"/bins/{drawer}/stock/red", token=PICKER)["wanted_photos"]
        assert time.monotonic() - started < 3
        assert wanted["shows"] == {"cap": "red", "tip": "fine"} and len(wanted["settles"]) == 500

    assert timed("POST", "/moves", {"sku": "ink0", "to": "ink1"})["answers"]
    assert timed("GET", "/confusions")["answers"]
