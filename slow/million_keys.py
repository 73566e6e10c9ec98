#!/usr/bin/env python3
"""Uses all 1,000,000 of a staff name's keys, and prints the memory and the start that they take.

It's too slow for `stet test --scripts`. After `stet build`, run it in an empty folder, with
PROGRAM set to the build's path, PORT to a free port, and URL to http://127.0.0.1:$PORT.
"""
import re
import sys
import time
from pathlib import Path

sys.path.insert(0, str(Path(__file__).resolve().parent.parent / "test"))
from support.harness import PNG, Refusal, call, post_under_each, server

MOVE = {"sku": "red", "to": "A1"}


def print_memory(process):
    status = Path(f"/proc/{process.pid}/status").read_text()
    now, peak = (int(re.search(rf"{name}:\s*(\d+)", status)[1]) for name in ["VmRSS", "VmHWM"])
    print(f"{now >> 10} MiB in use, and {peak >> 10} MiB at most")


def expect_no_more_keys():
    for path, body in [("/moves", MOVE), ("/products/red/photos", PNG)]:
        try:
            call("POST", path, body, key="one-too-many")
            raise AssertionError("a key past the limit was accepted")
        except Refusal as refusal:
            assert refusal.args == (429, "too_many")


with server() as process:
    call("PUT", "/products/red", {"name": "Red", "features": {"cap": "red", "tip": "fine"}})
    call("PUT", "/bins/A1", {"aisle": "A", "along_cm": 0, "height_cm": 0})
    post_under_each(range(999_999), "/moves", MOVE)
    photo = call("POST", "/products/red/photos", PNG, key="last")
    expect_no_more_keys()
    call("POST", "/moves", {"sku": "red", "from": "A1"})
    print_memory(process)

started = time.monotonic()
with server() as process:
    print(f"{time.monotonic() - started:.1f} s  to start")
    expect_no_more_keys()
    assert call("POST", "/products/red/photos", PNG, key="last") == photo
    call("POST", "/moves", MOVE, key="0")
    assert call("GET", "/bins/A1")["stock"] == []
    print_memory(process)
