#!/usr/bin/env python3
"""Makes 120,000 moves under one staff name, each with a key of its own, and then restarts."""
from support.harness import call, post_under_each, server

MOVE = {"sku": "red", "to": "A1"}

with server():
    call("PUT", "/products/red", {"name": "Red", "features": {"cap": "red", "tip": "fine"}})
    call("PUT", "/bins/A1", {"aisle": "A", "along_cm": 0, "height_cm": 0})
    post_under_each(range(120_000), "/moves", MOVE)
    call("POST", "/moves", {"sku": "red", "from": "A1"})

with server():
    for key in ["0", "119999"]:
        call("POST", "/moves", MOVE, key=key)
    assert call("GET", "/bins/A1")["stock"] == []
    call("POST", "/moves", MOVE, key="new")
    assert call("GET", "/bins/A1")["stock"] == ["red"]
