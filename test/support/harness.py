"""Starts the built server, and calls it."""
import contextlib
import http.client
import json
import os
import select
import socket
import subprocess
import threading
import time
from concurrent.futures import ThreadPoolExecutor

STAFF = "staff-token-for-the-script"
PICKER = "picker-token-for-the-script"
PNG = b"\x89PNG\r\n\x1a\n\0\0\0\1IDATxcsum\0\0\0\0IEND\xaeB`\x82"

# Each thread keeps its connection, which halves the time that it takes to fill a warehouse.
per_thread = threading.local()


class Refusal(Exception):
    """Its arguments are the status and the error's code."""


def call(method, path, body=None, token=STAFF, key=None):
    headers = {"authorization": f"Bearer {token}"}
    if key:
        headers["idempotency-key"] = key
    if isinstance(body, dict):
        body = json.dumps(body).encode()
        headers["content-type"] = "application/json"
    if not hasattr(per_thread, "connection"):
        address = os.environ["URL"].removeprefix("http://")
        per_thread.connection = http.client.HTTPConnection(address, timeout=60)
    connection = per_thread.connection
    if connection.sock and select.select([connection.sock], [], [], 0)[0]:
        connection.close()  # The server has hung up, so the next request connects again.
    try:
        connection.request(method, path, body, headers)
        reply = connection.getresponse()
    except OSError:
        connection.close()
        raise
    is_json = reply.headers.get_content_type() == "application/json"
    content = json.load(reply) if is_json else reply.read()
    if reply.status >= 300:
        raise Refusal(reply.status, content["error"])
    return content


def timed(method, path, body=None, token=STAFF):
    started = time.monotonic()
    reply = call(method, path, body, token)
    print(f"{time.monotonic() - started:.2f} s  {method} {path}")
    return reply


@contextlib.contextmanager
def server():
    settings = {"STAFF_TOKENS": f"ann:{STAFF}", "PICKER_TOKENS": f"bo:{PICKER}"}
    with open("server.log", "a") as log:
        process = subprocess.Popen([os.environ["PROGRAM"]], env=os.environ | settings, stderr=log)
    try:
        for _ in range(300):
            with contextlib.suppress(OSError, Refusal):
                call("GET", "/healthz")
                break
            time.sleep(0.1)
        yield process
    finally:
        process.kill()
        process.wait()


def for_each(items, action):
    with ThreadPoolExecutor(16) as pool:
        list(pool.map(action, items))


def post_under_each(keys, path, body):
    """Sends one request under each key, far faster than `call` could. All have to get 200."""
    address = os.environ["URL"].removeprefix("http://")
    content = json.dumps(body)
    rest = (
        f"host: {address}\r\nauthorization: Bearer {STAFF}\r\ncontent-type: application/json\r\n"
        f"content-length: {len(content)}\r\n\r\n{content}"
    )
    with contextlib.ExitStack() as stack:
        sockets = [socket.create_connection(address.split(":"), 60) for _ in range(64)]
        streams = [stack.enter_context(stack.enter_context(s).makefile("rwb")) for s in sockets]
        for start in range(0, len(keys), len(streams)):
            batch = list(zip(keys[start : start + len(streams)], streams))
            for key, stream in batch:
                stream.write(f"POST {path} HTTP/1.1\r\nidempotency-key: {key}\r\n{rest}".encode())
                stream.flush()
            for key, stream in batch:
                status = stream.readline()
                assert status.startswith(b"HTTP/1.1 200"), (key, status)
                stream.read(int(http.client.parse_headers(stream)["content-length"]))


@contextlib.contextmanager
def picker_asking(path):
    """Has a picker ask over and over meanwhile, and checks that they're never kept waiting."""
    waits, is_over = [], False

    def ask():
        while not is_over:
            started = time.monotonic()
            call("GET", path, token=PICKER)
            waits.append(time.monotonic() - started)

    with ThreadPoolExecutor(1) as pool:
        asking = pool.submit(ask)
        try:
            yield
        finally:
            is_over = True
        asking.result()
    print(f"{max(waits):.2f} s  the slowest of a picker's {len(waits)} answers")
    assert len(waits) >= 10 and max(waits) < 1
