#!/usr/bin/env python3
"""Compares how long the built server takes over requests that should cost the same."""
import time
from concurrent.futures import ThreadPoolExecutor

from driver import call, log_in, packed, start


def least_time(request):
    """Other work on this machine can only add to a request's time."""
    times = []
    for _ in range(5):
        began = time.monotonic()
        request()
        times.append(time.monotonic() - began)
    return min(times)


def remove_all():
    for upload in call("GET", "/folders")["uploads"] + call("GET", "/releases")["uploads"]:
        call("DELETE", f"/uploads/{upload['id']}", status=204)


def tree_time(archives, at_once):
    with ThreadPoolExecutor(at_once) as pool:
        list(pool.map(lambda archive: call("POST", "/folders?name=copy", archive, 201), archives))
    seconds = least_time(lambda: call("GET", "/tree"))
    remove_all()
    return seconds


def check_tree_after_simultaneous_uploads():
    lines = b"".join(b"%d\n" % line for line in range(50_000))
    archives = [packed("kite", {"kite.c": lines, "version": b"%d" % at}) for at in range(100)]
    in_turn, together = tree_time(archives, 1), tree_time(archives, len(archives))
    assert together < 4 * in_turn, (in_turn, together)


server = start()
try:
    log_in()
    check_tree_after_simultaneous_uploads()
finally:
    server.kill()
