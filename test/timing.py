#!/usr/bin/env python3
"""Compares how long the built server takes over requests that should cost the same."""
import time
from concurrent.futures import ThreadPoolExecutor

from driver import call, ignore, packed, restart, serving, upload, volunteer_session


def least_time(request, before_each=lambda: None):
    """Other work on this machine can only add to a request's time."""
    times = []
    for _ in range(5):
        before_each()
        began = time.monotonic()
        request()
        times.append(time.monotonic() - began)
    return min(times)


def remove_all(lists=("folders", "releases")):
    for name in lists:
        for listed in call("GET", f"/{name}")["uploads"]:
            call("DELETE", f"/uploads/{listed['id']}", status=204)


def tree_time(kinds, at_once, route="/tree", patterns=()):
    """How long the tree takes once it has been seen, even if the server was restarted since."""
    lines = b"".join(b"%d\n" % line for line in range(50_000))
    archives = [packed("kite", {"kite.c": lines, "kite.o": b"", "version": b"%d" % at}) for at in range(100)]

    def send(at):
        call("POST", f"/{kinds[at % len(kinds)]}s?name=copy", archives[at], status=201)

    with ThreadPoolExecutor(at_once) as pool:
        list(pool.map(send, range(len(archives))))
    ignore(patterns)
    call("GET", route)
    seconds = least_time(lambda: call("GET", route), before_each=restart)
    remove_all()
    ignore([])
    return seconds


def check_tree_however_uploads_arrived():
    usual = tree_time(["folder"], at_once=1)
    for case in [
        (["folder"], 100),
        (["release"], 100),
        (["release"], 1),
        (["folder", "release"], 16, "/tree/drawing"),
        (["folder", "release"], 16, "/tree", ["*.o"]),
    ]:
        seconds = tree_time(*case)
        assert seconds < 10 * usual, (case, seconds, usual)


def check_guesses_take_equally_long():
    """A volunteer's request doesn't compare their release with the folders. If it did, a release that
    repeats one line would take a time that depends on how that line's hash compares with a folder's."""
    volunteer = volunteer_session()
    for _ in range(200):
        upload("folder", "desk", {"password.txt": b"hunter42\n"})

    # The second guess's hash is lower than the password's, and the third's is higher.
    seconds = []
    for guess in (b"hunter42", b"hunter51", b"hunter69"):
        archive = packed("guess", {"guess": (guess + b"\n") * 2_000_000})
        seconds.append(least_time(
            lambda: call("POST", "/releases?name=guess", archive, status=201, session=volunteer),
            before_each=lambda: remove_all(["releases"]),
        ))
    assert max(seconds) < 3 * min(seconds), seconds


with serving():
    check_tree_however_uploads_arrived()
    check_guesses_take_equally_long()
