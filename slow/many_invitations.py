#!/usr/bin/env python3
"""Removes executors who have sent more invitations than one change can end.

Run it from the project's top, after `stet build`.
"""
import sys
import time
from concurrent.futures import ThreadPoolExecutor

sys.dont_write_bytecode = True
sys.path.insert(0, "test")
import driver
from driver import PASSWORD, call, kill, log_in, serving, start


def invite(name):
    return call("POST", "/invitations", {"name": name, "role": "executor"}, status=201)


def join(invitation, status):
    call("POST", "/join", {"code": invitation["code"], "password": PASSWORD}, status)


def flood(name, count):
    """Returns the path that removes a new executor, and their invitations."""
    own = invite(name)
    join(own, 200)
    driver.token = call("POST", "/login", {"name": name, "password": PASSWORD})["token"]
    with ThreadPoolExecutor(16) as pool:
        sent = list(pool.map(invite, (f"{name}{number}" for number in range(count))))
    log_in()
    return f"/people/{own['id']}", sent


def names():
    return [person["name"] for person in call("GET", "/people")["people"]]


with serving():
    path, sent = flood("eve", 200_000)
    call("DELETE", path, status=204)
    assert names() == ["lead"]
    join(sent[-1], 403)

    # A crash leaves some of the invitations listed, but their codes don't work.
    path, sent = flood("mal", 60_000)
    with ThreadPoolExecutor(1) as pool:
        removal = pool.submit(call, "DELETE", path, status=204)
        while not removal.done() and "mal" in names():
            time.sleep(0.01)
        kill()
    start()
    left = names()
    assert "mal" not in left and sent[-1]["name"] in left, "the crash missed the removal"
    join(sent[-1], 403)
