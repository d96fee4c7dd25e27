#!/usr/bin/env python3
"""Asks for reports that take minutes, while a volunteer keeps the store merging its files.

Run it from the project's top, after `stet build`. It needs about 25 GB of disk. An argument picks the
checks whose names have it.
"""
import os
import random
import sys
import time
from concurrent.futures import ThreadPoolExecutor

sys.dont_write_bytecode = True
sys.path.insert(0, "test")
from driver import call, ignore, packed, serving, start, stop, upload, volunteer_session

USUAL_PATTERNS = [
    ".git", ".hg/", ".svn/", "CVS/", "build/", "*.o", "*.a", "*.so", "*.pyc", "node_modules/", ".DS_Store",
    "Thumbs.db",
]
SLOW_PATTERNS = [f"*tmp?{number}*" for number in range(100)]
NO_LINE_ENDINGS = bytes.maketrans(b"\r\n", b"xy")


def amid_uploads(volunteer, checks):
    """The store only ends reads now and then, so each check is repeated until the last release is in."""
    # A minute after a start it compacts itself, which ends every long read.
    stop()
    start()

    def send_releases():
        for _ in range(100):
            blob = os.urandom(48 << 20).translate(NO_LINE_ENDINGS)
            call("POST", "/releases?name=blob", packed("kite", {"blob": blob}), status=201, session=volunteer)
            time.sleep(1)

    def repeat(check):
        while not sending.done():
            check()
            time.sleep(1)

    with ThreadPoolExecutor(len(checks) + 1) as pool:
        sending = pool.submit(send_releases)
        for job in [pool.submit(repeat, check) for check in checks] + [sending]:
            job.result()


def asked_again(route, tries):
    for _ in range(tries - 1):
        try:
            return call("GET", route)
        except AssertionError as refusal:
            assert refusal.args[0][0] in (503, 504), refusal
    return call("GET", route)


def check_many_files(volunteer):
    for version in range(200):
        upload("folder", "copy", {
            f"src/module{number // 2_000}/part{number // 200 % 10}/file_number_{number}.c":
                b"%d %d\n" % (version, number)
            for number in range(20_000)
        })
    ignore(SLOW_PATTERNS)

    def count_ignored():
        assert [pattern["files"] for pattern in call("GET", "/ignored")["patterns"]] == [0] * 100

        # In another order, they have to be counted afresh.
        ignore(random.sample(SLOW_PATTERNS, 100))

    def list_kept():
        assert len(call("GET", "/unreleased")["files"]) == 1_000

    def list_ignored():
        assert call("GET", "/unreleased?ignored=true")["files"] == []

    amid_uploads(volunteer, [count_ignored, list_kept, list_ignored])


def check_deep_files(volunteer):
    deep = {f"build/{'d/' * 1_989}{number}": b"" for number in range(12_000)}
    archive = packed("kite", {"a.c": b"one\n"} | deep)
    for _ in range(200):
        call("POST", "/releases?name=deep", archive, status=201, session=volunteer)
    patterns = USUAL_PATTERNS + [f"*.ext{number}" for number in range(44)]
    patterns += [f"cache{number}/" for number in range(22)] + [f"tmp{number}*" for number in range(22)]
    ignore(patterns)
    listed = asked_again("/ignored", tries=3)["patterns"]
    assert listed == [{"pattern": it, "files": 2_400_000 if it == "build/" else 0} for it in patterns]


for check in (check_many_files, check_deep_files):
    if "".join(sys.argv[1:]) not in check.__name__:
        continue
    with serving():
        check(volunteer_session())
