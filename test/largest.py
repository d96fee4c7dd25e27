#!/usr/bin/env python3
"""Sends the largest and the most uploads that the limits allow through the built server."""
import tarfile
import time
from urllib.parse import quote

from driver import call, ignore, restart, serving, stop, upload

MAX_BYTES = 64 << 20
MAX_FILES = 20_000
MAX_LINES = 4_000_000
MAX_PATTERNS = 100
MAX_RELEASE_LINES = 32_000_000
MAX_UPLOADS_OF_A_KIND = 200


def source_file(number, version):
    return b"".join(b"%05d %03d %d\n" % (number, line, version * (line == 0)) for line in range(200))


def project(version):
    return {f"src/{number:05}.c": source_file(number, version) for number in range(MAX_FILES)}


def repeated_links(count):
    """Two equal files, and one path that's linked to each in turn."""
    def member(name, contents=b"", target=""):
        header = tarfile.TarInfo(name)
        header.size, header.linkname = len(contents), target
        header.type = tarfile.LNKTYPE if target else tarfile.REGTYPE
        return header.tobuf() + contents

    contents = b"x" * (16 << 20)
    links = member("c", target="a") + member("c", target="b")
    return member("a", contents) + member("b", contents) + links * (count // 2) + bytes(1024)


def cleared_paths():
    paths, cursor = [], ""
    while cursor is not None:
        page = call("GET", f"/cleared?limit=10000&from={quote(cursor)}")
        paths, cursor = paths + [file["path"] for file in page["files"]], page["next"]
    return paths


with serving():
    disk_image = bytes(range(256)) * ((MAX_BYTES - 20_480) // 256)
    release = upload("release", "kite-1.0", project(1))["id"]
    metadata = {f"src/._{number:05}.c": b"\0\5\x16\7\n" for number in range(1_000)}
    many = upload("folder", "many", project(2) | metadata)["id"]
    large = upload("folder", "large", {"disk.img": disk_image})["id"]
    long = upload("folder", "long", {"log": b"x\n" * MAX_LINES})["id"]
    too_many = {str(number): b"" for number in range(MAX_FILES + 1)}
    assert "too_many_files" in str(upload("folder", "over", too_many, status=413))

    restart()
    assert len(call("GET", f"/uploads/{many}/files")["files"]) == MAX_FILES
    assert call("GET", f"/uploads/{many}/file?path=src/19999.c") == source_file(19_999, 2)
    assert call("GET", f"/uploads/{large}/file?path=disk.img") == disk_image

    page = call("GET", f"/unreleased?folder={many}&limit=10000")
    assert [file["unreleased_lines"] for file in page["files"]] == [1] * 10_000
    last_lines = call("GET", f"/uploads/{long}/unreleased?path=log&from={MAX_LINES}")["lines"]
    assert last_lines == [{"number": MAX_LINES, "text": "x"}]
    paths = [file["path"] for file in page["files"][:4_000]]
    call("POST", "/cleared", {"folder": many, "paths": paths})
    assert len(call("GET", "/cleared?limit=10000")["files"]) == 4_000
    image = call("POST", "/cleared", {"folder": large, "paths": ["disk.img"]})["files"][0]
    assert call("GET", f"/cleared/{image['id']}") == disk_image

    place = next(place for place in call("GET", "/tree")["places"] if place["uploads"][0]["id"] == many)
    assert place["change"]["lines_added"] == place["unreleased_lines"] == MAX_FILES

    # As many patterns as are allowed, which leave nearly all of the largest uploads to be read again.
    ignore([f"*.{number}" for number in range(MAX_PATTERNS - 2)] + ["0000?.c", "*.img"])
    assert [pattern["files"] for pattern in call("GET", "/ignored")["patterns"][-3:]] == [0, 20, 1]
    assert len(call("GET", "/unreleased?ignored=true")["files"]) == 11
    twin = upload("folder", "twin", project(2) | {"src/00000.c": b""})
    assert [other["id"] for other in twin["same_as"]] == [many]
    place = next(place for place in call("GET", "/tree")["places"] if place["uploads"][0]["id"] == many)
    assert len(place["uploads"]) == 2 and place["ignored_files"] == 20
    assert place["change"]["lines_added"] == place["unreleased_lines"] == MAX_FILES - 10
    ignore([])

    # Every file of a largest folder is cleared, and its twin has all but one of them.
    paths = list(project(2))
    for first in range(0, MAX_FILES, 4_000):
        call("POST", "/cleared", {"folder": many, "paths": paths[first:first + 4_000]})
    call("DELETE", f"/uploads/{many}", status=204)
    assert cleared_paths() == ["disk.img"] + paths[1:]
    for folder in (large, long, twin["id"]):
        call("DELETE", f"/uploads/{folder}", status=204)
    call("DELETE", f"/uploads/{release}", status=204)
    assert call("GET", "/cleared")["files"] == []

    # Comparing the files again for each link would take minutes, where this takes a second.
    began = time.monotonic()
    linked = call("POST", "/releases?name=linked", repeated_links(65_000), status=201)["id"]
    assert time.monotonic() - began < 30
    call("DELETE", f"/uploads/{linked}", status=204)

    # Trying every length for each star would never end.
    starred = upload("folder", "starred", {"a" * 4_000: b""})["id"]
    ignore(["*a" * 30 + "*b"])
    began = time.monotonic()
    assert call("GET", "/ignored")["patterns"][0]["files"] == 0
    assert time.monotonic() - began < 1
    ignore([])
    call("DELETE", f"/uploads/{starred}", status=204)

    # As many lines as the releases may have, all different, still leave room for a report.
    lines = b"".join(b"@%d\n" % line for line in range(MAX_LINES))
    releases = [
        upload("release", f"full{number}", {"log": lines.replace(b"@", b"%d " % number)})["id"]
        for number in range(MAX_RELEASE_LINES // MAX_LINES)
    ]
    assert "releases_full" in str(upload("release", "over", {"logo": b"\0"}, status=409))
    assert len(call("GET", "/tree")["places"]) == len(releases)
    for release in releases:
        call("DELETE", f"/uploads/{release}", status=204)

    # As many uploads as are allowed, each with one line more than the last.
    for size in range(2 * MAX_UPLOADS_OF_A_KIND):
        text = b"".join(b"%d\n" % line for line in range(size))
        upload("folder" if size % 2 else "release", f"v{size}", {"kite.c": text})
    assert "too_many_uploads" in str(upload("release", "over", {"kite.c": b""}, status=409))
    assert call("GET", "/tree")["total_change"] == 2 * (2 * MAX_UPLOADS_OF_A_KIND - 1)
    assert call("GET", "/tree/drawing").count(b"\n") == 2 * MAX_UPLOADS_OF_A_KIND

    # A new list drops the saved change of every pair, in one write.
    ignore(["*.c"])
    assert [place["ignored_files"] for place in call("GET", "/tree")["places"]] == [2 * MAX_UPLOADS_OF_A_KIND]

    stop()
