#!/usr/bin/env python3
"""Sends the largest uploads that the limits allow through the built server."""
import io
import json
import os
import subprocess
import tarfile
import time
import urllib.error
import urllib.request

MAX_BYTES = 64 << 20
MAX_FILES = 20_000
PASSWORD = "a long password"


def start():
    settings = dict(os.environ, LEAD_NAME="lead", LEAD_PASSWORD=PASSWORD)
    process = subprocess.Popen([os.environ["PROGRAM"]], env=settings, stdout=subprocess.PIPE)
    assert process.stdout.readline(), "the server didn't start"
    return process


def call(method, path, body=None, status=200):
    headers = {"Authorization": f"Bearer {token}"} if token else {}
    if isinstance(body, dict):
        body, headers["Content-Type"] = json.dumps(body).encode(), "application/json"
    request = urllib.request.Request(os.environ["URL"] + path, body, headers, method=method)
    began = time.monotonic()
    try:
        reply = urllib.request.urlopen(request)
    except urllib.error.HTTPError as refusal:
        reply = refusal
    answer = reply.read()
    print(f"{time.monotonic() - began:5.2f} s  {method} {path[:80]}")
    assert reply.status == status, (reply.status, answer[:300])
    return json.loads(answer) if "json" in reply.headers.get("Content-Type", "") else answer


def upload(kind, name, files, status=201):
    archive = io.BytesIO()
    with tarfile.open(fileobj=archive, mode="w") as writer:
        for path, contents in files.items():
            member = tarfile.TarInfo(f"{name}/{path}")
            member.size = len(contents)
            writer.addfile(member, io.BytesIO(contents))
    return call("POST", f"/{kind}s?name={name}", archive.getvalue(), status)


def source_file(number, version):
    return b"".join(b"%05d %03d %d\n" % (number, line, version * (line == 0)) for line in range(200))


def project(version):
    return {f"src/{number:05}.c": source_file(number, version) for number in range(MAX_FILES)}


token = None
server = start()
try:
    token = call("POST", "/login", {"name": "lead", "password": PASSWORD})["token"]
    disk_image = bytes(range(256)) * ((MAX_BYTES - 20_480) // 256)
    upload("release", "kite-1.0", project(1))
    many = upload("folder", "many", project(2))["id"]
    large = upload("folder", "large", {"disk.img": disk_image})["id"]
    too_many = {str(number): b"" for number in range(MAX_FILES + 1)}
    assert "too_many_files" in str(upload("folder", "over", too_many, status=413))

    server.kill()
    server.wait()
    server = start()
    assert len(call("GET", f"/uploads/{many}/files")["files"]) == MAX_FILES
    assert call("GET", f"/uploads/{many}/file?path=src/19999.c") == source_file(19_999, 2)
    assert call("GET", f"/uploads/{large}/file?path=disk.img") == disk_image

    server.terminate()
    assert server.wait(30) == 0, "the server didn't stop cleanly"
finally:
    server.kill()
