"""Starts the built server and calls it as the lead, for the scripts beside this file."""
import io
import json
import os
import subprocess
import tarfile
import time
import urllib.error
import urllib.request

PASSWORD = "a long password"
token = None


def start():
    settings = dict(os.environ, LEAD_NAME="lead", LEAD_PASSWORD=PASSWORD)
    process = subprocess.Popen([os.environ["PROGRAM"]], env=settings, stdout=subprocess.PIPE)
    assert process.stdout.readline(), "the server didn't start"
    return process


def log_in():
    global token
    token = call("POST", "/login", {"name": "lead", "password": PASSWORD})["token"]


def volunteer_session():
    code = call("POST", "/invitations", {"name": "val", "role": "volunteer"}, status=201)["code"]
    call("POST", "/join", {"code": code, "password": PASSWORD})
    return call("POST", "/login", {"name": "val", "password": PASSWORD})["token"]


def call(method, path, body=None, status=200, key=None, session=None):
    headers = {"Authorization": f"Bearer {session or token}"} if token else {}
    if key:
        headers["Idempotency-Key"] = key
    if isinstance(body, dict):
        body, headers["Content-Type"] = json.dumps(body).encode(), "application/json"
    request = urllib.request.Request(os.environ["URL"] + path, body, headers, method=method)
    began = time.monotonic()
    try:
        reply = urllib.request.urlopen(request)
    except urllib.error.HTTPError as refusal:
        reply = refusal
    answer = reply.read()
    seconds = time.monotonic() - began
    if seconds > 0.1:
        print(f"{seconds:5.2f} s  {method} {path}")
    assert reply.status == status, (reply.status, answer[:300])
    return json.loads(answer) if "json" in reply.headers.get("Content-Type", "") else answer


def packed(name, files):
    archive = io.BytesIO()
    with tarfile.open(fileobj=archive, mode="w") as writer:
        folder = tarfile.TarInfo(name)
        folder.type = tarfile.DIRTYPE
        writer.addfile(folder)
        for path, contents in files.items():
            member = tarfile.TarInfo(f"{name}/{path}")
            member.size = len(contents)
            writer.addfile(member, io.BytesIO(contents))
    return archive.getvalue()


def ignore(patterns):
    call("PUT", "/ignored", {"patterns": patterns}, status=204)


def upload(kind, name, files, status=201, key=None):
    return call("POST", f"/{kind}s?name={name}", packed(name, files), status, key)
