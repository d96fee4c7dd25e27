"""Starts the built server and calls it as the lead, for the scripts here and in slow/."""
import contextlib
import io
import json
import os
import subprocess
import tarfile
import tempfile
import time
import urllib.error
import urllib.request

PASSWORD = "a long password"
server = None
token = None


def start():
    global server
    settings = dict(os.environ, LEAD_NAME="lead", LEAD_PASSWORD=PASSWORD)
    server = subprocess.Popen([os.environ["PROGRAM"]], env=settings, stdout=subprocess.PIPE)
    assert server.stdout.readline(), "the server didn't start"


def kill():
    server.kill()
    server.wait()


def stop():
    server.terminate()
    assert server.wait(30) == 0, "the server didn't stop cleanly"


def restart():
    kill()
    start()


@contextlib.contextmanager
def serving():
    """Runs the server on new data, with the lead signed in. The defaults are for a script that's run by
    hand from the project's top, since `stet test` sets PROGRAM, PORT and URL."""
    os.environ.setdefault("PROGRAM", "tmp/main")
    port = os.environ.setdefault("PORT", "8091")
    os.environ.setdefault("URL", f"http://127.0.0.1:{port}")
    with tempfile.TemporaryDirectory() as folder:
        os.environ["DATA"] = f"{folder}/data"
        start()
        try:
            log_in()
            yield
        finally:
            kill()


def log_in():
    global token
    token = call("POST", "/login", {"name": "lead", "password": PASSWORD})["token"]


def volunteer_session():
    code = call("POST", "/invitations", {"name": "val", "role": "volunteer"}, status=201)["code"]
    call("POST", "/join", {"code": code, "password": PASSWORD})
    return call("POST", "/login", {"name": "val", "password": PASSWORD})["token"]


def call(method, path, body=None, status=200, key=None, session=None):
    headers = {"Authorization": f"Bearer {session or token}"} if token else {}
    if key:
        headers["Idempotency-Key"] = key
    if isinstance(body, dict):
        body, headers["Content-Type"] = json.dumps(body).encode(), "application/json"
    request = urllib.request.Request(os.environ["URL"] + path, body, headers, method=method)
    began = time.monotonic()
    try:
        reply = urllib.request.urlopen(request)
    except urllib.error.HTTPError as refusal:
        reply = refusal
    answer = reply.read()
    seconds = time.monotonic() - began
    if seconds > 0.1:
        print(f"{seconds:5.2f} s  {method} {path}")
    assert reply.status == status, (reply.status, answer[:300])
    return json.loads(answer) if "json" in reply.headers.get("Content-Type", "") else answer


def packed(name, files):
    archive = io.BytesIO()
    with tarfile.open(fileobj=archive, mode="w") as writer:
        folder = tarfile.TarInfo(name)
        folder.type = tarfile.DIRTYPE
        writer.addfile(folder)
        for path, contents in files.items():
            member = tarfile.TarInfo(f"{name}/{path}")
            member.size = len(contents)
            writer.addfile(member, io.BytesIO(contents))
    return archive.getvalue()


def ignore(patterns):
    call("PUT", "/ignored", {"patterns": patterns}, status=204)


def upload(kind, name, files, status=201, key=None):
    return call("POST", f"/{kind}s?name={name}", packed(name, files), status, key)
