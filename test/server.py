"""Starts the built server for a script, and calls it as the page would."""
import contextlib
import http.cookiejar
import json
import os
import subprocess
import tempfile
import time
import urllib.error
import urllib.request
import uuid

URL = os.environ["URL"]
ADMIN = {"email": "admin@example.com", "password": "a-password-for-this-test"}
cookies = http.cookiejar.CookieJar()
browser = urllib.request.build_opener(urllib.request.ProxyHandler({}), urllib.request.HTTPCookieProcessor(cookies))


def post(export, **arguments):
    headers = {"Content-Type": "application/json", "Origin": URL, "Idempotency-Key": str(uuid.uuid4())}
    body = json.dumps(arguments, ensure_ascii=False).encode()
    try:
        with browser.open(urllib.request.Request(f"{URL}/_calls/{export}", body, headers), timeout=30) as reply:
            return reply.read()
    except urllib.error.HTTPError as refusal:
        raise SystemExit(f"{export} got {refusal.code}: {refusal.read()[:300]}")


def call(export, **arguments):
    return json.loads(post(export, **arguments) or "null")


def wait_for_server():
    for _ in range(200):
        try:
            return browser.open(f"{URL}/healthz", timeout=5).close()
        except OSError:
            time.sleep(0.1)
    raise SystemExit("the server didn't start")


MARKS = {".": "silent", "o": "soft", "X": "accented"}
CLAPS = list(MARKS.values())


def beat(on_beat, on_and):
    """Names a beat by its own clap and its and's."""
    return on_beat if on_and == "silent" else f"{on_beat}_and_{on_and}"


BEATS = {beat(on_beat, on_and): (on_beat, on_and) for on_beat in CLAPS for on_and in CLAPS}


def beats(marks, ands=None):
    """Reads beats that are written as "X.o", and their ands, which are silent if they're left out."""
    return [beat(MARKS[on_beat], MARKS[on_and]) for on_beat, on_and in zip(marks, ands or "." * len(marks))]


def add(name, beats, notes="", tempo=150):
    details = {"name": name, "palo": "other", "teacher": "Manuela", "beats": beats, "notes": notes, "tempo": tempo}
    return call("patterns/add", details=details)


@contextlib.contextmanager
def timed(what):
    started = time.monotonic()
    yield
    print(f"{what} took {time.monotonic() - started:.2f} s.")


@contextlib.contextmanager
def running():
    """Runs the server on an empty book, with the admin signed in."""
    with tempfile.TemporaryDirectory(dir=".") as folder:
        settings = {"ADMIN_EMAIL": ADMIN["email"], "ADMIN_PASSWORD": ADMIN["password"], "DATA": f"{folder}/data"}
        server = subprocess.Popen([os.environ["PROGRAM"]], env={**os.environ, **settings}, stderr=subprocess.DEVNULL)
        try:
            wait_for_server()
            call("account/sign_in", **ADMIN)
            yield
        finally:
            server.terminate()
            server.wait()
