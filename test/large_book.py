#!/usr/bin/env python3
"""Fills the built server with a far larger book than a troupe would write, and checks its matches.

There are 1,000 patterns of the greatest length, and 60 of them are one cycle with the longest
notes, since the director's decisions send a whole cycle back to the server.
"""
import http.cookiejar
import json
import os
import random
import subprocess
import time
import urllib.error
import urllib.request
import uuid

URL = os.environ["URL"]
ADMIN = {"email": "admin@example.com", "password": "a-password-for-this-test"}
browser = urllib.request.build_opener(
    urllib.request.ProxyHandler({}), urllib.request.HTTPCookieProcessor(http.cookiejar.CookieJar())
)


def call(export, **arguments):
    headers = {"Content-Type": "application/json", "Origin": URL, "Idempotency-Key": str(uuid.uuid4())}
    body = json.dumps(arguments, ensure_ascii=False).encode()
    try:
        with browser.open(urllib.request.Request(f"{URL}/_calls/{export}", body, headers), timeout=30) as reply:
            return json.loads(reply.read() or "null")
    except urllib.error.HTTPError as refusal:
        raise SystemExit(f"{export} got {refusal.code}: {refusal.read()[:300]}")


def wait_for_server():
    for _ in range(200):
        try:
            return browser.open(f"{URL}/healthz", timeout=5).close()
        except OSError:
            time.sleep(0.1)
    raise SystemExit("the server didn't start")


def add(beats, notes=""):
    details = {"name": "Palmas", "palo": "other", "teacher": "Manuela", "beats": beats, "notes": notes}
    return call("patterns/add", details=details)


def fill_and_check():
    call("account/sign_in", **ADMIN)
    chance = random.Random(1)
    cycles = [chance.choices(["silent", "soft", "accented"], k=32) for _ in range(941)]
    for beats in cycles[1:]:
        add(beats)
    popular = [add(cycles[0][i % 32:] + cycles[0][:i % 32], "👏" * 1000) for i in range(60)]

    started = time.monotonic()
    assert call("decisions/waiting_count") == 59
    print(f"Finding the matches among 1,000 patterns took {time.monotonic() - started:.2f} s.")

    for id in popular[1:]:
        cycle = call("decisions/cycle_of", id=id)
        call("decisions/link", id=id, family_id=cycle["families"][0]["id"], seen=cycle, reason="")

    [cycle] = call("decisions/list")["cycles"]
    assert [[entry["id"] for entry in family["entries"]] for family in cycle["families"]] == [popular]
    assert len(call("patterns/list")) == 1000


settings = {**os.environ, "ADMIN_EMAIL": ADMIN["email"], "ADMIN_PASSWORD": ADMIN["password"]}
server = subprocess.Popen([os.environ["PROGRAM"]], env=settings, stderr=subprocess.DEVNULL)
try:
    wait_for_server()
    fill_and_check()
finally:
    server.terminate()
    server.wait()
