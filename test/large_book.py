#!/usr/bin/env python3
"""Fills the built server with a far larger book than a troupe would write, and checks its matches.

There are 1,000 patterns of the greatest length, and 60 of them are one cycle with the longest
notes, since the director's decisions send a whole cycle back to the server. Then it goes through
each screen in Chromium, and prints how long that took.
"""
import os
import random

import chromium
import server
from server import URL, add, call, cookies, timed


def names(numbers):
    return [f"Palmas {number:03}" for number in numbers]


def fill_and_check(cycles):
    for name, beats in zip(names(range(1, 941)), cycles[1:]):
        add(name, beats)
    popular = [add("Popular", cycles[0][i % 32:] + cycles[0][:i % 32], "👏" * 1000) for i in range(60)]

    with timed("Finding the matches among 1,000 patterns"):
        assert call("decisions/waiting_count") == 59

    for id in popular[1:]:
        cycle = call("decisions/cycle_of", id=id)
        call("decisions/link", id=id, family_id=cycle["families"][0]["id"], seen=cycle, reason="")

    [cycle] = call("decisions/list")["cycles"]
    assert [[entry["id"] for entry in family["entries"]] for family in cycle["families"]] == [popular]
    assert len(call("patterns/list")) == 1000


def check_reading(tab, cycles):
    with timed("Opening the book"):
        tab.visit(URL)
        tab.wait_for("article h3", names(range(1, 31)))
    assert tab.texts("#book-top p") == ["1,000 patterns, each as it was taught"]

    with timed("Searching it"):
        tab.type("[type=search]", "popular")
        tab.wait_for("article .badge", ["60 variants"])

    ids = [entry["id"] for entry in call("patterns/list")]
    with timed("Opening a pattern with 59 variants"):
        tab.visit(f"{URL}/patterns/{ids[-1]}")
        tab.wait_for(".entry .badge", ["Variant"] * 59)

    with timed("Laying two together"):
        tab.visit(f"{URL}/together?first={ids[0]}&second={ids[939]}")
        pairs = list(zip(cycles[1], cycles[940]))
        tab.wait_for(".findings .total", [str(pairs.count((beat, beat))) for beat in ["accented", "silent"]])

    with timed("Picking another"):
        tab.type(".picker input", "palmas 777")
        tab.wait_for("[role=option] strong", names([777]))

    with timed("Finding a match as it's written down"):
        tab.visit(f"{URL}/patterns/{ids[-1]}/edit")
        tab.wait_for(".known h3", ["Popular"] * 59)


def check_deciding(tab, cycles):
    for beats in cycles[1:501]:
        add("Recount", beats[1:] + beats[:1])

    with timed("Opening 500 more that are waiting"):
        tab.visit(f"{URL}/matches")
        tab.wait_for("#open .group:not(.waiting) h3", names(range(1, 31)))
    tab.wait_for("nav .badge", ["500 waiting"])

    with timed("Deciding on one"):
        tab.click("[aria-label^='Keep apart']")
        tab.wait_for("#open .group:not(.waiting) h3", names(range(2, 32)))
    tab.wait_for("nav .badge", ["499 waiting"])


def check_page(cycles):
    if not chromium.PATH:
        with open(os.environ["SKIP_FILE"], "w") as reason:
            return reason.write("The server passed, but there's no Chromium to try the page in.")

    with chromium.Tab(os.path.abspath("profile")) as tab:
        for cookie in cookies:
            tab.send("Network.setCookie", name=cookie.name, value=cookie.value, url=URL)
        check_reading(tab, cycles)
        check_deciding(tab, cycles)


with server.running():
    chance = random.Random(1)
    drawn = [chance.choices(["silent", "soft", "accented"], k=32) for _ in range(941)]
    fill_and_check(drawn)
    check_page(drawn)
