#!/usr/bin/env python3
"""Fills the built server with a far larger book than a troupe would write, and checks its matches.

There are 1,000 patterns of the greatest length, with ands, and 60 of them are one cycle with the longest
notes, since the director's decisions send a whole cycle back to the server. Then it goes through
each screen in Chromium, and prints how long that took.
"""
import math
import random

import page
import server
from server import BEATS, URL, add, call, timed


def names(numbers):
    return [f"Palmas {number:03}" for number in numbers]


def fill_and_check(cycles):
    for name, beats in zip(names(range(1, 941)), cycles[1:]):
        add(name, beats)
    popular = [add("Popular", cycles[0][i % 32:] + cycles[0][:i % 32], "👏" * 1000) for i in range(60)]

    with timed("Finding the matches among 1,000 patterns"):
        assert call("decisions/waiting_count") == 59

    for id in popular[1:]:
        cycle = call("decisions/cycle_of", id=id)
        call("decisions/link", id=id, family_id=cycle["families"][0]["id"], seen=cycle, reason="")

    [cycle] = call("decisions/list")["cycles"]
    assert [[entry["id"] for entry in family["entries"]] for family in cycle["families"]] == [popular]
    assert len(call("patterns/list")) == 1000


def figures(first, second, half_beats_later=0):
    """Counts the shared accents, the unfilled beats and the unfilled ands, half a beat at a time."""
    above, below = ([clap for beat in beats for clap in BEATS[beat]] for beats in (first, second))
    span = math.lcm(len(above), len(below))
    pairs = [(above[i % len(above)], below[(i - half_beats_later) % len(below)]) for i in range(span)]
    gap = ("silent", "silent")
    return [str(total) for total in (pairs.count(("accented", "accented")), pairs[::2].count(gap), pairs[1::2].count(gap))]


def check_reading(tab, cycles):
    with timed("Opening the book"):
        tab.visit(URL)
        tab.wait_for("article h3", names(range(1, 31)))
    assert tab.texts("#book-top p") == ["1,000 patterns, each as it was taught"]

    with timed("Searching it"):
        tab.type("[type=search]", "popular")
        tab.wait_for("article .badge", ["60 variants"])

    ids = [entry["id"] for entry in call("patterns/list")]
    with timed("Opening a pattern with 59 variants"):
        tab.visit(f"{URL}/patterns/{ids[-1]}")
        tab.wait_for(".entry .badge", ["Variant"] * 59)

    with timed("Laying two together"):
        tab.visit(f"{URL}/together?first={ids[0]}&second={ids[939]}")
        tab.wait_for(".findings .total", figures(cycles[1], cycles[940]))

    with timed("Picking another"):
        tab.type(".picker input", "palmas 777")
        tab.wait_for("[role=option] strong", names([777]))

    with timed("Finding a match as it's written down"):
        tab.visit(f"{URL}/patterns/{ids[-1]}/edit")
        tab.wait_for(".known h3", ["Popular"] * 59)


def check_longest_span(tab, cycles):
    first, second = cycles[0], cycles[1][:31]
    path = f"/together?first={add('Thirty-two', first)}&second={add('Thirty-one', second)}"
    with timed("Laying 32 beats against 31"):
        tab.visit(URL + path)
        tab.wait_for(".findings .total", figures(first, second))

    page.wait_for_script(tab)
    assert tab.texts(".play") == ["Listen"]
    with timed("Bringing the second in half a beat later"):
        tab.click("[role=switch]")
        tab.wait_for(".findings .total", figures(first, second, 1))

    rows = [[f"Beat {delay + 1}&", *figures(first, second, 2 * delay + 1)] for delay in range(31)]
    tab.wait_for(".starts tbody tr > *", [cell for row in rows for cell in row])


def check_deciding(tab, cycles):
    for beats in cycles[1:501]:
        add("Recount", beats[1:] + beats[:1])

    with timed("Opening 500 more that are waiting"):
        tab.visit(f"{URL}/matches")
        tab.wait_for("#open .group:not(.waiting) h3", names(range(1, 31)))
    tab.wait_for("nav .badge", ["500 waiting"])

    with timed("Deciding on one"):
        tab.click("[aria-label^='Keep apart']")
        tab.wait_for("#open .group:not(.waiting) h3", names(range(2, 32)))
    tab.wait_for("nav .badge", ["499 waiting"])


def check_correcting(tab):
    book = call("patterns/list")
    page.open_screen(tab, f"/patterns/{book[0]['id']}/edit", "h1", ["Change “Palmas 001”"])
    assert tab.texts(".play") == ["Listen"]
    with timed("Offering to correct a teacher"):
        tab.run("document.querySelector('#teacher').select()")
        tab.type("#teacher", "La Tati")
        tab.wait_for("label:has([name=also_correct])", ["Also correct 1,501 other patterns that credit “Manuela”"])

    with timed("Correcting her on every pattern"):
        tab.click("[name=also_correct]")
        tab.click("form .primary")
        tab.wait_for("h1", ["Palmas 001"])
    assert "The teacher is now “La Tati” on 1,502 patterns" in tab.texts("[data-kind]")[0]
    assert call("patterns/list") == [{**it, "details": {**it["details"], "teacher": "La Tati"}} for it in book]


def check_page(cycles):
    page.skip_without_chromium("The server passed, but there's no Chromium to try the page in.")
    with page.signed_in_tab() as tab:
        check_reading(tab, cycles)
        check_deciding(tab, cycles)
        check_longest_span(tab, cycles)
        check_correcting(tab)


with server.running():
    chance = random.Random(1)
    drawn = [chance.choices(list(BEATS), k=32) for _ in range(941)]
    fill_and_check(drawn)
    check_page(drawn)
