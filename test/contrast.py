#!/usr/bin/env python3
"""Turns on forced colors in Chromium, and reads the claps back from pictures of the screens."""
import json
import pathlib

import page
import server

SOLEA, SEGUIRIYA = "ooXooXoXoXoX", "X.X.X..X..X."
EYES = pathlib.Path(__file__).with_name("eyes.js").read_text()


def look_at(tab, path, heading):
    page.open_screen(tab, path, "h1", [heading])
    tab.run("document.getAnimations().forEach(it => it.finish())")
    look_again(tab)


def look_again(tab):
    screenshot = tab.send("Page.captureScreenshot")["data"]
    tab.run(f"{EYES}; lookAt({json.dumps(screenshot)})")


def expect_claps(tab, selector, expected):
    seen = tab.run(f"clapsIn({json.dumps(selector)})")
    assert seen == expected, f"{selector} looks like {seen!r}, and not {expected!r}"


def expect_lines(tab, shared, unfilled):
    """The score's shared accents and unfilled beats are outlined as the figures above it are."""
    expected = ["solid" if beat in shared else "broken" if beat in unfilled else "none" for beat in range(1, 13)]
    assert (seen := tab.run("linesAround('.score li')")) == expected, f"the score has {seen}"
    assert tab.run("linesAround('.findings > div')") == ["solid", "broken"]


def check_the_seguiriya(tab, solea, seguiriya):
    look_at(tab, "/", "The book")
    expect_claps(tab, "[aria-label='The beats of Seguiriya'] .mark", SEGUIRIYA)
    expect_claps(tab, "[aria-label='The beats of Soleá'] .mark", SOLEA)
    expect_claps(tab, ".legend .mark", "Xo.")

    look_at(tab, f"/patterns/{seguiriya}/edit", "Change “Seguiriya”")
    expect_claps(tab, ".pad .mark", SEGUIRIYA)

    look_at(tab, f"/together?first={solea}&second={seguiriya}", "Lay two together")
    expect_claps(tab, ".score .first-voice .mark", SOLEA)
    expect_claps(tab, ".score .second-voice .mark", SEGUIRIYA)
    expect_lines(tab, shared=[3, 8], unfilled=[])

    look_at(tab, f"/together?first={seguiriya}&second={seguiriya}", "Lay two together")
    expect_lines(tab, shared=[1, 3, 5, 8, 11], unfilled=[2, 4, 6, 7, 9, 10, 12])


def check_every_mark(tab, first, second):
    """Whatever a screen draws as a clap has to look like that clap, and no other."""
    for path, heading in [
        ("/", "The book"),
        ("/matches", "Matches"),
        ("/new", "Write down a pattern"),
        (f"/patterns/{first}", "Every beat"),
        (f"/patterns/{first}/edit", "Change “Every beat”"),
        (f"/together?first={first}&second={second}&delay=1", "Lay two together"),
        (f"/together?first={first}&second={second}&half=true", "Lay two together"),
    ]:
        look_at(tab, path, heading)
        classes = tab.run("[...document.querySelectorAll('.mark')].map(it => [...it.classList])")
        drawn = "".join(mark for names in classes for mark, clap in server.MARKS.items() if clap in names)
        assert set(drawn) == set("Xo."), f"{path} only has {drawn}"
        expect_claps(tab, ".mark", drawn)

        cells = tab.texts(".score li .sr-only")
        lines = ["solid" if "shared accent" in it else "broken" if "nobody claps" in it else "none" for it in cells]
        assert (seen := tab.run("linesAround('.score li')")) == lines, f"{path} has {seen} for {cells}"


def check_the_sounding_beat(tab, id):
    look_at(tab, f"/patterns/{id}", "Seguiriya")
    tab.run("document.querySelectorAll('.strip li')[1].classList.add('sounding')")
    look_again(tab)
    assert tab.run("linesAround('.stage .strip li:nth-child(even)')") == ["solid"] + ["none"] * 5


def set_theme(tab, scheme, width):
    features = {"forced-colors": "active", "prefers-color-scheme": scheme}
    tab.send("Emulation.setEmulatedMedia", features=[{"name": name, "value": it} for name, it in features.items()])
    tab.send("Emulation.setDeviceMetricsOverride", width=width, height=2400, deviceScaleFactor=2, mobile=False)


page.skip_without_chromium("There's no Chromium to look in.")
with server.running(), page.signed_in_tab() as tab:
    solea, seguiriya = server.add("Soleá", server.beats(SOLEA)), server.add("Seguiriya", server.beats(SEGUIRIYA))
    every_beat = list(server.BEATS)
    first, second = server.add("Every beat", every_beat), server.add("From its third", every_beat[2:] + every_beat[:2])
    for scheme in ["light", "dark"]:
        for width in [390, 1280]:
            set_theme(tab, scheme, width)
            check_every_mark(tab, first, second)
        check_the_seguiriya(tab, solea, seguiriya)
        check_the_sounding_beat(tab, seguiriya)
