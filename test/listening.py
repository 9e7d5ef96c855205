#!/usr/bin/env python3
"""Presses Listen in Chromium, and checks when each clap sounds, how loudly, and on which side."""
import pathlib

import page
import server


def add(marks, tempo, ands=None):
    return server.add("Palmas", server.beats(marks, ands), tempo=tempo)


def open_player(tab, path):
    page.open_screen(tab, path, ".play", ["Listen"])
    tab.run("stopClock()")


def side_of(sound):
    """A pattern by itself is in the middle. Of two, the first is on the left."""
    if sound["left"] > 2 * sound["right"]:
        return "first"
    return "second" if sound["right"] > 2 * sound["left"] else "alone"


def check_sound(tab, seconds, **expected):
    """Listens for that long. Each side has its claps' marks, by the seconds since beat 1."""
    tab.click(".play")
    tab.wait_for(".play", ["Stop"])
    tab.run(f"letPass({seconds})")
    tab.click(".play")
    tab.wait_for(".play", ["Listen"])
    tab.run("letPass(3)")  # Nothing more may sound.
    sounds = sorted(tab.run("heard()"), key=lambda sound: sound["at"])

    # Beat 1 may be silent, so it's placed by the first clap. It has to come just after the press.
    beat_1 = sounds[0]["at"] - min(min(claps) for claps in expected.values())
    assert 0 <= beat_1 < 0.1, f"the first clap came {sounds[0]['at']:.3f} s after the press"
    assert {side_of(sound) for sound in sounds} == set(expected), sounds

    for side, claps in expected.items():
        own = [sound for sound in sounds if side_of(sound) == side]
        times = [round(sound["at"] - beat_1, 3) for sound in own]
        assert times == list(claps), f"{side}: claps at {times}, and not {list(claps)}"

        energies = [(claps[at], sound["left"] + sound["right"]) for at, sound in zip(times, own)]
        accents, softs = ([energy for mark, energy in energies if mark == kind] for kind in "Xo")
        assert min(accents) > 2 * max(softs), f"{side}: the accents aren't louder in {energies}"


def check_one_pattern(tab):
    id = add(".oXo", 150)
    for path in [f"/patterns/{id}", f"/patterns/{id}/edit"]:
        open_player(tab, path)
        check_sound(tab, 3, alone={0.4: "o", 0.8: "X", 1.2: "o", 2.0: "o", 2.4: "X", 2.8: "o"})

    for tempo, seconds, claps in [
        (40, 8, {1.5: "o", 3.0: "X", 4.5: "o", 7.5: "o"}),
        (400, 0.85, {0.15: "o", 0.3: "X", 0.45: "o", 0.75: "o"}),
    ]:
        open_player(tab, f"/patterns/{id}")
        tab.slide("[aria-label=Tempo]", tempo)
        tab.wait_for(".player small", [f"{tempo} a minute"])
        check_sound(tab, seconds, alone=claps)


def check_ands(tab):
    id = add("X.o.", 150, ands=".o.X")
    for path in [f"/patterns/{id}", f"/patterns/{id}/edit"]:
        open_player(tab, path)
        check_sound(tab, 1.7, alone={0: "X", 0.6: "o", 0.8: "o", 1.4: "X", 1.6: "X"})

    # Each of these is stopped between a beat and its and.
    id = add("Xo", 150, ands="oX")
    for tempo, seconds, claps in [
        (40, 3.3, {0: "X", 0.75: "o", 1.5: "o", 2.25: "X", 3.0: "X"}),
        (400, 0.35, {0: "X", 0.075: "o", 0.15: "o", 0.225: "X", 0.3: "X"}),
    ]:
        open_player(tab, f"/patterns/{id}")
        tab.slide("[aria-label=Tempo]", tempo)
        tab.wait_for(".player small", [f"{tempo} a minute"])
        check_sound(tab, seconds, alone=claps)

    open_player(tab, f"/together?first={id}&second={add('..', 100, ands='Xo')}")
    check_sound(tab, 0.7, first={0: "X", 0.2: "o", 0.4: "o", 0.6: "X"}, second={0.2: "X", 0.6: "o"})


def check_ands_as_the_tempo_changes(tab):
    open_player(tab, f"/patterns/{add('XX', 150, ands='oo')}")
    tab.click(".play")
    tab.wait_for(".play", ["Stop"])
    tab.run("letPass(0.1)")
    tab.slide("[aria-label=Tempo]", 160)
    tab.run("letPass(0.75)")
    sounds = tab.run("heard()")
    times = [round(sound["at"] - sounds[0]["at"], 4) for sound in sounds]
    assert times == [0, 0.2, 0.4, 0.5875, 0.775], times


def check_two_together(tab):
    first = add("X.o.", 150)
    open_player(tab, f"/together?first={first}&second={add('Xo..', 100)}")
    check_sound(tab, 1.4, first={0: "X", 0.8: "o"}, second={0: "X", 0.4: "o"})

    open_player(tab, f"/together?first={first}&second={first}&half=true")
    check_sound(tab, 1.4, first={0: "X", 0.8: "o"}, second={0.2: "X", 1.0: "o"})

    # The second's last and comes round to the first beat.
    open_player(tab, f"/together?first={first}&second={add('o...', 100, ands='.o.X')}&half=true")
    check_sound(tab, 1.4, first={0: "X", 0.8: "o"}, second={0: "X", 0.2: "o", 0.8: "o"})

    # Three beats against four, with the second coming in on beat 2.
    open_player(tab, f"/together?first={first}&second={add('Xo.', 100)}&delay=1")
    check_sound(
        tab,
        5,
        first={0: "X", 0.8: "o", 1.6: "X", 2.4: "o", 3.2: "X", 4.0: "o", 4.8: "X"},
        second={0.4: "X", 0.8: "o", 1.6: "X", 2.0: "o", 2.8: "X", 3.2: "o", 4.0: "X", 4.4: "o"},
    )


def check_changes_while_playing(tab):
    """From the next beat on, the claps follow the slider, and the second pattern's new place."""
    id = add("X.", 150)
    open_player(tab, f"/together?first={id}&second={id}")
    tab.click(".play")
    tab.wait_for(".play", ["Stop"])
    tab.run("letPass(0.6)")
    tab.slide("[aria-label=Tempo]", 60)
    tab.click("[aria-label='Come in later']")
    tab.run("letPass(3.5)")
    sounds = tab.run("heard()")[2:]
    claps = [(round(sound["at"] - sounds[0]["at"], 3), side_of(sound)) for sound in sounds]
    assert claps == [(0, "first"), (1, "second"), (2, "first"), (3, "second")], claps


page.skip_without_chromium("There's no Chromium to listen in.")
with server.running(), page.signed_in_tab() as tab:
    tab.send("Page.enable")
    tab.send("Page.addScriptToEvaluateOnNewDocument", source=pathlib.Path(__file__).with_name("ears.js").read_text())
    check_one_pattern(tab)
    check_ands(tab)
    check_ands_as_the_tempo_changes(tab)
    check_two_together(tab)
    check_changes_while_playing(tab)
