#!/usr/bin/env python3
"""Checks that one member who adds thousands of patterns can't stop the server from answering.

No call that reads the book may cost much more than sending the book does, whatever is in it. That
is the yardstick, and not a number of seconds, so that a slow machine passes too. At these sizes,
a call that compares every pair of patterns costs hundreds of times as much.
"""
import random
import time
from concurrent.futures import ThreadPoolExecutor

import server
from server import add, call

MOST_COST = 40  # times the cost of sending the book
chance = random.Random(1)


def any_beats(count):
    return chance.choices(list(server.BEATS), k=count)


def rotated(beats):
    shift = chance.randrange(len(beats))
    return beats[shift:] + beats[:shift]


def rotations_of(cycles, size):
    return [rotated(cycles[i % len(cycles)]) for i in range(size)]


def waiting_in(book):
    """One pattern of each cycle doesn't wait."""
    cycles = {min(tuple(beats[i:] + beats[:i]) for i in range(len(beats))) for beats in book}
    return len(book) - len(cycles)


def seconds_for(export, **arguments):
    """Gives the best of three tries, since the machine may be busy with other tests."""
    def one_try():
        started = time.monotonic()
        server.post(export, **arguments)
        return time.monotonic() - started

    return min(one_try() for _ in range(3))


def seconds_to_correct(id, size):
    """Gives the best of three corrections, each of which changes the whole book."""
    def one_try(teacher):
        seen = call("patterns/own", id=id)
        seen["claps"] = [{name: seen.pop(name) for name in ["beats", "first_number"]}]
        started = time.monotonic()
        assert call("patterns/correct_teacher", id=id, seen=seen, revised={**seen, "teacher": teacher}) == size
        return time.monotonic() - started

    return min(one_try(teacher) for teacher in ["La Tatti", "La Tati", "Concha"])


def check(kind, book):
    with server.running():
        with ThreadPoolExecutor(8) as callers:
            last_id = list(callers.map(lambda beats: add("Palmas", beats), book))[-1]

        assert call("decisions/waiting_count") == waiting_in(book)
        yardstick = seconds_for("patterns/list")
        for export, arguments in [
            ("decisions/waiting_count", {}),
            ("decisions/list", {}),
            ("decisions/cycle_of", {"id": last_id}),
            ("patterns/one", {"id": last_id}),
        ]:
            cost = seconds_for(export, **arguments) / yardstick
            print(f"With {kind}, {export} cost {cost:.1f} times as much as sending the book.")
            assert cost <= MOST_COST

        cost = seconds_to_correct(last_id, len(book)) / yardstick
        print(f"With {kind}, correcting every teacher cost {cost:.1f} times as much as sending the book.")
        assert cost <= MOST_COST


check("no matches", [any_beats(32) for _ in range(20_000)])
check("pairs that are nearly alike", rotations_of([["soft"] * 20 + any_beats(12) for _ in range(4_000)], 8_000))
check("only one cycle", rotations_of([any_beats(32)], 8_000))
