#!/usr/bin/env python3
"""Checks that one member who adds thousands of patterns can't stop the server from answering."""
import random
from concurrent.futures import ThreadPoolExecutor

import server
from server import add, call

SIZE = 20_000

with server.running():
    chance = random.Random(1)
    book = [chance.choices(["silent", "soft", "accented"], k=32) for _ in range(SIZE)]
    with ThreadPoolExecutor(8) as callers:
        list(callers.map(lambda beats: add("Palmas", beats), book))

    assert call("decisions/waiting_count") == 0
