#!/usr/bin/env python3
"""A large merge is quick, even if Postgres has so far only seen small networks."""
import os
import sys
import time

sys.path.insert(0, os.path.join(os.path.dirname(os.path.realpath(__file__)), "lib"))
from service import call, copy_of, row_of_basins, running, sql, upload

BASINS = 30_000


def use_small_networks():
    for _ in range(6):
        draft = copy_of(upload(row_of_basins(count=5, levels=1, steps=1)))
        call(201, "POST", draft + "/merges", {"basins": ["b0", "b1"], "new_basin": "new"})
        call(200, "GET", draft + "/trace/new")
        call(204, "DELETE", draft)


with running():
    use_small_networks()
    sql("vacuum analyze")
    use_small_networks()  # Postgres keeps a statement's plan once it has run five times.

    model = row_of_basins(count=BASINS, levels=1, steps=1)
    started = time.monotonic()
    draft = copy_of(upload(model))
    allowed = 4 * (time.monotonic() - started)

    started = time.monotonic()
    call(201, "POST", draft + "/merges", {"basins": [f"b{n}" for n in range(BASINS * 2 // 3)], "new_basin": "new"})
    took = time.monotonic() - started
    assert took < allowed, f"the merge took {took:.0f} s, and may take {allowed:.0f} s"
