#!/usr/bin/env python3
"""Several clients copy a network and merge its basins at once, on their own copies and a shared one."""
import os
import sys
from concurrent.futures import ThreadPoolExecutor

sys.path.insert(0, os.path.join(os.path.dirname(os.path.realpath(__file__)), "lib"))
from models import diked_row
from service import call, copy_of, running, upload

CLIENTS, MERGES = 10, 25


def work(client):
    own = copy_of(original)
    for n in range(MERGES):
        # Neighboring pairs go to different clients, so their merges move the same links.
        first = 2 * (n * CLIENTS + client)
        merge = {"basins": [f"b{first}", f"b{first + 1}"], "new_basin": f"m{first}"}
        for draft in [own, shared]:
            call(201, "POST", draft + "/merges", merge)
        if n % 10 == client:
            call(204, "DELETE", copy_of(shared))
    return own


def check(draft, merges):
    before, after = call(200, "GET", original), call(200, "GET", draft)
    assert after["total_area"] == before["total_area"]
    assert after["total_storage"] == before["total_storage"]
    for kind, lost in [("basins", merges), ("links", merges), ("gauges", 0)]:
        assert after["counts"][kind] == before["counts"][kind] - lost


with running():
    original = upload(diked_row(count=4_000, levels=20, steps=12))
    shared = copy_of(original)
    with ThreadPoolExecutor(CLIENTS) as pool:
        for draft in list(pool.map(work, range(CLIENTS))):
            check(draft, MERGES)
    check(shared, CLIENTS * MERGES)
