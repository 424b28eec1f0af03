#!/usr/bin/env python3
"""Coarsens models of the largest size, in the shapes that cost the most, under the longest prefix.

It needs PROGRAM, PORT, URL and an empty database in DATABASE_URL, as the scripts in test/ do.
"""
import itertools
import os
import sys

sys.path.insert(0, os.path.join(os.path.dirname(os.path.realpath(__file__)), "../test/lib"))
from checks import coarsen
from models import CHANNEL, DIKE, channels_along, diked_row, linked_basins
from service import call, copy_of, running, upload


def names(count):
    return [f"{n:x}" for n in range(count)]


def pairs_of(ids):
    return [(a, b, CHANNEL) for a, b in zip(ids[::2], ids[1::2])]


def check(model, basins_after, refusals, slivers=0, **limits):
    draft = copy_of(upload(model))
    for _ in range(2):
        report = coarsen(draft, {"prefix": "c" * 50, "target_basins": 1, **limits})
        assert len(report.get("slivers", [])) == slivers
        assert (report["basins_after"], len(report["refusals"])) == (basins_after, refusals)
    assert call(200, "GET", draft)["dropped_refusals"] == 2 * max(refusals - 10_000, 0)


with running():
    # The most merges, and then the most neighbors.
    ids = names(190_000)
    check(linked_basins(ids, pairs_of(ids)), 95_000, 0)
    ids = names(140_000)
    check(linked_basins(ids, [(ids[0], other, CHANNEL) for other in ids[1:]]), 1, 0)

    # One basin takes in the most slivers. Then the most are made, and the most are left as they were.
    check(linked_basins(ids, [(ids[0], other, CHANNEL) for other in ids[1:]]), 1, 0, max_area=2, min_area=2)
    ids = names(190_000)
    check(linked_basins(ids, pairs_of(ids)), 95_000, 0, slivers=95_000, max_area=3, min_area=3)
    check(linked_basins(names(305_000), []), 305_000, 0, slivers=305_000, max_area=2, min_area=2)

    # The most refusals, each between two new basins.
    ids = names(1_340)
    dikes = [(a, b, DIKE) for a, b in itertools.combinations(ids[::2], 2)]
    check(linked_basins(ids, pairs_of(ids) + dikes), 670, len(dikes))

    # The group that has nearly all of the links is the least at every step.
    ids = names(46)
    model = linked_basins(ids, [("0", "1", CHANNEL)] * 300_000 + channels_along(ids))
    for n, basin in enumerate(model["basins"]):
        basin["area"] = 2**n / 100
    check(model, 1, 0)

    # Many merges, beside a long list that no basin owns.
    ids = names(90_000)
    scenarios = [{"id": id, "step_minutes": 1, "steps": 1} for id in names(220_000)]
    check({**linked_basins(ids, pairs_of(ids)), "scenarios": scenarios}, 45_000, 0)

    gauges = [{"id": id, "basin": "0"} for id in names(600_000)]
    check({**linked_basins(names(2), pairs_of(names(2))), "gauges": gauges}, 1, 0)
    check(diked_row(count=4, levels=250_000, steps=0), 2, 1)
    check(diked_row(count=8, levels=1, steps=1_000_000), 2, 1)
