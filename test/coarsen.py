#!/usr/bin/env python3
"""Coarsens a region of 5,000 basins in seconds, a row of 100,000, and a lake with 50,000 slivers."""
import os
import random
import sys

sys.path.insert(0, os.path.join(os.path.dirname(os.path.realpath(__file__)), "lib"))
from checks import coarsen
from models import CHANNEL, DIKE, channels_along, linked_basins
from service import copy_of, running, upload
from timing import timed


def coarsen_region():
    rng, width, ids = random.Random(1), 72, [f"b{n}" for n in range(5_000)]
    neighbors = [*zip(ids, ids[1:]), *zip(ids, ids[width:])]
    model = linked_basins(ids, [(a, b, DIKE if rng.random() < 0.03 else CHANNEL) for a, b in neighbors])
    for basin in model["basins"]:
        basin["area"] = rng.randint(1, 100)
    draft = copy_of(upload(model))

    seconds, report = timed(lambda: coarsen(draft, {"prefix": "c", "target_basins": 324}))
    assert seconds < 10
    assert report["basins_after"] == 324 and report["refusals"]


def coarsen_row():
    ids = [f"b{n:05}" for n in range(100_000)]
    draft = copy_of(upload(linked_basins(ids, channels_along(ids))))
    report = coarsen(draft, {"prefix": "c", "max_area": 4})
    assert (report["basins_before"], report["basins_after"]) == (100_000, 25_000)
    merges = [(merge["new_basin"], merge["basins"]) for merge in report["merges"]]
    assert merges == [(f"c{n + 1}", ids[4 * n : 4 * n + 4]) for n in range(25_000)]


def clear_slivers():
    shore, islands = [f"s{n:05}" for n in range(40_000)], [f"i{n}" for n in range(10_000)]
    model = linked_basins(["lake", *shore, *islands], [("lake", id, CHANNEL) for id in shore])
    model["basins"][0]["area"] = 100
    report = coarsen(copy_of(upload(model)), {"prefix": "c", "max_area": 50, "min_area": 2})
    assert [merge["basins"] for merge in report["merges"]] == [["lake", *shore]]
    assert report["slivers"] == sorted(islands)


with running():
    coarsen_region()
    coarsen_row()
    clear_slivers()
