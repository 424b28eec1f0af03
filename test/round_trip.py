#!/usr/bin/env python3
"""A large model whose rain is mostly dry can be downloaded, and uploaded again."""
import os
import sys

sys.path.insert(0, os.path.join(os.path.dirname(os.path.realpath(__file__)), "lib"))
from service import download, encode, running, upload

WEEK = [0] * 150 + [1, 2, 4, 8, 12, 8, 4, 2, 1] * 2
ids = [f"b{n}" for n in range(5_000)]
scenarios = [f"s{n}" for n in range(4)]
model = {
    "levels": [-2, -1, 0],
    "basins": [{"id": id, "area": 10_000, "target_level": -1, "storage": [0, 500, 4_000]} for id in ids],
    "links": [{"id": f"c{n}", "kind": "channel", "from": a, "to": b} for n, (a, b) in enumerate(zip(ids, ids[1:]))],
    "scenarios": [{"id": id, "step_minutes": 60, "steps": len(WEEK)} for id in scenarios],
    "rainfall": [{"scenario": s, "basin": id, "area": 10_000, "depths": WEEK} for s in scenarios for id in ids],
}

with running():
    first = download(upload(model))
    assert len(first) <= len(encode({"name": "Region", "model": model})), len(first)
    assert download(upload(first)) == first
