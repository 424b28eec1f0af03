#!/usr/bin/env python3
"""A large model whose rain is mostly dry can be downloaded, and uploaded again."""
import os
import sys

sys.path.insert(0, os.path.join(os.path.dirname(os.path.realpath(__file__)), "lib"))
from models import row, with_rain
from service import download, encode, running, upload

WEEK = [0] * 150 + [1, 2, 4, 8, 12, 8, 4, 2, 1] * 2
land = row(5_000, link_id="c{}", levels=[-2, -1, 0], area=10_000, target_level=-1, storage=[0, 500, 4_000])
model = with_rain(land, WEEK, scenarios=4, step_minutes=60)

with running():
    first = download(upload(model))
    assert len(first) <= len(encode({"name": "Region", "model": model})), len(first)
    assert download(upload(first)) == first
