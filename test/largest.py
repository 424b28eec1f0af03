#!/usr/bin/env python3
"""Takes a regional model of nearly the largest size through every route."""
import os
import sys

sys.path.insert(0, os.path.join(os.path.dirname(os.path.realpath(__file__)), "lib"))
from checks import merge_all_but_last
from models import diked_row
from service import running

with running():
    merge_all_but_last(diked_row(count=12_000, levels=100, steps=48))
