#!/usr/bin/env python3
"""Takes models of the largest size and the oddest shapes through every route.

It needs PROGRAM, PORT, URL and an empty database in DATABASE_URL, as the scripts in test/ do.
"""
import os
import sys

sys.path.insert(0, os.path.join(os.path.dirname(os.path.realpath(__file__)), "../test/lib"))
from checks import merge_all_but_last
from models import diked_row
from service import running

with running():
    merge_all_but_last(diked_row(count=130_000, levels=1, steps=0))
    merge_all_but_last(diked_row(count=4, levels=250_000, steps=0))
    merge_all_but_last(diked_row(count=8, levels=1, steps=1_000_000))
