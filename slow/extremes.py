#!/usr/bin/env python3
"""Takes models of the largest size and the oddest shapes through every route.

It needs PROGRAM, PORT, URL and an empty database in DATABASE_URL, as the scripts in test/ do.
"""
import os
import sys

sys.path.insert(0, os.path.join(os.path.dirname(os.path.realpath(__file__)), "../test/lib"))
import service

with service.running():
    service.merge_all_but_last(service.row_of_basins(count=130_000, levels=1, steps=0))
    service.merge_all_but_last(service.row_of_basins(count=4, levels=250_000, steps=0))
    service.merge_all_but_last(service.row_of_basins(count=8, levels=1, steps=1_000_000))
