#!/usr/bin/env python3
"""Does for a coarsening, and for the long history that it leaves, what test/plans.py does for the other routes.

It needs PROGRAM, PORT, URL and an empty database in DATABASE_URL, as the scripts in test/ do.
"""
import os
import sys

sys.path.insert(0, os.path.join(os.path.dirname(os.path.realpath(__file__)), "../test/lib"))
from pasts import LARGE, compare_with_new_database
from service import call, copy_of, upload


def coarsen_in_pairs(timed):
    original = upload(LARGE)
    draft = copy_of(original)
    for path in ["/coarsen/preview", "/coarsen"]:
        timed(f"POST {path}", lambda: call(200, "POST", draft + path, {"prefix": "c", "max_area": 6_000}))
    for path in ["/merges", "/trace", "/trace/c1"]:
        timed(f"GET {path}", lambda: call(200, "GET", draft + path))
    second = timed("copy", lambda: copy_of(draft))
    for network in [second, draft, original]:
        call(204, "DELETE", network)


compare_with_new_database(coarsen_in_pairs)
