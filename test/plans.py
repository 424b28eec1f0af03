#!/usr/bin/env python3
"""No route is much slower on a large network than it is in a new database, whatever was there before.

Postgres chooses its plans by the rows that it has seen, and a bad one can take quadratic time.
"""
import os
import sys

sys.path.insert(0, os.path.join(os.path.dirname(os.path.realpath(__file__)), "lib"))
from pasts import BASINS, LARGE, compare_with_new_database
from service import call, copy_of, upload


def each_route(timed):
    original = timed("upload", lambda: upload(LARGE))
    draft = timed("copy", lambda: copy_of(original))
    merge = {"basins": [f"b{n}" for n in range(BASINS * 2 // 3)], "new_basin": "new"}
    timed("merge", lambda: call(201, "POST", draft + "/merges", merge))
    for path in ["", "/model", "/merges", "/trace", "/trace/new"]:
        timed(f"GET {path}", lambda: call(200, "GET", draft + path))
    timed("delete copy", lambda: call(204, "DELETE", draft))
    timed("delete upload", lambda: call(204, "DELETE", original))


compare_with_new_database(each_route)
