#!/usr/bin/env python3
"""A reviewer can list a history of the largest refusals, and a modeler is still told of each dike."""
import os
import sys

sys.path.insert(0, os.path.join(os.path.dirname(os.path.realpath(__file__)), "lib"))
from database import HISTORY_COLUMNS, sql
from models import diked_row
from service import call, copy_of, running, upload

DIKES = 220_000

with running():
    model = diked_row(count=2, levels=1, steps=0)
    model["links"] = [{**model["links"][0], "id": f"{n:x}"} for n in range(DIKES)]
    draft = copy_of(upload(model))
    merge = {"basins": ["b0", "b1"], "new_basin": "all"}
    call(409, "POST", draft + "/merges", merge)

    # This is what sending it 299 more times once left, and is much quicker. It's over 256 MiB.
    sql(f"""
        insert into merge_attempt ({HISTORY_COLUMNS})
        select {HISTORY_COLUMNS} from merge_attempt, generate_series(1, 299)""")

    first = call(200, "GET", draft + "/merges")
    second = call(200, "GET", f"{draft}/merges?after={first['next']}")
    assert second["items"][0]["id"] == first["items"][-1]["id"] + 1
    assert len(second["items"][0]["obstacles"]["protected_barriers"]) == DIKES

    assert len(call(409, "POST", draft + "/merges", merge)["obstacles"]["protected_barriers"]) == DIKES
    dropped = call(200, "GET", draft)["dropped_refusals"]
    assert dropped > 0
    assert call(200, "GET", draft + "/merges")["items"][0]["id"] == first["items"][0]["id"] + dropped
