#!/usr/bin/env python3
"""A reviewer can list a history of a hundred refusals of the largest size."""
import os
import sys

sys.path.insert(0, os.path.join(os.path.dirname(os.path.realpath(__file__)), "lib"))
from service import call, copy_of, row_of_basins, running, sql, upload

DIKES = 220_000

with running():
    model = row_of_basins(count=2, levels=1, steps=0)
    model["links"] = [{**model["links"][0], "id": f"{n:x}"} for n in range(DIKES)]
    draft = copy_of(upload(model))
    call(409, "POST", draft + "/merges", {"basins": ["b0", "b1"], "new_basin": "all"})

    # This is what sending it 99 more times would leave, and is much quicker.
    columns = "network_id, outcome, new_basin, basins, removed_links, obstacles, modeler_id"
    sql(f"insert into merge_attempt ({columns}) select {columns} from merge_attempt, generate_series(1, 99)")

    first = call(200, "GET", draft + "/merges")
    second = call(200, "GET", f"{draft}/merges?after={first['next']}")
    assert second["items"][0]["id"] == first["items"][-1]["id"] + 1
    assert len(second["items"][0]["obstacles"]["protected_barriers"]) == DIKES
