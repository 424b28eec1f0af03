#!/usr/bin/env python3
"""Follows a basin in seconds through the largest history: 140,000 merges in a chain, and 10,000 refusals of 256 MiB."""
import os
import sys

sys.path.insert(0, os.path.join(os.path.dirname(os.path.realpath(__file__)), "lib"))
from database import HISTORY_COLUMNS, sql
from models import CHANNEL, DIKE, linked_basins
from service import call, copy_of, running, upload
from timing import timed

COUNT = 140_000


def make_history():
    """The basins 1 and up join 0 one by one, as m1 and up. A dike keeps out town, and nothing reaches far."""
    ids = [str(n) for n in range(COUNT + 1)]
    links = [("0", id, CHANNEL) for id in ids[1:]] + [("0", "town", DIKE)]
    draft = copy_of(upload(linked_basins([*ids, "town", "far"], links)))
    large = call(409, "POST", draft + "/merges", {"basins": [*ids, "town"], "new_basin": "all"})["id"]
    merge = call(201, "POST", draft + "/merges", {"basins": ids, "new_basin": f"m{COUNT}"})["id"]
    small = call(409, "POST", draft + "/merges", {"basins": [f"m{COUNT}", "town"], "new_basin": "all"})["id"]

    # This is what sending each entry would leave, apart from which merge lists each link, and is much quicker.
    sql(f"""
        insert into merge_attempt ({HISTORY_COLUMNS}) select {HISTORY_COLUMNS} from merge_attempt,
          generate_series(2, (254 << 20) / pg_column_size(basins)) where id = {large};
        with whole as (delete from merge_attempt where id = {merge} returning *)
        insert into merge_attempt ({HISTORY_COLUMNS})
        select network_id, outcome, 'm' || n, array[case n when 1 then '0' else 'm' || n - 1 end, n::text],
          case n when 1 then removed_links else '[]' end, null, false, modeler_id
        from whole, generate_series(1, {COUNT}) as n order by n;
        with last as (delete from merge_attempt where id = {small} returning *)
        insert into merge_attempt ({HISTORY_COLUMNS}) select {HISTORY_COLUMNS} from last,
          generate_series((select count(*) from merge_attempt where outcome = 'refused'), 10000)""")
    return draft


def first_page(draft, query):
    seconds, page = timed(lambda: call(200, "GET", f"{draft}/merges?limit=100&{query}"))
    assert seconds < 20
    return [item["new_basin"] for item in page["items"]]


with running():
    draft = make_history()
    for _ in range(2):  # Postgres keeps a statement's plan once it has run five times.
        assert set(first_page(draft, "basin=0")) == {"all"}  # These are large, so only a few fit in a page.
        assert first_page(draft, "basin=m2") == [f"m{n}" for n in range(2, 102)]
        assert first_page(draft, "basin=m2&outcome=refused") == ["all"] * 100
        assert first_page(draft, f"basin=m{COUNT - 1}") == [f"m{COUNT - 1}", f"m{COUNT}"] + ["all"] * 98
        assert first_page(draft, "basin=far") == []
