#!/usr/bin/env python3
"""A coarsening whose reply is over 1 MiB isn't repeated for a retry, and isn't made again either."""
import json
import os
import sys

sys.path.insert(0, os.path.join(os.path.dirname(os.path.realpath(__file__)), "lib"))
from models import channels_along, linked_basins
from service import call, copy_of, running, send, upload

with running():
    ids = [f"b{n:05}" for n in range(30_000)]
    draft = copy_of(upload(linked_basins(ids, channels_along(ids))))
    request = {"prefix": "c", "max_area": 2}

    status, first = send("POST", draft + "/coarsen", request, idempotency_key="k")
    assert status == 200 and len(first) > 1 << 20, (status, len(first))
    assert len(json.loads(first)["merges"]) == 15_000

    status, retry = send("POST", draft + "/coarsen", request, idempotency_key="k")
    assert status == 409 and json.loads(retry)["code"] == "already_done", (status, retry[:500])
    assert call(200, "GET", draft)["counts"]["basins"] == 15_000
