#!/usr/bin/env python3
"""A network is deleted as quickly, though there are a thousand more than at the last cleanup."""
import os
import sys

sys.path.insert(0, os.path.join(os.path.dirname(os.path.realpath(__file__)), "lib"))
from database import add_networks_of_others, clean_up, stop_autovacuum
from models import rainy_row
from service import running, upload
from timing import delete_about_as_quickly, time_delete

with running():
    stop_autovacuum()
    small = rainy_row(1)
    large = {**small, "gauges": [{"id": f"{n:x}", "basin": "b0"} for n in range(400_000)]}
    network = upload(large)
    clean_up()
    for _ in range(30):
        time_delete(upload(small))
    add_networks_of_others(modelers=1)
    delete_about_as_quickly(network, seconds_when_new=0.3)
