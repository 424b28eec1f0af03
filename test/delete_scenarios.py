#!/usr/bin/env python3
"""A network of 20,000 scenarios is deleted in seconds, from a database whose other networks have one each."""
import os
import sys

sys.path.insert(0, os.path.join(os.path.dirname(os.path.realpath(__file__)), "lib"))
from database import clean_up, stop_autovacuum
from models import rainy_row
from service import running, upload
from timing import delete_about_as_quickly, time_delete

with running():
    stop_autovacuum()
    region = rainy_row(5_000)
    for _ in range(40):
        upload(region)
    clean_up()
    network = upload(rainy_row(10, scenarios=20_000))
    for _ in range(30):
        time_delete(upload(rainy_row(5)))
    delete_about_as_quickly(network, seconds_when_new=0.3)
