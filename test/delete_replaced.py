#!/usr/bin/env python3
"""A model that replaced a deleted one is deleted as quickly, though a cleanup came while it was uploaded."""
import os
import sys

sys.path.insert(0, os.path.join(os.path.dirname(os.path.realpath(__file__)), "lib"))
from database import clean_up, stop_autovacuum, upload_during_cleanup
from models import rainy_row
from service import call, running, upload
from timing import delete_about_as_quickly, time_delete

POLDER = os.path.join(os.path.dirname(os.path.realpath(__file__)), "../examples/polder.json")

with running(), open(POLDER, "rb") as polder:
    stop_autovacuum()
    call(201, "POST", "/networks", polder.read())
    model = rainy_row(40_000, steps=60)
    first = upload(model)
    clean_up()
    seconds = time_delete(first)
    delete_about_as_quickly(upload_during_cleanup(model), seconds)
