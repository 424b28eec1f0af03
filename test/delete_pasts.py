#!/usr/bin/env python3
"""A delete takes about as long as on a new database, after any uploads, deletes and cleanups.

It draws each past from a seed. To try others, give the first and the last as arguments.
"""
import os
import random
import sys

sys.path.insert(0, os.path.join(os.path.dirname(os.path.realpath(__file__)), "lib"))
from database import add_networks_of_others, clean_up, delete_every_network, stop_autovacuum, upload_during_cleanup
from models import CHANNEL, linked_basins, rainy_row
from service import running, upload
from timing import delete_about_as_quickly, time_delete

SMALL = rainy_row(2)
MODELS = {
    "many basins": rainy_row(12_000),
    "many scenarios": rainy_row(2, scenarios=12_000),
    "much rain": rainy_row(200, scenarios=200),
    "parallel links": linked_basins(["a", "b"], [("a", "b", CHANNEL)] * 50_000),
}


def try_past(seed, seconds_when_new):
    """Uploads two models, and deletes both in the end. Each thing that may come between is left to chance."""
    rng, stored = random.Random(seed), []

    def happens(event, chance=0.6):
        drawn = rng.random() < chance
        print(f"seed {seed}: {event}: {drawn}", flush=True)
        return drawn

    def delete_last():
        name, network = stored.pop()
        delete_about_as_quickly(network, seconds_when_new[name])

    for name in rng.choices(list(MODELS), k=2):
        if happens("a small network is kept"):
            upload(SMALL)
        if stored and happens("the last model is deleted"):
            delete_last()
        send = upload_during_cleanup if happens(f"a cleanup comes during an upload with {name}") else upload
        stored.append((name, send(MODELS[name])))
        if happens("a cleanup comes after it", chance=0.3):
            clean_up()
        if happens("small networks come and go"):
            for _ in range(6):  # Postgres keeps a statement's plan once it has run five times.
                time_delete(upload(SMALL))
    if happens("others add networks"):
        add_networks_of_others(modelers=5)
    while stored:
        delete_last()


first, last = map(int, sys.argv[1:] or [1, 12])
with running():
    stop_autovacuum()
    seconds_when_new = {name: time_delete(upload(model)) for name, model in MODELS.items()}
    for seed in range(first, last + 1):
        delete_every_network()
        try_past(seed, seconds_when_new)
