"""Times requests on databases with different pasts."""
from database import TABLES, delete_every_network, sql
from models import diked_row
from service import call, copy_of, running, upload
from timing import timed

BASINS = 25_000
LARGE = diked_row(count=BASINS, levels=1, steps=1)

# These pasts leave the running totals to autovacuum.
VACUUMED = [table for table in TABLES if table != "total"]


def use_small_networks():
    for _ in range(6):
        draft = copy_of(upload(diked_row(count=5, levels=1, steps=1)))
        call(201, "POST", draft + "/merges", {"basins": ["b0", "b1"], "new_basin": "new"})
        call(200, "GET", draft + "/trace/new")
        call(200, "POST", draft + "/coarsen", {"prefix": "c", "target_basins": 1})
        call(204, "DELETE", draft)


def add_networks_of_one_link():
    for _ in range(300):
        upload(diked_row(count=2, levels=1, steps=1))


def add_network_of_parallel_links():
    model = diked_row(count=2, levels=1, steps=1)
    model["links"] = [{"id": f"c{n}", "kind": "channel", "from": "b0", "to": "b1"} for n in range(20_000)]
    upload(model)


def add_and_delete_large_network():
    original = upload(LARGE)
    draft = copy_of(original)
    upload(diked_row(count=2, levels=1, steps=1))  # It keeps the emptied tables from shrinking.
    for network in [draft, original]:
        call(204, "DELETE", network)


def time_requests(requests):
    seconds = {}

    def record(name, request):
        seconds[name], reply = timed(request)
        return reply

    requests(record)
    return seconds


def compare_with_new_database(requests):
    """`requests` is given a function that takes a name and a request, and times that."""
    with running():
        allowed = 2 * sum(time_requests(requests).values())

    problems = []
    for fill in [use_small_networks, add_networks_of_one_link, add_network_of_parallel_links, add_and_delete_large_network]:
        with running():
            delete_every_network(VACUUMED)
            fill()
            sql(f"vacuum analyze {', '.join(VACUUMED)}")
            use_small_networks()  # Postgres keeps a statement's plan once it has run five times.
            for route, took in time_requests(requests).items():
                if took > allowed:
                    problems.append(f"after {fill.__name__}: {route} took {took:.0f} s, and may take {allowed:.0f} s")
    assert not problems, "\n".join(problems)
