"""Builds models to upload."""

CHANNEL = {"kind": "channel"}
DIKE = {"kind": "barrier", "protected": True}


def linked_basins(ids, links, link_id="{:x}", levels=(0,), area=1, target_level=0, storage=(1,)):
    """The basins are all alike. A link is its two ends and CHANNEL or DIKE, and is named by its number."""
    return {
        "levels": levels,
        "basins": [{"id": id, "area": area, "target_level": target_level, "storage": storage} for id in ids],
        "links": [{"id": link_id.format(n), "from": a, "to": b, **kind} for n, (a, b, kind) in enumerate(links)],
    }


def channels_along(ids):
    return [(a, b, CHANNEL) for a, b in zip(ids, ids[1:])]


def row(count, **options):
    """Channels join the basins in a row. The options are those of `linked_basins`."""
    ids = [f"b{n}" for n in range(count)]
    return linked_basins(ids, channels_along(ids), **options)


def with_gauges(model):
    return {**model, "gauges": [{"id": basin["id"], "basin": basin["id"]} for basin in model["basins"]]}


def with_rain(model, depths, scenarios=1, step_minutes=5):
    """In every scenario, the same rain falls on the whole of each basin."""
    names = ["storm"] if scenarios == 1 else [f"s{n}" for n in range(scenarios)]
    return {
        **model,
        "scenarios": [{"id": name, "step_minutes": step_minutes, "steps": len(depths)} for name in names],
        "rainfall": [
            {"scenario": name, "basin": basin["id"], "area": basin["area"], "depths": depths}
            for name in names
            for basin in model["basins"]
        ],
    }


def rainy_row(count, scenarios=1, steps=1):
    """A row of the smallest basins, each with a gauge and rain."""
    return with_rain(with_gauges(row(count)), [1] * steps, scenarios)


def diked_row(count, levels, steps):
    """A row whose last basin is behind a dike. Each has a gauge and rain, unless there are no steps."""
    model = row(
        count,
        link_id="c{}",
        levels=[n / 100 for n in range(levels)],
        area=2500.01,
        storage=[round(n * 1000.001, 3) for n in range(levels)],
    )
    model["links"][-1].update(DIKE, id="dike")
    return with_rain(with_gauges(model), [1] * steps) if steps else model
