import random
import ./plain { Plain, Tried }
import ./samples { polder }

// The merges and refusals that a coarsening lists, in the plain model's terms.
pub fn entries_of(report: Report) -> List<Tried> {
  merges = report.merges.map(made => Tried {
    outcome: "merged",
    new_basin: made.new_basin,
    basins: made.basins,
    removed_links: made.removed_links,
  })

  merges + report.refusals.map(refused => Tried {
    outcome: "refused",
    new_basin: refused.new_basin,
    basins: refused.basins,
    obstacles: refused.obstacles,
  })
}

fn as_downloaded(model: Model) -> Model {
  Model {
    ..model,
    basins: model.basins.sorted_by(basin => basin.id[..]),
    rainfall: model.rainfall.sorted_by(rain => rain.basin[..]),
  }
}

fn new_ids(former_ids: [Code], prefix: Prefix) -> List<Code> {
  coarsen(polder(), former_ids, prefix, Limits {}).report.merges.map(made => copy made.new_basin)
}

expect new_ids([], "c") == ["c1", "c2"]
expect new_ids(["c1", "c3", "c02", "C2"], "c") == ["c2", "c4"]
expect new_ids(["c1", "c11"], "c1") == ["c12", "c13"]

test "a pair's refusal has each of its protected barriers, whichever way they face" {
  var model = polder()
  model.links.push(Link { id: "wall", kind: :barrier, from: "east", to: "north", protected: true })
  refusals = coarsen(model, [], "c", Limits {}).report.refusals
  expect refusals.size == 1 and refusals[0].basins == ["c1", "c2"]
  expect refusals[0].obstacles.protected_barriers.map(link => "{link.id} {link.from}>{link.to}")
    == ["dike c2>c1", "wall c1>c2"]
}

test "two coarsenings in a row do what a plain model's merges and refusals do" (seed: u32) {
  var rng = random.new(seed)
  var model = plain.random_model(edit rng), former_ids = List<Code>()
  var expected = Plain(model)
  for _ in 0..2 {
    limits = plain.random_limits(edit rng, model)
    done = coarsen(model, former_ids, "c", limits)
    expect entries_of(done.report) == expected.coarsen("c", limits)
    expect done.report.slivers == expected.slivers(limits)
    expect done.report.basins_before == model.basins.size
    model = as_downloaded(done.model)
    expect model == expected.model() and done.report.basins_after == model.basins.size
    for made in done.report.merges { former_ids.extend(made.basins) }
  }
}
