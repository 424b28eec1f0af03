// A slow and obvious version of the service's rules, written from the spec. It only remembers which
// basin each original is now in, and works everything else out from the upload. It must never call
// the code that it checks.
import ./model {
  Basin, Code, CubicMeters, CubicMetersPerSecond, Gauge, Link, LinkKind, Millimeters, Model, Rain,
  Scenario, SquareMeters,
}

pub type Spot = Int where 0 <= it < 6
pub data LinkPlan { from: Spot, to: Spot, kind: LinkKind, is_protected: Bool }
pub type LinkPlans = List<LinkPlan> where it.size <= 6

// Six basins in a row, with more links added. One may have a target level of its own.
pub fn small_model(plans: LinkPlans, odd_one: Spot?) -> Model {
  var model = Model { levels: [-1, 0.5], basins: [] }
  model.scenarios.push(Scenario { id: "storm", step_minutes: 5, steps: 1 })
  for at in 0..6 {
    (id, size) = ("b{at}", 1 << at)
    model.basins.push(Basin {
      id,
      area: SquareMeters.units(101 * size),
      target_level: if odd_one == at { -1.001 } else { -1 },
      storage: [CubicMeters.units(size), CubicMeters.units(1_003 * size)],
    })

    model.gauges.push(Gauge { id: "g{at}", basin: id })
    model.rainfall.push(Rain { scenario: "storm", basin: id, area: 1, depths: [Millimeters(at)] })
    if at > 0 {
      model.links.push(Link { id: "c{at}", kind: :channel, from: "b{at - 1}", to: id })
    }
  }

  for at, plan in plans {
    if plan.from == plan.to { continue }
    var link = Link { id: "x{at}", kind: plan.kind, from: "b{plan.from}", to: "b{plan.to}" }
    if plan.kind == :pump { link.capacity = CubicMetersPerSecond(at) }
    if plan.kind == :barrier { link.protected = plan.is_protected }
    model.links.push(link)
  }

  model
}

pub data Plain { upload: Model, homes: Map<Code, Code> }

pub fn Plain.new(upload: Model) -> Plain {
  Plain { upload, homes: Map.of(upload.basins, basin => (copy basin.id, copy basin.id)) }
}

pub fn Plain.originals(self, home: Code) -> List<Basin> {
  @upload.basins.filter(basin => @homes[basin.id] == home)
}

fn Plain.links(self) -> List<Link> {
  @upload.links
    .map(link => Link { ..link, from: @homes[link.from], to: @homes[link.to] })
    .filter(link => link.from != link.to)
}

pub fn Plain.barriers_between(self, group: [Code]) -> List<Link> {
  @links().filter(link => link.protected == true and group.has(link.from) and group.has(link.to))
}

// Returns whether the merge is allowed.
pub fn Plain.merge(edit self, group: [Code], into: Code) -> Bool {
  var reached = Set.of(group[..1])
  for _ in group {
    for link in @links() {
      is_inside = group.has(link.from) and group.has(link.to)
      if is_inside and (reached.has(link.from) or reached.has(link.to)) {
        reached.extend([copy link.from, copy link.to])
      }
    }
  }

  targets = Set.of(group.map(id => @originals(id)[0].target_level))
  if reached.size < group.size or targets.size > 1 or not @barriers_between(group).is_empty() {
    return false
  }

  for basin in @upload.basins {
    if group.has(@homes[basin.id]) { @homes[basin.id] = into }
  }

  true
}

pub fn Plain.model(self) -> Model {
  basins = Set.of(@homes.values()).keys().sorted().map(id => {
    originals = @originals(id)
    Basin {
      id,
      area: originals.sum(basin => basin.area),
      target_level: originals[0].target_level,
      storage: List.filled_by(2, level => originals.sum(basin => basin.storage[level])),
    }
  })

  Model {
    ..@upload,
    basins,
    links: @links(),
    gauges: @upload.gauges.map(gauge => Gauge { ..gauge, basin: @homes[gauge.basin] }),
    rainfall: @upload.rainfall
      .map(rain => Rain { ..rain, basin: @homes[rain.basin] })
      .sorted_by(rain => rain.basin[..]),
  }
}
