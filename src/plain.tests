// A slow and obvious version of the service's rules, written from the spec. It only remembers which
// basin each original is now in, and works everything else out from the upload. It must never call
// the code that it checks.
import json { Json }
import random
import ./grouping { Limits }
import ./model {
  Basin, Code, CubicMeters, CubicMetersPerSecond, Gauge, Level, Link, LinkKind, Millimeters, Model,
  Rain, Scenario, SquareMeters,
}
import ./obstacles { BasinLevel, Obstacles }

pub type Spot = Int where 0 <= it < 6
pub data LinkPlan { from: Spot, to: Spot, kind: LinkKind, is_protected: Bool }
pub type LinkPlans = List<LinkPlan> where it.size <= 6

// Six basins in a row, with more links added. One may have a target level of its own.
pub fn small_model(plans: LinkPlans, odd_one: Spot?) -> Model {
  var model = Model { levels: [-1, 0.5], basins: [] }
  model.scenarios.push(Scenario { id: "storm", step_minutes: 5, steps: 1 })
  for at in 0..6 {
    (id, size) = ("b{at}", 1 << at)
    model.basins.push(Basin {
      id,
      area: SquareMeters.units(101 * size),
      target_level: if odd_one == at { -1.001 } else { -1 },
      storage: [CubicMeters.units(size), CubicMeters.units(1_003 * size)],
    })

    model.gauges.push(Gauge { id: "g{at}", basin: id })
    model.rainfall.push(Rain { scenario: "storm", basin: id, area: 1, depths: [Millimeters(at)] })
    if at > 0 {
      model.links.push(Link { id: "c{at}", kind: :channel, from: "b{at - 1}", to: id })
    }
  }

  for at, plan in plans {
    if plan.from == plan.to { continue }
    var link = Link { id: "x{at}", kind: plan.kind, from: "b{plan.from}", to: "b{plan.to}" }
    if plan.kind == :pump { link.capacity = CubicMetersPerSecond(at) }
    if plan.kind == :barrier { link.protected = plan.is_protected }
    model.links.push(link)
  }

  model
}

// Up to 24 basins, whose areas often tie, and whose ids are among those that the prefix c gives.
pub fn random_model(edit rng: random.Rng) -> Model {
  ids = Set.of(List.filled_by(1 + rng.below(24), _ => Code("c{rng.below(40)}"))).keys().sorted()
  var model = Model { levels: [-1, 0.5], basins: [] }
  model.scenarios.push(Scenario { id: "storm", step_minutes: 5, steps: 1 })
  for at, id in ids {
    area = SquareMeters.units(1 + rng.below(4))
    target_level = if rng.below(8) == 0 { Level(-1.001) } else { Level(-1) }
    model.basins.push(Basin { id, area, target_level, storage: [0, CubicMeters.units(1 << at)] })
    model.gauges.push(Gauge { id, basin: id })
    model.rainfall.push(Rain { scenario: "storm", basin: id, area: 0.01, depths: [1] })
  }

  for at in 0..rng.below(3 * ids.size) {
    (from, to) = (ids[rng.below(ids.size)], ids[rng.below(ids.size)])
    channel = Link { id: "x{at.zero_pad(2)}", kind: :channel, from, to }
    if from == to { continue }
    model.links.push(match rng.below(8) {
      0 => Link { ..channel, kind: :pump, capacity: CubicMetersPerSecond(at) }
      1 => Link { ..channel, kind: :barrier, protected: true }
      2 => Link { ..channel, kind: :barrier, protected: false }
      else => channel
    })
  }

  model
}

pub fn random_limits(edit rng: random.Rng, model: Model) -> Limits {
  var limits = Limits { keep_pumps: rng.below(2) == 0 }
  given = rng.below(3)
  if given != 0 { limits.max_area = SquareMeters.units(1 + rng.below(16)) }
  if given != 1 { limits.target_basins = 1 + rng.below(model.basins.size) }
  for basin in model.basins {
    if rng.below(10) == 0 { limits.keep_basins.add(basin.id) }
  }

  if limits.max_area is some(most) and rng.below(2) == 0 {
    limits.min_area = SquareMeters.units(1 + rng.below(most.units))
  }

  limits
}

pub data Plain {
  upload: Model,
  homes: Map<Code, Code>,
  merges: List<(Code, Tried)> = [],  // Each that was made, with one of the originals in it.
  history: List<Tried> = [],
  dropped_refusals: Int = 0,
}

pub fn Plain.new(upload: Model) -> Plain {
  Plain { upload, homes: Map.of(upload.basins, basin => (copy basin.id, copy basin.id)) }
}

pub fn Plain.originals(self, home: Code) -> List<Basin> {
  @upload.basins.filter(basin => @homes[basin.id] == home)
}

fn Plain.links(self) -> List<Link> {
  @upload.links
    .map(link => Link { ..link, from: @homes[link.from], to: @homes[link.to] })
    .filter(link => link.from != link.to)
}

fn Plain.links_inside(self, group: [Code]) -> List<Link> {
  @links().filter(link => group.has(link.from) and group.has(link.to))
}

fn Plain.obstacles(self, group: [Code]) -> Obstacles {
  var reached = Set.of(group[..1])
  for _ in group {
    for link in @links_inside(group) {
      if reached.has(link.from) or reached.has(link.to) {
        reached.extend([copy link.from, copy link.to])
      }
    }
  }

  targets = group.sorted()
    .map(basin => BasinLevel { basin, target_level: @originals(basin)[0].target_level })

  is_level = Set.of(targets.map(target => target.target_level)).size == 1
  Obstacles {
    protected_barriers: @links_inside(group).filter(link => link.protected == true),
    target_levels: if is_level { [] } else { targets },
    unreachable: group.filter(id => not reached.has(id)),
  }
}

// What a reply or the history says about a merge that was tried.
pub data Tried is Json {
  outcome: Text,
  new_basin: Code,
  basins: List<Code>,
  removed_links: List<Link> = [],
  obstacles: Obstacles? = none,
}

pub fn Plain.merge(edit self, group: [Code], into: Code) -> Tried {
  (obstacles, removed_links) = (@obstacles(group), @links_inside(group))
  if obstacles != Obstacles {} {
    refusal = Tried { outcome: "refused", new_basin: into, basins: group, obstacles }
    @make_room_for_refusal()
    @history.push(refusal)
    return refusal
  }

  for basin in @upload.basins {
    if group.has(@homes[basin.id]) { @homes[basin.id] = into }
  }

  entry = Tried { outcome: "merged", new_basin: into, basins: group, removed_links }
  @merges.push((copy @originals(into)[0].id, entry))
  @history.push(entry)
  entry
}

// These models are too small for their refusals to reach the limit in bytes.
fn Plain.make_room_for_refusal(edit self) {
  if @history.count(entry => entry.outcome == "refused") < 10_000 { return }
  oldest = @history.find_where(entry => entry.outcome == "refused") else panic("there are many")
  oldest_without_barrier =
    @history.find_where(entry => entry.obstacles?.protected_barriers == some([]))
  _ = @history.remove(oldest_without_barrier else oldest)
  @dropped_refusals += 1
}

pub fn Plain.merges_into(self, home: Code) -> List<Tried> {
  @merges.filter(made => @homes[made.0] == home).map(made => copy made.1)
}

// The originals whose land a basin has, or had. An id that no basin ever had has none.
fn Plain.land(self, id: Code) -> List<Code> {
  if @homes.has(id) { return [copy id] }
  made = @merges.first_where(one => one.1.new_basin == id) else return []
  made.1.basins.flat_map(member => @land(member))
}

// The merge that made the basin, and the entries that all of its land has been part of since.
pub fn Plain.history_of(self, basin: Code) -> List<Tried> {
  land = @land(basin)
  if land.is_empty() { return [] }
  made_at = @history.find_where(entry => entry.outcome == "merged" and entry.new_basin == basin)
  @history[(made_at else 0)..].filter(
    entry => Set.of(entry.basins.flat_map(id => @land(id))).has_all(Set.of(land))
  )
}

pub fn Plain.model(self) -> Model {
  basins = Set.of(@homes.values()).keys().sorted().map(id => {
    originals = @originals(id)
    Basin {
      id,
      area: originals.sum(basin => basin.area),
      target_level: originals[0].target_level,
      storage: List.filled_by(
        @upload.levels.size,
        level => originals.sum(basin => basin.storage[level]),
      ),
    }
  })

  Model {
    ..@upload,
    basins,
    links: @links(),
    gauges: @upload.gauges.map(gauge => Gauge { ..gauge, basin: @homes[gauge.basin] }),
    rainfall: @upload.rainfall
      .map(rain => Rain { ..rain, basin: @homes[rain.basin] })
      .sorted_by(rain => rain.basin[..]),
  }
}

// ## Coarsening

fn Plain.area_of(self, group: [Code]) -> SquareMeters {
  group.sum(id => @originals(id).sum(basin => basin.area))
}

fn Plain.share_a_level(self, a: Code, b: Code) -> Bool {
  @originals(a)[0].target_level == @originals(b)[0].target_level
}

fn between(links: [Link], a: [Code], b: [Code]) -> List<Link> {
  links.filter(
    link => (a.has(link.from) and b.has(link.to)) or (b.has(link.from) and a.has(link.to))
  )
}

fn Plain.is_sliver(self, group: [Code], limits: Limits) -> Bool {
  limits.min_area is some(least) and @area_of(group) < least
}

// Whether `a` may go first, and join `b`.
fn Plain.may_join(self, a: [Code], b: [Code], links: [Link], limits: Limits) -> Bool {
  joining = between(links, a, b)
  a != b
    and not joining.is_empty()
    and @share_a_level(a[0], b[0])
    and not joining.any(
      link => link.protected == true or (limits.keep_pumps and link.kind == :pump)
    )
    and not (a + b).any(id => limits.keep_basins.has(id))
    and (@is_sliver(a, limits)
      or limits.max_area is none
      or (limits.max_area is some(most) and @area_of(a + b) <= most))
}

// Returns the final groups, with single basins, all in id order.
pub fn Plain.groups(self, limits: Limits) -> List<List<Code>> {
  links = @links()
  var groups = @model().basins.map(basin => List<Code>.filled(1, basin.id))
  while not (limits.target_basins is some(target) and groups.size <= target) {
    ranked = groups.sorted_by(group => (@area_of(group), group[0][..]))
    a = ranked.first_where(one => ranked.any(other => @may_join(one, other, links, limits)))
      else break
    b = ranked.first_where(other => @may_join(a, other, links, limits)) else panic("it has one")
    groups.retain(group => group != a and group != b)
    groups.push((a + b).sorted())
  }

  groups.sorted()
}

pub fn Plain.slivers(self, limits: Limits) -> List<Code>? {
  least = try limits.min_area
  @model().basins.filter(basin => basin.area < least).map(basin => copy basin.id)
}

pub fn Plain.unused_id(self, prefix: Str) -> Code {
  var number = 1
  loop {
    id: Code = "{prefix}{number}"
    if not @homes.has(id) and not @merges.any(made => made.1.new_basin == id) { return id }
    number += 1
  }
}

// Returns the merges and refusals of its reply, in order.
pub fn Plain.coarsen(edit self, prefix: Str, limits: Limits) -> List<Tried> {
  held = @history.filter(entry => entry.outcome == "refused").map(entry => copy entry.basins)
  var entries = List<Tried>()
  for group in @groups(limits) {
    if group.size > 1 { entries.push(@merge(group, @unused_id(prefix))) }
  }

  ids = @model().basins.map(basin => copy basin.id).filter(id => not limits.keep_basins.has(id))
  barriers = @links().filter(link => link.protected == true)
  for at, a in ids {
    for b in ids[at + 1..] {
      if between(barriers, [copy a], [copy b]).is_empty() or not @share_a_level(a, b) { continue }
      (basins, new_basin) = ([copy a, copy b], @unused_id(prefix))
      if held.has([copy a, copy b]) or held.has([copy b, copy a]) {
        entries.push(Tried { outcome: "refused", new_basin, basins, obstacles: @obstacles(basins) })
      } else {
        entries.push(@merge(basins, new_basin))
      }
    }
  }

  entries
}
