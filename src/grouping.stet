// Chooses which basins a coarsening merges. Basins and groups go by their places in the model's
// list.
import ./model { Area, Basin, Code, Level, Link, Model, SquareMeters }

pub type BasinCount = Int where it >= 1

pub data Limits {
  max_area: Area? = none,
  target_basins: BasinCount? = none,
  keep_basins: Set<Code> = Set(),
  keep_pumps: Bool = true,
}

// Returns the number of each basin's group. Ties go by the order of the model's basins.
pub fn choose(model: Model, limits: Limits) -> Map<Code, Size> {
  var places = Map<Code, Size>()
  for at, basin in model.basins { places[basin.id] = at }

  borders = borders_of(model.links, places, limits)
  var groups = Groups(model.basins, limits), count = model.basins.size
  var queue = Heap.of(groups.all.map(group => group.rank), (a, b) => a < b)

  // Groups only grow, so one that can't join another never will, and needn't be queued again.
  while count > (limits.target_basins else 1) {
    rank = queue.pop((a, b) => a < b) else break
    least = groups.homes[rank.first]
    if groups.all[least].rank != rank { continue }  // It has grown since it was queued.
    partner = groups.least_partner(least, borders, limits) else continue
    groups.join(least, partner)
    queue.push(groups.all[partner].rank, (a, b) => a < b)
    count -= 1
  }

  Map.of(model.basins, basin => (copy basin.id, groups.homes[places[basin.id]]))
}

// A link, as it's seen from one end. One that's kept can't end up inside a group.
data Border { other: Size, is_kept: Bool }

// Returns each basin's borders.
fn borders_of(links: [Link], places: Map<Code, Size>, limits: Limits) -> List<List<Border>> {
  var borders = List.filled(places.size, List<Border>())
  for link in links {
    (from, to) = (places[link.from], places[link.to])
    is_kept = link.is_protected() or (limits.keep_pumps and link.kind == :pump)
    borders[from].push(Border { other: to, is_kept })
    borders[to].push(Border { other: from, is_kept })
  }

  borders
}

// Groups are ordered by their areas, and then by their first basins.
data Rank { area: SquareMeters, first: Size }
Rank is Ordered

data Group { rank: Rank, target_level: Level, is_kept: Bool, members: List<Size> }

// `homes` has each basin's group. A group that has gone into another has no members left.
data Groups { all: List<Group>, homes: List<Size> }

fn Groups.new(basins: [Basin], limits: Limits) -> Groups {
  Groups {
    all: List.filled_by(basins.size, at => Group {
      rank: Rank { area: basins[at].area, first: at },
      target_level: basins[at].target_level,
      is_kept: limits.keep_basins.has(basins[at].id),
      members: [at],
    }),
    homes: List.filled_by(basins.size, at => at),
  }
}

// Whether two groups may join, as far as that doesn't depend on the links between them.
fn go_together(a: Group, b: Group, limits: Limits) -> Bool {
  a.target_level == b.target_level
    and not (a.is_kept or b.is_kept)
    and not (limits.max_area is some(most) and a.rank.area + b.rank.area > most)
}

// Returns the least group that this one may join.
fn Groups.least_partner(self, group: Size, borders: [List<Border>], limits: Limits) -> Size? {
  var barred = Set<Size>()
  for member in @all[group].members {
    for border in borders[member] {
      if border.is_kept { barred.add(@homes[border.other]) }
    }
  }

  var least: Size? = none
  for member in @all[group].members {
    for border in borders[member] {
      other = @homes[border.other]
      if other == group or (least is some(best) and @all[best].rank <= @all[other].rank) {
        continue
      }

      if go_together(@all[group], @all[other], limits) and not barred.has(other) { least = other }
    }
  }

  least
}

// This and `least_partner` only visit the smaller group's members. Its area then at least doubles,
// so no basin is visited more than about 50 times, whatever the network's shape.
fn Groups.join(edit self, smaller: Size, larger: Size) {
  (moved, rank) = (replace(edit @all[smaller].members, []), @all[smaller].rank)
  for member in moved { @homes[member] = larger }
  edit group = @all[larger]
  group.members.extend(moved)
  group.rank = Rank { area: group.rank.area + rank.area, first: min(group.rank.first, rank.first) }
}
