// What stands in the way of merging a group of basins.
import json { Json }
import ./connectivity { is_connected, lists_cut_off }
import ./model { Basin, Code, Level, Link, Model }

pub data BasinLevel { basin: Code, target_level: Level }

// Every reason is given at once, so that one obstacle doesn't hide another from a reviewer.
pub data Obstacles {
  protected_barriers: List<Link> = [],   // Those that would end up inside the new basin.
  target_levels: List<BasinLevel> = [],  // Each member's, unless they're all the same.
  unreachable: List<Code> = [],          // The members that aren't connected to the first.
}

pub Obstacles is Json { is_saved = true }

pub fn Obstacles.is_empty(self) -> Bool {
  @protected_barriers.is_empty() and @target_levels.is_empty() and @unreachable.is_empty()
}

pub spec fn blocks(link: Link, group: Set<Code>) -> Bool {
  link.protected == true and group.has(link.from) and group.has(link.to)
}

pub spec fn has_one_target_level(group: Set<Code>, basins: [Basin]) -> Bool {
  every a in basins {
    every b in basins {
      if group.has(a.id) and group.has(b.id) { a.target_level == b.target_level }
    }
  }
}

pub spec fn may_merge(model: Model, group: Set<Code>) -> Bool {
  is_connected(group, model.links)
    and has_one_target_level(group, model.basins)
    and every link in model.links { not blocks(link, group) }
}

// Whether `listed` has each member with its own target level, or is empty if those are all the
// same.
pub spec fn lists_levels(listed: [BasinLevel], group: Set<Code>, basins: [Basin]) -> Bool {
  if has_one_target_level(group, basins) { return listed.is_empty() }
  members = basins.filter(basin => group.has(basin.id))
  listed.size == members.size and every at, item in listed {
    item.basin == members[at].id and item.target_level == members[at].target_level
  }
}

// Whether `found` has all that's in the way, and nothing else.
pub spec fn explains(found: Obstacles, model: Model, group: Set<Code>) -> Bool {
  found.protected_barriers == model.links.filter(link => blocks(link, group))
    and lists_levels(found.target_levels, group, model.basins)
    and lists_cut_off(found.unreachable, group, model.links)
}

pub fn find(model: Model, group: Set<Code>) -> Obstacles {
  claim result.is_empty() == may_merge(model, group)
  claim explains(result, model, group)

  Obstacles {
    protected_barriers: model.links.filter(link => link.is_protected() and link.is_inside(group)),
    target_levels: differing_levels(group, model.basins),
    unreachable: connectivity.unreachable(group, model.links),
  }
}

fn differing_levels(group: Set<Code>, basins: [Basin]) -> List<BasinLevel> {
  claim result.is_empty() == has_one_target_level(group, basins)
  claim lists_levels(result, group, basins)

  members = basins.filter(basin => group.has(basin.id))
  if members.all(basin => basin.target_level == members[0].target_level) { return [] }
  members.map(basin => BasinLevel { basin: basin.id, target_level: basin.target_level })
}
