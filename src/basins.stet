// Adds basins together.
import ./model { Basin, Code, Volume }

// Both totals are in their type's smallest units.
pub spec fn total_area(basins: [Basin]) -> Int { basins.sum(basin => basin.area.units) }

pub spec fn total_storage(basins: [Basin], level: Int) -> Int {
  basins.sum(basin => if basin.storage.get(level) is some(volume) { volume.units } else { 0 })
}

// The sums can't leave their ranges in a valid model, as `validity.sums_stay_in_range` proves.
pub fn combine(members: [Basin], id: Code) -> Basin {
  require not members.is_empty()
  require every member in members { member.storage.size == members[0].storage.size }
  claim result.id == id and result.target_level == members[0].target_level
  claim result.area.units == total_area(members)
  claim result.storage.size == members[0].storage.size
  claim every level, volume in result.storage { volume.units == total_storage(members, level) }

  Basin {
    id,
    area: members.sum(member => member.area),
    target_level: members[0].target_level,
    storage: List.filled_by(members[0].storage.size, level => storage_at(members, level)),
  }
}

fn storage_at(members: [Basin], level: Size) -> Volume {
  claim result.units == total_storage(members, level)

  members.sum(member => member.storage[level])
}
