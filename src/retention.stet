// Which of its refusals a full history drops.
import sql { Row }

pub const max_refusals = 10_000
const max_refusal_bytes = 256 << 20

// What a full history needs to know about one of its refusals. A later one has a higher id.
pub data StoredRefusal is Row { id: Int, names_barrier: Bool, bytes: u32 }

pub fn is_within_limits(count: Int, bytes: Int) -> Bool {
  count <= max_refusals and bytes <= max_refusal_bytes
}

pub data Choice { dropped: List<StoredRefusal>, kept: List<StoredRefusal> }

spec fn leaves_room(refusals: [StoredRefusal], new_bytes: Int) -> Bool {
  refusals.size + 1 <= 10_000 and refusals.sum(refusal => refusal.bytes) + new_bytes <= 256 << 20
}

spec fn goes_first(a: StoredRefusal, b: StoredRefusal) -> Bool {
  if a.names_barrier == b.names_barrier { a.id <= b.id } else { b.names_barrier }
}

// Chooses the earlier refusals that have to go, to make room for a new one of that size.
pub fn make_room(earlier: [StoredRefusal], new_bytes: Size) -> Choice {
  claim is_permutation(result.dropped + result.kept, earlier)
  claim result.kept.is_empty() or leaves_room(result.kept, new_bytes)
  claim every gone in result.dropped {
    every other in result.kept { goes_first(gone, other) }
  }

  // It stops as soon as there's room.
  claim if result.dropped.last() is some(last) { not leaves_room([last] + result.kept, new_bytes) }

  // A reviewer loses nothing while there's room, and no barrier while anything else could go.
  claim if leaves_room(earlier, new_bytes) { result.dropped.is_empty() }
  claim if result.dropped.any(gone => gone.names_barrier) {
    result.kept.all(other => other.names_barrier)
  }

  queue = earlier.sorted_by(refusal => (refusal.names_barrier, refusal.id))
  var count = 0, bytes = new_bytes + queue.sum(refusal => Int(refusal.bytes))
  while count < queue.size and not is_within_limits(queue.size - count + 1, bytes) {
    bytes -= queue[count].bytes
    count += 1
  }

  Choice { dropped: copy queue[..count], kept: copy queue[count..] }
}
