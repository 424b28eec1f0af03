const mib = 1 << 20

// They're out of order, and take 256 MiB in all.
const full: List<StoredRefusal> = [
  StoredRefusal { id: 4, names_barrier: false, bytes: 100 * mib },
  StoredRefusal { id: 3, names_barrier: true, bytes: 100 * mib },
  StoredRefusal { id: 1, names_barrier: true, bytes: 55 * mib },
  StoredRefusal { id: 2, names_barrier: false, bytes: mib },
]

fn dropped_for(new_bytes: Size) -> List<Int> {
  make_room(full, new_bytes).dropped.map(refusal => refusal.id)
}

expect dropped_for(0) == []
expect dropped_for(1) == [2]
expect dropped_for(mib) == [2]
expect dropped_for(mib + 1) == [2, 4]
expect dropped_for(101 * mib + 1) == [2, 4, 1]
expect dropped_for(300 * mib) == [2, 4, 1, 3]
expect make_room([], 300 * mib).dropped == []
