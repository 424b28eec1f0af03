# Notes

## Open questions about the spec

- **May basins list different water levels?** Taken as no. A network lists its levels once, and
  every basin gives its storage at each. Tables with different levels could only be added by
  interpolating and rounding, and the spec asks for totals that stay exactly the same.
- **What happens to a pump or an unprotected barrier between two merged basins?** The spec only
  says that channels are removed, but it speaks of "surviving" pumps. So these are removed too.
- **Which links connect basins?** Taken as any link, in either direction, between two of the chosen
  basins. A path through a basin that wasn't chosen doesn't count.
- **Does a way around a protected barrier allow the merge?** Taken as no, since the barrier would
  end up inside the new basin.
- **How is different rain on merged basins combined?** It isn't averaged, which would round. Each
  series keeps the area that it falls on, and moves to the new basin.
- **Who may see a network?** Taken as one team: everyone with an account may read every network.

## Rules that must always hold

1. A merge never changes the total land area, or the total storage at any listed water level.
2. Only connected basins with the same target water level are merged.
3. Basins are never merged across a protected barrier, and a reviewer can see which one was in the
   way.
4. A link is only removed if both its ends were merged. Every other keeps its direction, and a pump
   its capacity.
5. No gauge and no rain is lost, or left on a basin that's gone.
6. Every original basin can be traced to exactly one basin of a copy.
7. An uploaded network never changes, and only a copy's owner changes that copy.
