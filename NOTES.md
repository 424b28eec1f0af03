# Notes

## Open questions about the spec

None.

## Rules that must always hold

1. A merge never changes the total land area, or the total storage at any listed water level.
2. Only connected basins with the same target water level are merged, and never across a protected
   barrier. A refusal tells the modeler all that was in the way.
3. A link is only removed if both its ends were merged. Every other keeps its direction, and a pump
   its capacity.
4. No gauge and no rain is lost. No link, gauge or rain is left on a basin or a scenario that's gone,
   even if another program sends the database a `truncate`.
5. Every original basin can be traced to exactly one basin of a copy.
6. An uploaded network never changes, and only a copy's owner changes that copy.
7. Uploading a download gives exactly the same model, whenever it fits the limit.
8. Reviewers can see every refusal, unless it has since been dropped and counted. Dropping one changes
   no model, no trace, no merge that was made, and no other network.
9. Filtering a history by a basin lists just the merge that made it, and the merges and refusals that
   its land has been part of since.
10. A coarsening happens whole or not at all. It leaves the same model, traces, history and
    `dropped_refusals` as sending its merges and refusals by hand, in order, leaving out the refusals
    that it skips. So one that's repeated and merges nothing leaves the history as it was, so long as
    its refusals are all still there.
11. A preview changes nothing, and gives the same reply as a coarsening of the unchanged network.
12. A coarsening never merges a kept basin, removes a kept pump, or merges past `target_basins`. If it
    stops above that, or none is given, no two of the remaining basins may join.
13. A coarsening only joins two groups to more than `max_area` if one of them is a sliver, which is a
    group under `min_area`. Its `slivers` lists every resulting basin that's still one, and no other.
14. Deleting a network takes about as long as on a new database, whatever was stored or deleted before,
    and whenever the database last did its routine cleanup.

## Other rules

### Models

- An id in a model has 1 to 64 ASCII letters, digits, dots, dashes and underscores, and doesn't
  start with a dot. Case matters. It's unique within its list.
- A link joins two different basins, so outside water has to be modeled as a basin.
- Only a barrier can be protected, and each barrier has to say whether it is.
- Storage can't fall as the level rises. A scenario's rain can't cover more land than a basin has.
- A model has at most 10^12 m² of land, and 10^12 m³ of storage at any level. A level is within
  10,000 m of zero, a capacity is at most 10^6 m³/s, a step's rain is at most 100,000 mm, and a
  scenario has at most 10^6 steps of at most 10^6 minutes.
- A downloaded model's lists are sorted by id, and its rainfall by scenario and basin.

### Accounts and networks

- An account's name has 1 to 100 characters, and a network's has 1 to 200.
- An admin sees each new token, so can act as its owner. A new token ends the last at once, but a
  request that's already running goes on to its end.
- An account may have 12 requests open at once, and another gets 429. A body has to arrive within 10
  minutes.
- A modeler may keep 1,000 networks, counting copies. There's no quota in bytes for an account.
- An upload can't be deleted while it has copies. Deleting a copy deletes its history. Not even an
  admin may change or delete someone else's network.

### Merges

- A merge takes two or more basins. The new basin's id can't be one that the network has, or had
  before a merge, so that the history is never ambiguous. A request that names an unknown basin or a
  used id isn't kept in the history.
- Any link between two chosen basins connects them, in either direction. A path through a basin
  that wasn't chosen doesn't, and a way around a protected barrier doesn't allow a merge.
- A pump or an unprotected barrier inside a merge is removed, as a channel is. Links that end up
  between the same two basins stay separate.
- Rain is never averaged. Each series keeps the area that it falls on, and moves to the new basin.
- A merge can't be undone. To keep a stage, copy the copy, which takes along its history and its
  `dropped_refusals`.
- A refusal shows a barrier with the basins that it joined at that time.

### Dropped refusals

- A copy's history keeps 10,000 refusals, of 256 MiB in all once compressed. When a new refusal takes
  it over either limit, earlier ones are dropped until it's within both. Those that name no protected
  barrier go first, oldest first, and then the others, oldest first. The new one is never dropped, but
  a coarsening's count as new one at a time. So they can drop each other, or the entry that another was
  skipped for, which the next coarsening then records again. The reply still lists them all.
- A page's `next` still works after the entry that it follows has been dropped.

### How a coarsening chooses

- It starts with each basin as a group. Two groups may join if a link runs between them, they share a
  target level, no link between them is a protected barrier or a kept pump, neither is a kept basin,
  and either their areas add up to at most `max_area` or one of them is a sliver.
- The group of least area that may join another goes first, and joins the least that it may. A tie
  goes to the group whose first id comes first. Ids are ordered as in a download, so c10 is before c2.
- Each group of two or more is one merge, with its basins in id order. The merges go by their first
  ids. Each new id is the prefix and the lowest number from 1 up that gives an id never yet used.
- After the merges, it lists a refusal for each pair of basins that share a target level and have a
  protected barrier between them, unless either is kept. Their areas and the target don't matter. The
  pairs are in id order, and all have the next unused id as their `new_basin`.
