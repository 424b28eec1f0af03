# Notes

## Open questions about the spec

- **Does a retry have to repeat a refusal of any size?** Taken as no. A reply of over 1 MiB isn't
  saved, so its retry gets 409 `already_refused` with no obstacles. They're in the history until
  that entry is dropped, and sending the merge under a new key gives them again.

## Rules that must always hold

1. A merge never changes the total land area, or the total storage at any listed water level.
2. Only connected basins with the same target water level are merged.
3. Basins are never merged across a protected barrier. Every refusal tells the modeler all that was
   in the way. Reviewers can see it too, unless it has since been dropped and counted.
4. A link is only removed if both its ends were merged. Every other keeps its direction, and a pump
   its capacity.
5. No gauge and no rain is lost, or left on a basin that's gone.
6. Every original basin can be traced to exactly one basin of a copy.
7. An uploaded network never changes, and only a copy's owner changes that copy.
8. Dropping refusals changes no model, no trace, no merge that was made, and no other network.
9. Uploading a download gives exactly the same model, whenever it fits the limit.

## Other rules

- An id in a model has 1 to 64 ASCII letters, digits, dots, dashes and underscores, and doesn't
  start with a dot. Case matters. It's unique within its list.
- A network has one list of levels, and every basin gives its storage at each.
- Any link between two chosen basins connects them, in either direction. A path through a basin
  that wasn't chosen doesn't, and a way around a protected barrier doesn't allow a merge.
- Rain is never averaged. Each series keeps the area that it falls on, and moves to the new basin.
- A merge takes two or more basins. The new basin's id can't be one that the network has, or had
  before a merge, so that the history is never ambiguous.
- A merge that names an unknown basin or a used id isn't kept in the history.
- A merge can't be undone. To keep a stage, copy the copy, which takes its history along.
- A refusal shows a barrier with the basins that it joined at that time.
- A link joins two different basins, so outside water has to be modeled as a basin. Links that end
  up between the same two basins stay separate.
- Only a barrier can be protected, and each barrier has to say whether it is. A pump or an
  unprotected barrier inside a merge is removed, as a channel is.
- Storage can't fall as the level rises. A scenario's rain can't cover more land than a basin has.
- A model has at most 10^12 m² of land, and 10^12 m³ of storage at any level. A level is within
  10,000 m of zero, a capacity is at most 10^6 m³/s, a step's rain is at most 100,000 mm, and a
  scenario has at most 10^6 steps of at most 10^6 minutes.
- A downloaded model's lists are sorted by id, and its rainfall by scenario and basin.
- An upload can't be deleted while it has copies. Deleting a copy deletes its history. Not even an
  admin may change or delete someone else's network.
- Everyone with an account reads everything. An admin sees each new token, so can act as its owner.
- A new token ends the last at once, but a request that's already running goes on to its end.
- An account may have 12 requests open at once, and another gets 429. A body has to arrive within 10
  minutes.
- A modeler may keep 1,000 networks. There's no quota in bytes for an account.
- A copy's history keeps 10,000 refusals, of 256 MiB in all once compressed. When a new refusal takes
  it over either limit, earlier ones are dropped until it's within both. Those that name no protected
  barrier go first, oldest first, and then the others, oldest first. The new one is never dropped.
- `dropped_refusals` is 0 for an upload. A new copy starts with its source's number.
- A page's `next` still works after the entry that it follows has been dropped.
