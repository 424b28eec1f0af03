# Drainage model simplifier

Flood modelers describe low-lying land as basins that are joined by channels, pumps and barriers.
They often need a coarser model that runs faster, and this HTTP service makes one. It keeps its data
in Postgres.

A modeler uploads a network of basins, copies it, and merges neighboring basins of the copy. They can
name the basins for each merge, or have the service choose, and coarsen the whole copy in one request.
The service adds up the basins' land and storage, removes the links between them, and reattaches the
other links, the gauges and the rain. It never merges across a protected barrier. Reviewers can trace
each new basin to its originals, and see what prevented a merge.

## Trying it

You need Stet, Postgres 14 or later, and curl 7.82 or later. Run all of these commands in one shell,
from this folder. Each reply is shown under its command, with line breaks added and `…` for the time.

First start the server in the background, and wait for it. It makes a development database of its own.

    export ADMIN_TOKEN=a-token-for-trying-it-out
    stet run > server.log 2>&1 &
    curl -s --retry 600 --retry-delay 1 --retry-connrefused 127.0.0.1:8080/healthz
    # ok

Upload [the sample polder](examples/polder.json), which has five basins, and copy it.

    api() { route=$1; shift; curl -s -H "Authorization: Bearer $ADMIN_TOKEN" "127.0.0.1:8080$route" "$@"; echo; }
    api /networks --json @examples/polder.json
    # {"id":1,"name":"Polder","owner_id":1,"created_at":"…"}
    api /networks/1/copies --json '{"name": "Coarse"}'
    # {"id":2,"name":"Coarse","owner_id":1,"original_id":1,"created_at":"…"}

Merge north and south. The ditch between them is removed.

    api /networks/2/merges --json '{"basins": ["north", "south"], "new_basin": "fields"}'
    # {"id":1,"outcome":"merged","new_basin":"fields","basins":["north","south"],
    #  "removed_links":[{"id":"ditch","kind":"channel","from":"north","to":"south"}],
    #  "modeler_id":1,"created_at":"…"}

The town can't join them, because it's behind a protected dike.

    api /networks/2/merges --json '{"basins": ["fields", "town"], "new_basin": "all"}'
    # {"error":"those basins can't be merged","code":"merge_refused","id":2,"outcome":"refused",
    #  "new_basin":"all","basins":["fields","town"],"removed_links":[],"obstacles":{
    #  "protected_barriers":[{"id":"dike","kind":"barrier","from":"fields","to":"town","protected":true}],
    #  "target_levels":[],"unreachable":[]},"modeler_id":1,"created_at":"…"}

Have the service merge whatever else it can.

    api /networks/2/coarsen --json '{"prefix": "c", "target_basins": 1}'
    # {"basins_before":4,"basins_after":3,"merges":[{"new_basin":"c1","basins":["east","town"],
    #  "removed_links":[{"id":"culvert","kind":"channel","from":"east","to":"town"}]}],
    #  "refusals":[{"new_basin":"c2","basins":["c1","fields"],"obstacles":{
    #  "protected_barriers":[{"id":"dike","kind":"barrier","from":"fields","to":"c1","protected":true}],
    #  "target_levels":[],"unreachable":[]}}]}

Trace the three basins that are left to their originals. Then save the coarser model, and stop the server.

    api /networks/2/trace
    # {"basins":[{"id":"c1","originals":["east","town"]},{"id":"fields","originals":["north","south"]},
    #  {"id":"river","originals":["river"]}]}
    api /networks/2/model > coarse.json
    kill $!

The development database is kept, so the ids are higher on a second try. To start again from 1, remove
the folder that the top of server.log names.

## Running it for a team

`stet release` builds the server, which takes its settings from these environment variables.

| Variable | What it is |
|-|-|
| `ADMIN_TOKEN` | The first admin's bearer token. It needs at least 16 bytes, and should be random, as from `openssl rand -hex 16` |
| `DATABASE_URL` | The address of the Postgres database. The server makes and upgrades its own tables |
| `HOST`, `PORT` | Where it listens, which is 127.0.0.1:8080 by default |
| `HOSTS` | The names that it answers to |
| `SQL_POOL` | How many connections it makes to the database. Keep it at 16 or more, or one account can hold them all |

The admin then adds an account for each colleague, and hands them its token. A `reviewer` may read
every network, a `modeler` may also write, and an `admin` may also manage accounts.

## Routes

Every route but `/healthz` needs a token, in the header `Authorization: Bearer TOKEN`.

| Route | What it does |
|-|-|
| `POST /networks` | Uploads `{name, model}`, of up to 16 MiB |
| `GET /networks` | Lists the networks. A copy's `original_id` names its upload |
| `GET /networks/:id` | Gives its counts, its total area, its total storage at each level, and `dropped_refusals` |
| `GET /networks/:id/model` | Gives its model, in the form that's uploaded |
| `POST /networks/:id/copies` | Makes a copy of your own, from `{name}` |
| `DELETE /networks/:id` | Deletes a network of your own |
| `POST /networks/:id/merges` | Merges `{basins, new_basin}` in a copy of your own |
| `POST /networks/:id/coarsen` | Chooses groups in a copy of your own, and merges them all |
| `POST /networks/:id/coarsen/preview` | Says what that would do, and changes nothing. Any account may use it on any network |
| `GET /networks/:id/merges` | Lists what was tried, oldest first. Filter by `outcome` (`merged` or `refused`) and `basin` |
| `GET /networks/:id/trace` | Lists each basin with the ids of its originals |
| `GET /networks/:id/trace/:basin` | Gives one basin, its originals in full, and the merges that made it |
| `POST /accounts` | Adds `{name, role}` |
| `POST /accounts/:id/token` | Gives the account a new bearer token, which ends its last. For account 1, change `ADMIN_TOKEN` instead |
| `GET /healthz` | Says whether the server is up |

### Lists and errors

A list takes `limit`, which is 1 to 100, and `after`, which is the last page's `next`. A page of the
history has fewer entries if they're large, so go on until there's no `next`.

An error has an `error` that says what's wrong, and may have a `code` and the `field` at fault.

### Merging by hand

A merge that's made gets 201 with its `removed_links`. One that's refused gets 409 `merge_refused`
with all of its `obstacles`. Those are the `protected_barriers`, the `target_levels` if they differ,
and the basins that are `unreachable` from the first one listed.

### Coarsening

A coarsening and its preview take these fields, and need `max_area` or `target_basins`.

| Field | What it is |
|-|-|
| `prefix` | An id of up to 50 characters. A new basin's id is this and a number |
| `max_area` | The largest area that a new basin may have, unless a sliver takes it past that |
| `min_area` | A group under this area is a sliver, and may join a neighbor whatever their areas. It needs a `max_area` that's at least as large |
| `target_basins` | How many basins are wanted. Missing it isn't an error |
| `keep_basins` | Basins to leave unmerged, none by default. An unknown one gets 409 `unknown_basin` |
| `keep_pumps` | Whether every pump has to survive, true by default |

Both get 200 with `basins_before`, `basins_after`, the `merges`, and the `refusals` that show where a
protected barrier stands in the way. Each of those has its `new_basin` and `basins`, and its
`removed_links` or `obstacles`. Given `min_area`, the reply also has `slivers`, which are the ids of the
resulting basins that are still under it. [NOTES.md](NOTES.md) says how the groups are chosen.

A coarsening takes under a second on 5,000 basins, or several with much rain, and up to half a minute
on the largest model.

### The history

Each merge by hand is added to its copy's history, whether it's made or refused. A full history drops
earlier refusals to make room, and the network's `dropped_refusals` says how many it has lost.

A coarsening adds its merges and then its refusals. It skips a refusal if, when it began, the history
held one of exactly those two basins, in either order and under any `new_basin`. Skipping drops
nothing, and the reply still lists that refusal.

The `basin` filter follows a basin forward. It lists the merge that made that basin, if any, and each
entry whose `basins` has it, or one that it had by then gone into. It doesn't list what happened to
other basins before they joined it. A refusal made no basin, so its `new_basin` is ignored.

### Retries

Any write but a new token can be sent again under the same `Idempotency-Key` header, without being
made twice. That's only safe for a day. After that the key is forgotten, and the write is made again.

A retry gets the first reply, even for a refusal that has since been dropped. If that reply was over
1 MiB or its network has been deleted, the retry gets 409 `already_done`, or `already_refused` for a
refusal. A different request under a used key gets 409 `key_reused`.

## The model

A model is a JSON object of these lists. Only the first two are required.

| List | Each item |
|-|-|
| `levels` | A water level in meters, such as above NAP. They rise |
| `basins` | `id`, `area` in m², `target_level`, and `storage`, which has the m³ held at each level |
| `links` | `id`, `from`, `to` and a `kind`: a `channel`, a `pump` with a `capacity` in m³/s, or a `barrier` with `protected` |
| `gauges` | `id` and `basin` |
| `scenarios` | `id`, `step_minutes` and the number of `steps` |
| `rainfall` | `scenario`, `basin`, the `area` that it falls on, and `depths`, which has the mm of each step |

Numbers are exact, with up to 2 decimals for an area, 6 for a capacity and 3 for the rest. One with
more is refused, and never rounded.

A download writes each number in its shortest plain form, such as `0`, `-1.5` or `100000000000`.
Other replies may have zeros at the end. To correct a model, download it, edit it and upload it
again. That upload is limited to 16 MiB too, and a download can be larger than the upload that it came
from, as when that used exponents or a merge gave a longer id. One that no longer fits gets 413.

[NOTES.md](NOTES.md) has the service's other rules and limits.

## What's proved, and what's tested

The main rules for working out a merge, a coarsening and a trace are proved, so they hold for every
input. At each write, the database also checks that a copy has lost nothing. The SQL that loads and
saves a network, and the reading of requests and writing of replies, are only tested.

`stet prove` runs the proofs, and `stet test --scripts` runs the tests. The scripts need Python 3,
`psql` and `pg_dump`.

### Proved

The function that works out a merge is proved to keep these rules, for every model and choice of basins.

- The total area, and the total storage at each listed level, stay exactly the same.
- It merges if, and only if, the basins are connected, share a target level, and have no protected
  barrier between them. A refusal lists exactly the protected barriers between them, each basin's
  target level if those differ, and the basins that can't be reached from the first.
- The new basin has that target level, and the other basins don't change.
- Just the links with both ends in the group are removed, and never a protected barrier. It reports
  exactly those. Every other link keeps its direction and capacity, and an end that was in the group
  is now on the new basin.
- Every gauge and every rain series is kept, unchanged apart from following its basin.
- Given an unused id, it leaves a valid model valid. So no two basins share an id, and every link,
  gauge and rain series is on a basin that exists.

The function that chooses a coarsening's groups is proved to keep these, for every model and any limits
that it's given.

- Each step takes the group of least area that may join another, and joins it to the least that it
  may. A tie goes to the group whose first basin comes first in the model.
- Two groups only join to more than `max_area` if one of them is a sliver.
- No group of two or more has a kept basin, a kept pump, a protected barrier or two target levels.
- It never goes past `target_basins`. If it stops above that, or none is given, no two groups may join,
  so no sliver is left that could have joined a neighbor.

It's only tested that a coarsening hands its limits to that function unchanged, and merges every group
that was chosen. So it isn't proved that a coarsening merges all that it could, or clears any sliver.

The function that works out a whole coarsening is proved to keep these.

- The total area, and the total storage at each listed level, stay exactly the same. That each new
  basin gets its own group's storage and target level is only tested.
- Without `min_area`, it makes no basin larger than `max_area`. With it, only slivers take a new basin
  past that: leave out the basins under `min_area`, and the rest fit in `max_area` or are a single basin.
- It merges no kept basin, removes no kept pump or protected barrier, and never merges past
  `target_basins`.
- Given `min_area`, it lists exactly the resulting basins that are under that, in id order. Otherwise it
  gives no list.
- Just the links with both ends in one merge are removed, and that merge reports exactly those. Every
  other link, gauge and rain series is kept, unchanged apart from following its basins.
- The new ids are all different, and none is among the ids that it's told the network has or had.
- Each refusal lists exactly the protected barriers between its two basins, of which there's at least
  one. Every protected barrier between basins of one target level is listed, unless either is kept.

That each group is connected is checked on every call, by the function that works out a merge.

These are proved of the check on an upload, and of tracing.

- The check passes if, and only if, the model's parts fit together as
  [src/validity.stet](src/validity.stet) defines. Any of such a model's basins add up to an area and
  volumes that are in range.
- If each merge in a history took basins that the copy then had, and an unused id, then each original
  is in the trace of exactly one of the copy's basins, the one that it was merged into. A trace lists
  nothing else. That the trace routes reply with this trace is only tested.

The function that follows a basin forward is proved to find exactly the merges that took that basin, or
the one that it had by then gone into, in order. That the `basin` filter then lists the right entries
is only tested.

The function that makes room for a new refusal is proved to keep these, for any earlier refusals.

- It drops just enough of them to bring the history within 10,000 refusals and 256 MiB, or all of
  them if that isn't enough. It drops none while there's room.
- Those that name no protected barrier go first, oldest first, and then the others, oldest first.

These are proved of every route, including any that's added later.

- A network's contents are only written by the request that creates it, or after it has been locked
  as the caller's own and found to be a copy. So no route can change an upload's contents.
- A new network is only filled with a model that passed the check, or one that was loaded from a
  network.
- Only the merge and coarsen routes replace basins. The merge route loads the basins that the request
  names, from the locked network, checks that the new id is unused, and saves the merge's result in
  place of those same basins. The entry that it records and returns has that merge's outcome, removed
  links and obstacles.
- The coarsen route and its preview call the same function, on the network in the path and with the
  request's limits, and return its report. The coarsen route locks the network first, saves from that
  result, and passes just the report's merges and refusals to the history, in order. Neither accepts
  a `min_area` without a `max_area` that's at least as large.
- The only other route that adds to a history is the one that makes a copy, which takes its
  source's, once.

The proofs stop at the SQL. They show which of the program's functions are called, in what order and
with what, and not which rows a statement reads, locks or writes. They say nothing about a request
that panics or runs out of time, though that saves nothing.

### Checked by the database

Whichever route or program writes, the database refuses a transaction that would break one of these.
[src/schema.sql](src/schema.sql) shows how.

- A copy has its upload's levels and total area, and the same total storage at each level.
- Each original is either a basin of the copy, or named by one merge in its history. No merge reuses
  a basin's id.
- Each of the upload's links is in the copy, with its kind, capacity and protection, or is listed as
  removed. A protected barrier has to be in the copy.
- A copy has its upload's gauges, scenarios and rain, and no link, gauge or rain is on a missing basin.
- An upload is as it was when it was added, or is deleted whole.

Storage, originals, links, gauges, scenarios and rain are compared by running checksums of 64-bit
hashes, so that a merge doesn't have to read the whole network. Those catch a mistake, but not a
forgery or a write to the checksums' own table. They don't check which basin a link, a gauge or rain is
on, a pump's direction, or whether a merge was allowed. Triggers check exactly that each one's basin and
scenario exist.

The database refuses a `truncate` of the networks, the basins or the scenarios. It doesn't notice one
of the links, the gauges, the rain or the history.

### Only tested

- Tests check that the statements load, lock and save the right rows, and that a valid request is
  accepted.
- They cover reading a request, the limits on single values, and the field that an error names.
- They cover the JSON of each reply, the summary, the lists, and the merges that a trace lists.
- They check that a download's numbers are in their shortest form, and that uploading it gives the
  same model.
- They check that a full history is noticed, that its earlier refusals are found with their sizes and
  barriers, and that the chosen ones are deleted and counted.
- They check that a coarsening leaves the same model, traces, history and `dropped_refusals` as merging
  by hand, and is saved whole or not at all. That includes picking out the part of the model to save,
  and skipping just the refusals that the history already has.
- They check that a coarsening finds the ids that a network once had, and takes the lowest number for
  a new one. They also check the order of its merges and refusals, a refusal's `new_basin`, and that no
  pair is refused twice or across target levels.
- They cover starting up, signing in, roles, retries, the quotas, who owns a network, and deleting one,
  including how long that takes.
- They check that writes take turns, and that one account's requests don't hold up another's.

The tests in src/scenes/ compare the server's merges, coarsenings, refusals, models, history and traces
with a plain model of the rules. They race writes with each other, start reads at every stage of a merge
or a delete, crash the server during a merge and a coarsening, and send the database writes that it has
to refuse. The scripts in test/ run models of the largest size, time the routes on databases with
different pasts, and time the `basin` filter on the largest history. Those in slow/ take longer, so
`stet test` leaves them out.
