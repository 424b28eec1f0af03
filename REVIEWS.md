# Reviews

## 2027-01-09, of acee32d

One bug, which costs time and no data. I found no wrong answer and nothing lost.

### Bug: deleting a network with many rain scenarios can take minutes

**Input.** Start with `stet run` on an empty database, and send one request at a time. Every model
here has one level, and basins `b0`, `b1`, … of area 1, joined in a row by channels, with a gauge on
each. Every scenario has one step, and one rain series on each basin.

1. Upload 40 models of 5,000 basins, each with the one scenario `storm`. Wait 70 s.
2. Upload a model of 10 basins with the 20,000 scenarios `s0`, `s1`, …, which is 11.6 MiB.
3. Thirty times, upload a model of 5 basins with the one scenario `storm`, and delete it.
4. `DELETE` the network of step 2.

**Right answer.** 204 within a second or so. The same delete takes 0.3 s on a new database, and
test/plans.py holds that no route is much slower than that, "whatever was there before".

**What it did.** 204 after 120 s. With 50 basins and 5,000 scenarios in step 2 it took 44 s, and with
250 basins and 1,000 scenarios 9 s, each from an empty database.

The order matters. With step 3 before step 2 the 5,000 scenarios took 0.3 s. So did the 20,000 when I
uploaded them again, and waited 70 s before step 3.

### For the owner to decide

README.md or NOTES.md allows each of these. I tried them, and each could hurt a user.

- **Coarsening twice can erase a refusal that a reviewer needs.** Each coarsening records all its
  refusals again, even if it merges nothing. On a copy with 5,000 dikes, two of them filled the history
  with duplicates, and dropped the only entry for another protected barrier, which was made by hand.
- **A coarsening's refusals don't show just what a barrier prevented.** A dike between two basins of
  100 m² was recorded under a `max_area` of 50, which ruled out that merge anyway. A dike between two
  target levels wasn't recorded at all.
- **A refusal can be listed under an unrelated basin.** A coarsening refused a and b as `c1`, and the
  next made `c1` of x and y. `merges?basin=c1` then lists both.
- **A coarsened model may be too large to upload again,** and so can't be corrected. An upload of 13.6 MiB,
  coarsened under a prefix of 50 characters, downloaded as 23.3 MiB and got 413.
- **Slivers can take a basin any distance past `max_area`,** and the reply doesn't point that out. With
  a `max_area` of 10 and a `min_area` of 5, a basin of 10 m² with 100 neighbors of 4 m² became one of 410.
- **A modeler can fill the disk.** One copy of that upload added 37 MB, and each modeler may keep 1,000.
- **An admin can delete anyone's copy, and its history.** The admin's own token gets 403, but a new
  token for the owner gets 204.
- **The database doesn't guard a pump's direction or a basin's target level.** It let plain SQL change
  both in a copy, though it refused a new capacity. No route does either.
- **Two busy accounts hold up a third.** While two each made 12 copies of a large network, a small write
  waited 15 s. One account's 12 large downloads made it wait 3 s.

### What I tried, and found right

- 1,600 random models, each through five merges, copies or coarsenings, against my own model of NOTES.md:
  replies, previews, downloads, history, traces and totals. They had ties, slivers, kept basins, pumps,
  and ids such as `NULL`, `1.50` and `c01`.
- The edges of `min_area` and `target_basins`, odd numbers and names, repeated and unknown fields, and bad
  paths and paging.
- No token, a wrong token, a reviewer and another modeler, on the routes that write and on the preview.
- Retries: the same key four times at once, with another body or network, and after a delete or a restart.
- Coarsenings racing with each other, a copy and a preview. Killing the server during a coarsening of
  100,000 basins left the copy as it was, and the retry then made it.
- Seven shapes of model of 13 to 16 MiB, through a coarsening, a copy, the reads and a delete. The slowest
  request took 17 s.

## 2027-01-09, of 5845a76

A second review of the same code, which looked where the first didn't. One more bug, which costs time
and no data. I found no wrong answer and nothing lost. I didn't try the bug above again.

### Bug: deleting a model that replaced a deleted one can take minutes, or fail

**Input.** The large model has one level, and 40,000 basins `b0`, `b1`, … of area 1, joined in a row by
channels, with a gauge on each. It has one scenario of 60 steps, and one rain series on each basin. That's
12.4 MiB. Start on an empty database, with Postgres's default settings, and send one request at a time.

1. Upload examples/polder.json, and then the large model. Note how long that took, which was 7 s here.
2. Wait for Postgres's autovacuum, which comes once a minute. It has come when `pg_stat_user_tables` has
   a `last_autoanalyze` for `link`. Call that time T.
3. At T + 10 s, `DELETE` the large network.
4. Upload the large model again, timed so that it's three quarters done at T + 60 s.
5. As soon as that has its reply, `DELETE` it.

**Right answer.** 204 in about 4 s, as in step 3. The request is valid, and test/plans.py holds that no
route is much slower than on a new database, "whatever was there before".

**What it did.** 503 "it can't be done now" after 300 s, and the network was still there. Sent again, the
delete took 3 s. With 25,000 basins and 150 steps, step 5 got 204 after 269 s, against 2.6 s in step 3.

The timing only makes it repeatable. I first saw it by uploading and deleting that smaller model over and
over, beside the polder. Of 24 deletes, 22 took about 3 s, one took 262 s, and I stopped the last after two
minutes. With a copy and a coarsening before each delete, none of 19 rounds was slow.

### For the owner to decide

- **A retry is only safe for a day,** and README.md gives no limit. After I aged the saved keys by 25
  hours, an upload under its old `Idempotency-Key` made a second network.
- **A refusal can't be found by an original's id.** After coarsening the polder,
  `merges?outcome=refused&basin=town` is empty, and so is `basin=south`, though the dike between those two
  prevented a merge. The entry only names c1 and c2, so a reviewer has to look in the trace first.
- **README.md's "under a second on 5,000 basins" doesn't hold with much rain.** With four scenarios of 168
  steps, the preview took 0.6 s and the coarsening 4.5 s. Its ticket only asked for seconds.

### What I tried, and found right

- Two servers on one database, with 12 clients writing at random while 1,307 database connections were
  cut, some at the commit. With retries under their keys, no write was lost or made twice. Each of the 799
  networks equaled its upload with its history replayed.
- Upgrading a used database from the builds of 9426849 and 662cb73, and then a `pg_dump` and restore.
  Models, traces and histories were the same, and old retries still worked.
- One key from two accounts, after a new token, and on a delete. A retry that waits 10 s for its first
  request gets 503, and the first reply later. Eight copies at once for the last place in a quota.
- Numbers of 8 million digits, huge exponents, deep nesting, nulls, other encodings and a body cut short.
- Models of nearly 16 MiB with 325,000 rain series, 1,340,000 levels or 330,000 parallel links, and replies
  of 55 MiB. Twelve previews of 150,000 basins at once, beside a coarsening. A chain of 2,999 merges by hand.
