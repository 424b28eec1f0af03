# Reviews

## 2027-01-09, of acee32d

One bug, which costs time and no data. I found no wrong answer and nothing lost.

### Bug: deleting a network with many rain scenarios can take minutes

**Input.** Start with `stet run` on an empty database, and send one request at a time. Every model
here has one level, and basins `b0`, `b1`, … of area 1, joined in a row by channels, with a gauge on
each. Every scenario has one step, and one rain series on each basin.

1. Upload 40 models of 5,000 basins, each with the one scenario `storm`. Wait 70 s.
2. Upload a model of 10 basins with the 20,000 scenarios `s0`, `s1`, …, which is 11.6 MiB.
3. Thirty times, upload a model of 5 basins with the one scenario `storm`, and delete it.
4. `DELETE` the network of step 2.

**Right answer.** 204 within a second or so. The same delete takes 0.3 s on a new database, and
test/plans.py holds that no route is much slower than that, "whatever was there before".

**What it did.** 204 after 120 s. With 50 basins and 5,000 scenarios in step 2 it took 44 s, and with
250 basins and 1,000 scenarios 9 s, each from an empty database.

The order matters. With step 3 before step 2 the 5,000 scenarios took 0.3 s. So did the 20,000 when I
uploaded them again, and waited 70 s before step 3.

### For the owner to decide

README.md or NOTES.md allows each of these. I tried them, and each could hurt a user.

- **Coarsening twice can erase a refusal that a reviewer needs.** Each coarsening records all its
  refusals again, even if it merges nothing. On a copy with 5,000 dikes, two of them filled the history
  with duplicates, and dropped the only entry for another protected barrier, which was made by hand.
- **A coarsening's refusals don't show just what a barrier prevented.** A dike between two basins of
  100 m² was recorded under a `max_area` of 50, which ruled out that merge anyway. A dike between two
  target levels wasn't recorded at all.
- **A refusal can be listed under an unrelated basin.** A coarsening refused a and b as `c1`, and the
  next made `c1` of x and y. `merges?basin=c1` then lists both.
- **A coarsened model may be too large to upload again,** and so can't be corrected. An upload of 13.6 MiB,
  coarsened under a prefix of 50 characters, downloaded as 23.3 MiB and got 413.
- **Slivers can take a basin any distance past `max_area`,** and the reply doesn't point that out. With
  a `max_area` of 10 and a `min_area` of 5, a basin of 10 m² with 100 neighbors of 4 m² became one of 410.
- **A modeler can fill the disk.** One copy of that upload added 37 MB, and each modeler may keep 1,000.
- **An admin can delete anyone's copy, and its history.** The admin's own token gets 403, but a new
  token for the owner gets 204.
- **The database doesn't guard a pump's direction or a basin's target level.** It let plain SQL change
  both in a copy, though it refused a new capacity. No route does either.
- **Two busy accounts hold up a third.** While two each made 12 copies of a large network, a small write
  waited 15 s. One account's 12 large downloads made it wait 3 s.

### What I tried, and found right

- 1,600 random models, each through five merges, copies or coarsenings, against my own model of NOTES.md:
  replies, previews, downloads, history, traces and totals. They had ties, slivers, kept basins, pumps,
  and ids such as `NULL`, `1.50` and `c01`.
- The edges of `min_area` and `target_basins`, odd numbers and names, repeated and unknown fields, and bad
  paths and paging.
- No token, a wrong token, a reviewer and another modeler, on the routes that write and on the preview.
- Retries: the same key four times at once, with another body or network, and after a delete or a restart.
- Coarsenings racing with each other, a copy and a preview. Killing the server during a coarsening of
  100,000 basins left the copy as it was, and the retry then made it.
- Seven shapes of model of 13 to 16 MiB, through a coarsening, a copy, the reads and a delete. The slowest
  request took 17 s.
