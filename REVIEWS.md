# Reviews

## 2027-01-08, at 19546de

Two bugs, and neither is in `with_turn_rules`. All of this was tried on the built server, with Postgres:
- 15,000 reports and 6,000 releases of random batches, four open at a time, against a model of my own. It
  checked clearing, refusals, conflicts, the released map, address counts, `since`, carried exceptions, and
  the blame for roads that stay in place. Redrawn roads were only tried by hand.
- Odd ids, titles, numbers, fields and cursors, and a stranger and each role on nine routes.
- Racing releases and a repeated submission on two copies of the server, and killing it during a large release.
- 100,000 rules at one junction, a road in 99,990 pieces, clearing one road 70,000 times, 30 exceptions on one
  batch, and large releases after many small ones.

Below, a dash is two-way, and an arrow one-way.

### Bug 1. A ban that traps drivers on a ring road gets an empty report, and is released with no exception
**Input.** The map has the main segments `m1` A–B, `m2` B–C and `m3` C–A, and the close `c` C–Q, limited to
380 cm. The batch puts one rule, a `ban` for trucks from `m1` via B to `m2`.

**Right answer.** Trucks have an area that needs an exception, and releasing gets 409 `exception_needed`. A truck
going from A to B was connected, and now has no permitted turn at B. SPEC.md says that a new trap needs an
exception, and so do rules 2 and 3 in NOTES.md. README.md's limit on choosing the main network speaks of a split
or a rename, and this batch has neither. The same ban for buses gives `trapped`, with `m1` and `m3`, and 409.

**What it did.** There's no area, `needs_exception` is false, and the release gets 200. Without `c`, a ban for
every class gets the same.

**Another input.** On that ring without `c`, a batch puts `t` B→P, and a ban from `m2` via B to `t`. That's
rightly `trapped`. Add an `only` from `m1` via B to `t`, which forces drivers into it. Now `t` is called
`unreachable`, no exception is needed, and the release gets 200.

### Bug 2. Reading a very large report with `since` takes minutes
**Input.** The map is a line of 49,001 main segments, with a two-way close at each of its 49,000 inner junctions.
A batch makes every close one-way inward, and gets report R1. A release puts an address on every close, and a
recheck gives R2. Read every page of `GET /reports/R2/areas?since=R1`.

**Right answer.** 196,000 areas, in seconds. The same pages take 3.4 s without `since`, and README.md says that
comparing two of the largest reports takes up to 2 s.

**What it did.** It gave the right areas in 200 s. Another report, of 50,000 areas, took 29 s against 0.6 s.
This is minor, since a page averages 0.1 s and it takes a batch that affects most of a large map.

### For the owner to decide
README.md or NOTES.md names each of these gaps, and you've settled some. Each could hurt a user, and none of
these batches needs an exception. Each map has the main segments `m1` A–B, `m2` B–C and `m3` C–D. *The old
trap* is `t` B→P, `t2` P→Q, and a ban from `m1` via B to `t`.

1. **Past a low bridge, trucks aren't checked.** The main road goes on from D under a 380 cm bridge, with a
   turnaround on each side. Beyond it are two main segments, and a one-way loop with an address. Limiting the
   loop's exit to 380 cm gives an empty report. With no limit on the bridge, trucks are `trapped`. A new trap
   on an island that has main roads and no ferry isn't reported either.
2. **A ban into an old trap can be lost in silence,** which is easier now that no 422 names the rule. With the
   old trap and the main segment `m0` Z–A, remove `m0` and `m1` with their turn rules, and put `m01` Z–B. The
   report is empty. So are both reports if one batch clears a side road that has such a ban, and the next
   puts the road back.
3. **Merging a close as it's cut off spares the exception, and can hide the close.** The map has `c1` B–P, `c2`
   P–Q and `c3` Q–R. Removing `c1` is `isolated`. If `c2` and `c3` also become `c23` P–R, it's `unreachable`. If
   a 190 cm ramp also joins P, there's no area, and the close's address is in `moved_addresses`. NOTES.md allows
   that, but "Limits" in README.md says `unreachable`.
4. **More drivers can be let into an old trap.** With the old trap, `w` B→C, and a ban from `w` via B to `t`,
   making `w` two-way and lifting that ban gives an empty report. So does adding a new road at B.
5. **New addresses inside an old trap aren't counted.** With the old trap, a new street Q–E with a new address
   gives an empty report.
6. **The ban at fault can be missing from the report.** A ban shut one direction of a road that stayed connected,
   and so cut off a one-way loop. The loop's boundary listed only old restrictions.

## 2027-01-08, at 530fd4c

A second look at the same code, where the review above didn't go. There are two more bugs, both about time on
large input. No report was wrong, and no data was lost. Bugs 1 and 2 are still open, so the numbers go on from
there. All of this was tried on the built server, with Postgres and four cores:
- 21,800 random batches, each submitted as it was and again with about half of its side roads split or renamed.
  They agreed on exceptions and address counts. Three listed other roads, and README.md allows the two of those
  that I read. As many more also merged junctions, moved ends and swapped ids, and were only checked for a 201.
- Upgrading a database in use from 4719368, with a waiting exception, a conflict and an `Idempotency-Key`.
- Keys reused by another account, on another batch, after a refusal and after a release.
- 150 races of exceptions, releases, rejections and rechecks, 200 rechecks at once, callers that hang up, and
  cutting the server's idle connections to the database.
- A large release after Postgres has analyzed a small map, and areas with 196,000 restrictions each.

Each map below has the main segments `m1` A–B, `m2` B–C and `m3` C–D.

### Bug 3. Large batches that are sent together take minutes, and many then get 503
**Input.** An editor submits 20 batches at the same time. Each puts the 60,000 segments `s0` `a0`–`b0`, `s1`
`a1`–`b1` and so on, which join nothing, so each report has 240,000 areas.

**Right answer.** All get 201, in about the 56 s that they take one after another. They're within the limits,
none changes the map, and README.md says that checks which are waiting take turns.

**What it did.** It took 202 s, and 7 got 503 `it can't be done now`, each after more than three minutes. In a
second run it took 208 s, and 13 got 503. Those batches weren't saved. Meanwhile another editor's batch of one
address waited up to 32 s, where README.md says a few seconds.

**Another input.** There are 30 open batches, of 10,000 such segments each, and a release makes them all stale.
Rechecking them one after another takes 13 s. Rechecking them at the same time took 64 s, though all got 200.
It takes large reports: 40 batches of 1,000 segments were as quick either way.

### Bug 4. Reading all of a large batch's conflicts takes a minute
**Input.** Submit a batch that puts 200,000 addresses on `m1`. Submit it again, and release the copy. Read every
page of the first one's `GET /batches/:id/conflicts`.

**Right answer.** 200,000 conflicts, in seconds. The same number of pages of `GET /map/addresses` take 0.9 s.

**What it did.** It gave 200,000 conflicts in 65 s. Like bug 2, this is minor, since a page takes 0.3 s.

### For the owner to decide
These are in addition to the six above. README.md or NOTES.md names or allows each.

7. **A main road can be led into the middle of an old trap.** With the old trap, replace `m3` by the main
   segments `m3` C–P and `m4` P–D. Drivers on them can now turn into `t2`, with no ban. The report is empty, and
   the release gets 200. So it does if the batch splits a trap and a main road at one new junction. README.md
   allows that, since no turn is opened. But NOTES.md calls a road that becomes a new way in a new trap, and
   "Limits" only excuses one that joins where the trap begins.
8. **One old stub hides a whole new estate that nobody can reach.** A batch puts `e1` P–E and `e2` E–F, each with
   a new address. That's `unreachable`, with 2 addresses. If the map already has a stray `stub` Y–P, the report
   is empty. It's also empty if P is reached by an old lane B–P, limited to 250 cm, though no van, bus or truck
   can get to the new addresses.
9. **A road that's only an exit can lose it in silence.** The map has `d` P→B, with a depot's address. Banning
   the turns from `d` to `m1` and to `m2` gives an empty report, and the release gets 200.
10. **Only splitting a road can be blamed for cutting off the town.** The map also has the main segments `br` D–E,
    limited to 380 cm, `n1` E–F and `n2` F–G. There are turnarounds on `m3` at D and on `n1` at E, an address on
    `m1`, and `t` F→P. A batch splits `n2` in three. For trucks, `m1` to `m3` are `isolated` with that address,
    `t` is `trapped`, and the release needs an exception. No truck's route has changed. Once that's released,
    gap 1 applies to the town's side of the bridge.
