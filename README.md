# Roads With No Way Out

One wrong turn restriction can make a navigation system believe that a whole neighborhood has no exit.
This HTTP service keeps a road map in Postgres, and catches edits that would trap drivers or cut off an
address before they reach that map.

An editor submits a *batch* of changes. For each class of vehicle, the service works out where drivers can
go, before and after the batch, and writes a *report* of the new problems. A reviewer reads the report, and
then rejects the batch or *releases* it, which applies it to the map. If the batch makes a new trap, a
reviewer has to record an *exception* first, which says why that's acceptable.

## How it sees a map

- A *segment*, or road, runs between two junctions. An *address* has an entrance on one or more segments.
- A segment has two *directions*. A direction is *open* to a class of vehicle unless it's the wrong way up a
  one-way road, or the road is too low.
- A *turn* leads from the end of one direction to the start of another. Going straight on is a turn too.
- Editors mark some segments as *main*. A *circuit* is a set of directions that a class can drive around and
  between, and that holds a main segment.
- The *main network* is the circuit with the most main segments. An island may be another circuit, and so
  may the other way around a ring road.
- A direction is *connected* if permitted turns lead to it from the main network, and back again. A road is
  connected if either direction is. So an island is only connected if it has a segment for its ferry.
- A *trap* is a direction that drivers can reach from the main network, and that has no way back to it.

## Running it

You need Stet, Postgres 14 or later, and curl 7.82 or later. Run these commands in one shell, from the top of
the project. They build the server, start it on a development database, and wait until it answers at
http://127.0.0.1:8080. To use another database or address, set `DATABASE_URL`, `HOST` and `PORT`.

```sh
export ADMIN_TOKEN=$(openssl rand -hex 16)
stet build
kit/bin/with-database tmp/main &
curl -s --retry 60 --retry-delay 1 --retry-connrefused -o /dev/null 127.0.0.1:8080/healthz
```

Then add an editor and a reviewer, and submit a street with no way out. The numbers in these paths are those
that an empty database gives out.

```sh
api() { token=$1 route=$2; shift 2; curl -s -w '\n' "127.0.0.1:8080$route" -H "Authorization: Bearer $token" "$@"; }
api $ADMIN_TOKEN /accounts --json '{"name": "ed", "role": "editor"}'
api $ADMIN_TOKEN /accounts --json '{"name": "rita", "role": "reviewer"}'
ED=$(api $ADMIN_TOKEN /accounts/2/token -X POST | cut -d'"' -f4)
RITA=$(api $ADMIN_TOKEN /accounts/3/token -X POST | cut -d'"' -f4)

api $ED /batches --json '{"title": "Add Elm Street", "changes": [
  {"op": "put_segment", "id": "high", "from": "A", "to": "B", "is_main": true},
  {"op": "put_segment", "id": "high-2", "from": "B", "to": "C", "is_main": true},
  {"op": "put_segment", "id": "elm", "from": "B", "to": "D", "is_one_way": true},
  {"op": "put_address", "id": "1-elm", "segments": ["elm"]}]}'

api $RITA '/reports/1/areas?vehicle=car'
api $RITA /batches/1/release --json '{"report_id": 1}'  # 409 exception_needed
api $RITA /batches/1/exception --json '{"report_id": 1, "reason": "The exit opens in May"}'
api $RITA /batches/1/release --json '{"report_id": 1}'
```

Rita is shown that Elm Street traps cars, that one address is cut off, and that the one-way street is why:

```json
{"report_id": 1, "number": 1, "vehicle": "car", "problem": "trapped", "segments": ["elm"],
 "address_count": 1, "addresses": ["1-elm"],
 "boundary": [{"kind": "one_way", "segment": "elm", "from": "B", "to": "D"}]}
```

Her first release is refused, and the second succeeds because of her exception. To stop the server, run
`kill $!`.

## Routes

Each account has one role, which is `admin`, `editor` or `reviewer`.

| Route | Who | What it does |
|-|-|-|
| `POST /accounts`, `POST /accounts/:id/token` | admin | Adds an account, and replaces its token |
| `POST /batches` | editor | Takes a `title`, `changes` and perhaps a `base_version`, and returns the batch with its `report` |
| `POST /batches/:id/recheck` | any account | Makes a report on the map as it is now |
| `POST /batches/:id/exception` | reviewer | Takes a `report_id` and a `reason`, and accepts that report's traps |
| `POST /batches/:id/release` | reviewer | Takes a `report_id`, and applies the batch to the map |
| `POST /batches/:id/reject` | reviewer | Closes the batch |
| `GET /batches?status=`, `/batches/:id`, `/batches/:id/changes` | any account | Shows batches, which are `open`, `released` or `rejected` |
| `GET /batches/:id/conflicts` | any account | Lists an open batch's conflicts |
| `GET /reports/:id`, `/reports/:id/areas?vehicle=&problem=&since=` | any account | Shows a report's totals, and its areas |
| `GET /map`, `/map/segments`, `/map/turn-rules`, `/map/addresses` | any account | Shows the released map's version, and its parts |
| `GET /healthz` | anyone | Says whether the server is ready |

A list has `items` and `next`, and takes `limit` and `after`. A write to a batch may have an
`Idempotency-Key`. A batch that doesn't fit the map gets 422, with a `code` and the `id` at fault.

## Changes

A batch's changes apply in order, and only the result has to fit together. A `put` adds an item or replaces
the whole of it, including a segment's height limit.

| `op` | Fields, with optional ones in brackets |
|-|-|
| `put_segment` | `id`, the junctions `from` and `to`, [`is_one_way`, `is_main`, `max_height_cm`] |
| `set_height_limit` | `segment`, `max_height_cm` |
| `remove_height_limit` | `segment` |
| `put_turn_rule` | `id`, `kind`, `from_segment`, the junction `via`, `to_segment`, [`vehicles`] |
| `put_address` | `id`, and the `segments` that it has an entrance on |
| `remove_segment` | `id`, [`with_turn_rules`] |
| `remove_turn_rule`, `remove_address` | `id` |

A rule's `kind` is `ban`, which forbids its turn, `only`, which forbids the others, or `turnaround`,
which permits a U-turn. With no rule, every turn is permitted, except that a U-turn needs a dead end.
The classes of vehicle are `car` (200 cm), `van` (270), `bus` (340) and `truck` (400). A vehicle passes
under a limit of exactly its own height.

With `"with_turn_rules": true`, a segment is removed along with every turn rule whose `from_segment` or
`to_segment` it is at that point in the batch. A later change may put one back, but putting the segment back
doesn't restore them. Addresses are left alone. The change is shown as one, with the field only if it's `true`.

## Reports

A report lists *areas* for each class. An area is a group of adjoining roads that have the same new problem.
A problem that a road had before the batch isn't reported again. A new road that nobody can reach is
`unreachable`, unless it only adds to an old problem.

| An area's `problem` | Meaning | Needs an exception |
|-|-|-|
| `trapped` | A driver can get in, in at least one direction, and then can't get out, or is stranded (see "Finer rules") | Yes |
| `isolated` | It was connected, and now has no way in or out | Yes |
| `unreachable` | It has no way in, except perhaps as or through an old trap, or is too low | No |
| `severed` | It would be `unreachable`, but holds a road that was both main and connected, and isn't too low | Yes |

Areas are listed in that order for each class, except that a `severed` one keeps its place among the
`unreachable` ones.

An area's `boundary` lists what stops drivers from crossing it, whether that's old or new: a `turn_rule`, a
`one_way`, a `height_limit`, `no_turning_place` or a `removed_segment`.

An address is cut off only if none of its entrances is connected. So if a two-way road becomes a trap in
just one direction, that needs an exception, but its addresses aren't counted. An address with entrances in
several areas is listed in the first. One that the batch moves onto a road with an old problem is listed in
`moved_addresses`, and in no area. A report's `address_count` counts an address once, however many classes
lose it.

## Keeping many batches open

Two harmless batches can make a trap together. So each release makes every other report stale, and
those batches get 409 `stale_report` until they're rechecked.

**Conflicts.** A batch's `base_version` is the version of the map that it was written against, and never
changes. The default is its first report's version. A future one gets 422 `unknown_version`.

A batch *touches* each segment, turn rule and address that it puts or removes, and each segment whose
height limit it sets or removes, whatever the values. A turn rule or an address doesn't touch the segments
that it names. A batch *conflicts* on each of those items that a release after its base version touched too.
The rules that `with_turn_rules` removes count, going by the map as it is now. So a batch conflicts on a
rule that has been added to that segment since, but not on one that has been removed or moved elsewhere.

Its conflicts are listed as `{"kind": "segment", "id": "link", "batch_id": 7}`, which names the last such
release. They're in order of kind (`segment`, `turn_rule`, `address`), and then of the id's bytes. A closed
batch has none. Submitting or rechecking a conflicting batch gets 409 `edit_conflict`, with the first
conflict's fields, even if it doesn't fit the map either. So does a release that nothing else refuses.
The editor then writes a new batch.

**What's new.** A report *covers* an area if each of the area's segments and addresses is in one of that
report's areas with the same class and problem. `GET /reports/:id/areas?since=R` leaves out the areas that
report R covers, and shows the rest whole, with their own numbers. If R is about another batch, that gets
409 `wrong_report`.

**Exceptions carry over.** If a recheck makes a report that needs an exception, it gets the latest that a
reviewer recorded on an earlier report of that batch, of those that cover every area that needs one. Two
are never combined. It shows the original's reviewer, reason and time, and that report's id in
`carried_from`. It permits a release, and recording another gets 409 `already_excepted`.

## Finer rules

Most batches never meet these. NOTES.md has the rarest cases.

### New ways into an old trap

Extending an old trap isn't a new trap. But a direction that newly leads into it and has no other way out
is one, and so is a way from a connected road into an area that had no way in or out.

An old trap itself is only reported again if a connected direction gets a new way into it. The road that
this leads into is then `trapped`, and the rest of the old trap isn't listed. There are two kinds:
- A batch *opens* a turn if it permits one whose two directions were both open to the class and met, but
  which wasn't permitted.
- A *first way in* is at a junction where no connected direction could turn into that part of the trap. There,
  any turn counts that the class couldn't make before, such as one from a new road. Going on along a road
  that's split is no new turn.

### Stranded drivers

Drivers can also get stuck on a circuit that isn't the main network. They start on main roads, in each open
direction that's in a circuit, or was before the batch. A direction that they start on or can get to is
*stranded* if it has no way to any circuit. Its road is then `trapped`, unless it's `isolated`. A direction
that was already a trap or stranded isn't blamed for that, and nor is extending one.

### New roads behind an old problem

New roads that only add to an old problem, such as a stray stub, a low lane or an old trap, are taken in groups
that join each other. Such a group is an *estate*. It's `unreachable` if it has an entrance of a new address
that has no connected entrance, and is then one area with any `unreachable` or `severed` roads that it adjoins.
The roads with the old problem aren't listed, and nor are the pieces of one that's split or renamed.

### Splitting and renaming roads

A road is *redrawn* when a batch replaces it, between its same two junctions, by one segment, or by a
chain of segments through junctions that the batch adds. One piece may keep the old id, or none. Each
piece is judged, in each direction and for each class, by how the old road stood before the batch, even
if it has other restrictions or another road joins the chain. Areas name the pieces by their new ids.
The old road also says whether a piece was main, and which turns it had, so a ban has to be put back.

A road isn't redrawn if it stays in place, if either of its junctions is renamed, if it's merged with
the next road, or if the new route goes through a junction that was already on the map. Nor is it if one
batch removes it and another puts it back. A road that only joins a chain isn't a piece. In those cases
a segment is known by its id, and one with a new id is a new road.

Several chains may fit one road, or one segment may fit several roads. Then the chains are followed
from each old junction as far as a fork where they part, and the first of these that applies decides:
1. A stretch with a piece that keeps a road's id is that road's.
2. If the other stretches and roads all pair off, by their far junction and by the direction and height
   limit that they start with, each stretch fits just the roads that are like it.
3. Otherwise a stretch fits all of those roads, and may also be new if there are more stretches than
   roads. A piece between two forks may be new. It counts as having been connected if any of the roads
   whose chains overlap there was, and so does a stretch that ends at a fork.

A piece is judged by the strictest match that fits it. That errs toward needing an exception, and can
blame a batch for an old problem. To avoid it, let a piece keep the old id, and join the pieces to each
other in a later batch.

## Limits

**The main network and circuits**
- The main network is chosen by a count of main segments, and then by id, so a split or a rename can tip
  the choice. The report goes by the map as it would be released. So only splitting a road beyond a low bridge
  can make the town `isolated` for trucks, and an old dead end over there `trapped`, though no route changes.
- Away from the main network, only stranding is looked for. A road on an island can lose its way in with no
  report, and an address that was already disconnected isn't counted, even in a `trapped` area.
- Drivers only start on roads that are main after the batch. So an island with no circuit isn't checked, and a
  batch can strand drivers on one if it also unmarks its main roads.
- A circuit that's already a trap can be broken, or given a dead end, with no report.
- A boundary goes by the main network. Where drivers are stranded on roads that are connected the other way,
  as on a ring road, it can be empty and leave out the ban at fault.
- A road that has no way in can lose its exit with no report, even if it has an address.

**Old traps**
- A turn into an old trap only counts from a connected direction. Lifting a ban from the other way around a
  ring road isn't reported, and nor is any turn into an island's old dead end.
- Letting drivers onto a road that could already turn into an old trap makes no new turn, and isn't reported.
- Where a connected direction could already turn into an old trap, only an opened turn counts. So a new road
  at that junction isn't reported, and nor is lifting a ban from a direction that was closed. A ban there is
  also lost in silence if one batch removes its road, and another puts the road back.
- Extending an old trap into an area that had no way in or out isn't a new trap, since whoever gets there
  was trapped already.
- A new road that only an old trap leads to is `unreachable` if it joins a connected road that can't turn
  into it, though a driver in the old trap can get there.
- New roads that add to an old problem aren't listed unless they cut off a new address. A new address on an
  old road that was already disconnected isn't counted, unless it has an entrance in an area.

**Merging and renaming**
- Roads that are merged, or whose junctions are renamed, aren't redrawn. So a road that's merged under a
  new id as it's cut off is only `unreachable`, even if it was main, unless it strands drivers. If it also joins
  a road that was already disconnected, such as a low ramp, it can have no area, and its old addresses are in
  `moved_addresses`. A ban that's lost in the merge opens no turn.
- An old trap or dead end is blamed on a batch that renames both of its junctions, or merges its start into
  another.
- A batch can't say which road a piece comes from, except by keeping its id. Two roads between the same
  junctions that swap their restrictions as both get new ids look as if they were only renamed.

**Reports**
- An area lists only the restrictions on its boundary. If a ban shuts one direction of a road that stays
  connected, and so cuts off another road, no area lists that ban.
- In carrying an exception over, an address goes by the area that lists it. So one in an `unreachable` area
  doesn't stop that, even if it has another entrance in a `severed` one. Nor does one in `moved_addresses`.

**Size and time**
- A map has up to 100,000 segments, 100,000 turn rules and 200,000 addresses, with 16 segments at a
  junction and 8 entrances to an address. An id is 1 to 64 letters, digits or `-_.:`. A batch is up to
  16 MiB, its title 200 characters, and an exception's reason 10,000 bytes.
- A server runs four checks at once, and saves a large report alone. The accounts that are waiting for either
  take turns.
- There's no limit on what an editor stores, and batches and reports are kept for good. A batch of two
  bans can have a report that lists the whole map, once for each class.
- Each page of `since` compares the reports again. Reading 196,000 areas that way takes about 200 s, against
  3 s without it.
- Each page of conflicts looks for them all again. Reading 200,000 takes about a minute.
- A request has five minutes, including its wait. So batches that would take longer than that in turn can't
  all be sent together, and the last get 503.
- Saves only take turns within one copy of the server, and releases don't take turns with them. Where those
  overlap, one starts again, and a small write may wait longer.

## What's proved, and what's tested

### In short

What's *proved* has been checked by machine for every possible map and batch. What's *only tested* has been
tried on examples and on thousands of random maps.

Where roads keep their ids and their junctions, it's proved that:
- The service follows just the turns that the map permits.
- A road that loses its connection is always in the report.
- The report needs an exception if a connected direction becomes a trap, if a turn is opened from a connected
  direction into a trap, or if a main road that isn't too low loses its connection.
- A road is only listed if it has lost its connection or become a trap, or if it may have a new way into its
  old trap or newly strand drivers.

It's also proved that an address which loses its last connected entrance is counted, and only once. And a
release only goes ahead on that batch's report for the current map, with an exception if the report needs one.

Those proofs take the main network and the other circuits as given, and trust what's read from the database.
Finding the circuits, choosing the main network, and saving and loading are only tested. So are working out
which old road a split or renamed one was, the restrictions on a boundary, finding conflicts, and who may
call each route.

### Exactly what's proved

These are proved of a report, for any two maps, before and after a batch, and for every class. A road
*stays in place* if it keeps its id and both junctions.
- Exploring follows just the turns that the map permits, by its one-way streets, height limits, turn rules
  and dead ends.
- A direction is connected just if it's open, and permitted turns lead to it from the main network and back.
- A road that stays in place is reported if it loses its connection. It's `trapped` if a direction that was
  connected is now a trap.
- Otherwise such a road is only reported if a direction has become a trap, or if a connected direction turns
  into its old trap. That turn has to be newly permitted, or be from a road that's new, moved or redrawn. Or
  else a main road leads to a direction that has no way to a circuit, and that wasn't a trap or stranded.
- A main road that stays in place and isn't too low can't lose its connection without needing an exception,
  whichever roads are the main network afterward. A road is connected if either direction is.
- An opened turn from a connected direction into a trap makes that road `trapped`, if both roads stay in place.
- A new trap that a connected direction turns into is `trapped`, even on a new or redrawn road. That's only
  proved of a batch that leaves every old trap in place.
- A stranded direction needs an exception, if a driver can get there without being on one that was a trap or
  stranded. That's for drivers who start in a circuit, or on a road that stays in place and was in one. If the
  batch moves, redraws or removes an old trap or stranded road, it's only proved along roads that stay in place.
- A report needs an exception just if it has a `trapped`, an `isolated` or a `severed` area.
- An address is counted just if no entrance is connected, and it either had one that was, or is new and
  has one in an area. It's listed once for each class that loses it, and is in the total once.

Finding the circuits, and choosing the main network among them, are only tested. So are the other cases of
stranding, that extending a stranded road isn't blamed, which area lists an address, and which new roads are
listed as `unreachable`.

These are proved of a road that's new, redrawn or moved, given its *matches*, which are the old roads that
it may have been:
- If any match was connected and the road no longer is, it's reported. It then needs an exception if it's
  open and has no way out.
- Its trap is reported if a match was connected in that direction. It's also reported if a match wasn't a
  trap, and a driver can get there without going through an old trap.
- If every match was disconnected, it's only blamed for a trap that may be new, or for a turn into one that
  may be opened or be the first from a connected direction. Or else a main road leads to a direction that has
  no way to a circuit, and that may not have been a trap or stranded.
- If it's connected and turns into another road's trap, that's `trapped`, provided that the trap stays in place
  and no connected direction could turn into it. The road has to be new, or match a third one that couldn't.
- If it may be new, each new address on it is counted unless it has a connected entrance.
- An area is `severed`, and not `unreachable`, just if it holds a road that isn't too low, and that was or
  matches a connected main road.

Finding the matches is only tested. So are such a road's opened turns, a first way into a trap that's redrawn,
and how a piece is judged where chains fork.

These are proved of applying changes to a map in memory:
- The items that a batch touches are just those given under "Conflicts", and no one change alters an item
  that it doesn't touch. So `with_turn_rules` changes no other segment, and no address.
- If a batch is accepted, each `with_turn_rules` in it removes just the turn rules that name the segment at
  that point.

For segments and addresses, what a whole batch leaves is only tested. So is that the map which is reported
on, and the one that's released, are what those changes make.

These are proved of a release:
- Only the release route applies a batch. It does that at most once a call, with all of the batch's saved
  changes, after it has checked that the batch is open.
- It has first read the named report, and found that it's about that batch and the current version of the
  map, and has an exception if it needs one. No such report is refused.
- It has also passed the check for conflicts, with those changes and that batch's base version. If it
  succeeds, it has recorded what those changes touched, under the new version.

These are proved of exceptions and covering, given what was read from a report:
- The check before recording an exception passes just if the report is about that batch and the current
  version, needs an exception, and has none.
- A report covers an area just if it lists each of the area's roads and addresses, for its class and problem.
- An exception is only chosen to carry over if one is needed, and one report covers every `trapped`,
  `isolated` and `severed` area, for every class.

A proof knows which functions were called, and not what their SQL does. So saving and reading reports,
reading and writing the released map, and finding conflicts are only tested. So are the pages of `since`, and
that an exception is carried whenever one qualifies, and is the latest. At every commit, the database checks
that each released batch has a report on the version before it, with an exception if that needs one. It also
checks that a carried exception was recorded on a report of the same batch.

### How the rest is tested

- Whole reports are compared with a slow model on random maps: the main network, each road's matches, each
  area with its problem and its addresses, and each boundary. A second test lifts each restriction on an
  area's way in or out, and expects it in the boundary if that mends a road.
- A looser test doesn't use that model's rules for blame. It expects each road that's cut off to be listed,
  and each road that's listed to have a reason.
- Random batches that use `with_turn_rules` are compared with removing those rules one by one, in order of
  id: their refusals, reports, conflicts and released maps. Another order can reorder a boundary's rules.
- Random batches that redraw roads are compared with releasing the redrawing first.
- Random submissions, rechecks, exceptions and releases run through the server, and its reports, refusals,
  conflicts, new areas, carried exceptions and map are compared with the model.
- Each role and a stranger are tried on every route, including any that's added later.
- Random batches that move roads have to report each turn into a trap, at a junction where none began.
- Random batches have to need an exception for each main road that they disconnect, even if it's redrawn.
- Random batches that change turn rules, as they redraw roads or rename junctions, have to report each
  new turn into a trap.
- Random batches have to report the first way into an old trap at each junction, need an exception if they're
  the first to strand a driver on a ring or an island, and count each new address that's cut off on a new road.
- Large submissions and rechecks at random times have to be saved once each, with no conflict.
- What each kind of change does to the map, refusing a batch that doesn't fit, upgrading old rows, retries
  and races are tested by examples and simulated failures.

### The largest inputs

These scripts run the built server. `stet test --scripts` runs those in test/, and AGENTS.md says how to run
those in slow/.

| Script | What it does |
|-|-|
| test/largest_map.py | Builds a map at its limits, and traps nearly all of it |
| test/largest_circuits.py | Strands drivers on the longest ring road, and cuts off the largest estate |
| test/largest_redrawing.py | Splits every road of a map, up to the limit of segments |
| test/largest_old_traps.py | Opens thousands of turns on a full map, and severs it |
| test/largest_clearing.py | Removes every street with its turn rules |
| test/many_batches.py | Keeps batches open through 2,000 releases, and gives a batch 200,000 conflicts |
| test/kept_plans.py | Looks for a large batch's conflicts after many small ones', and needs `psql` |
| test/report_scans.py | Saves a large report after small ones, and needs `psql` |
| slow/worst_maps.py | Tries the costliest maps that the limits allow |
| slow/busy_server.py | Makes the longest writes among short ones |
| slow/batches_together.py | Sends 20 large batches together |

## Speed

- Checking a batch on a map at its limits takes about 2 s, even if it opens thousands of turns or severs the
  map, and the server uses about 500 MB. The costliest maps take 5 s and 1.2 GB.
- Removing streets with `with_turn_rules` is as fast as listing the rules.
- Recording what a release touches takes about half a second for each 100,000 items.
- Comparing two of the largest reports, for a page of `since` or to carry an exception, takes up to 2 s.
- A short write may wait a few seconds for one of the longest.
- Twenty large batches take about as long together as in turn, while another editor's small one waits for two
  or three of them.

## Upgrading from an older build

When you upgrade from a build that has no `base_version`, stop every copy of it first, since its releases
don't look for conflicts or record what they touch. It won't start on the database again.

A build that has no `with_turn_rules` ignores that field in a saved batch, and could release the batch with
its rules left in place. So don't run one while a batch that uses the field is open.
