# Notes

## Rules that must always hold
1. A road counts as connected only if a vehicle can both reach it and leave it by permitted turns.
2. No new trap, and no address that a batch cuts off, is left out of the batch's report. That includes a new
   address on a new road, if none of its entrances is connected.
3. A batch that creates a new trap is never released without a recorded exception. Nor is one that:
   - newly strands drivers, whichever circuit is the main network,
   - disconnects a main road that's still open to that class, or
   - lifts a restriction on a turn from a connected road into a trap, however old the trap is.
4. Problems that existed beforehand are never blamed on the batch. That includes one that:
   - splits or renames a road that already had the problem, or
   - leaves an old trap and the ways into it as they were.
5. Splitting or renaming a road never hides a new problem, or spares a batch an exception.
6. Each address counts once.
7. A batch is released whole, once, and onto the very map that its report was made for.
8. Only editors submit batches, and only reviewers record exceptions and release.
9. A release never replaces or removes an item that another release touched after the batch's base
   version, even when requests race.
10. An exception never lets a batch through with a trapped, isolated or severed road or address that its
    reviewer wasn't shown, for that batch, class and problem.
11. `since` never hides a road or an address that its report didn't list for that class and problem.
12. `with_turn_rules` gives the same report, and leaves the same map, as removing that segment's turn rules
    one by one. It never removes another rule, or any address.

README.md has the cases where rule 5, and the lists in rules 3 and 4, aren't kept. They're under "Splitting
and renaming roads" and "Limits".

## Other rules
These are the ones that neither SPEC.md nor README.md gives.

**Turns and the main network**
- Where turn rules disagree, the one that forbids wins. An `only` rule for a U-turn also permits it.
- A tie for the main network goes to the one with more roads, counting each direction, and then by id.
  If no main road leads back to itself, nothing is connected, and `connected_segment_count` is 0.

**Old traps and stranded drivers**
- Whether a connected direction could already turn into an old trap goes by what was connected before the
  batch, and by each direction of the trap.
- Whether a direction was already stranded goes by the old map alone, with drivers starting in its circuits.
- A direction that was in a circuit, and wasn't a trap, is blamed even if it's now only reached through an old
  trap. A trap or a stranded direction that the batch mends excuses nothing beyond it.

**Roads that are moved, split or renamed**
- If a road isn't redrawn, each direction is known by the start or end that it keeps. If the road is moved into
  another road's chain, both matches fit.
- A direction that's moved to start at another junction isn't excused by having been a trap. A junction
  is the same one renamed if its old name is gone, its new name is added, and each road there is
  either new or was there before, by its id.
- A redrawn road's id may go to another road. If that's a piece of a redrawn road, the id doesn't
  count. Otherwise it carries the old road's connection, but doesn't excuse a problem.
- A direction was in a circuit if any of its matches was. For a road that keeps its id and neither junction,
  or where chains fork, that's either direction of the old roads.
- A turn is new if it's new by any match of its two roads. A turn from a road that keeps its id and neither
  junction goes by whichever direction met the other road. A turn where chains fork goes by each road that
  overlaps there, unless an id settles it.
- A U-turn partway along a split road is an opened turn, even if one was permitted at the road's end.
  Otherwise a U-turn goes by an old U-turn, and any other turn by two different old roads.
- A piece that may be new counts as a new road, so it can be `unreachable` or be in an estate.

**Areas and boundaries**
- A road that loses its way in is `unreachable` even if its other direction is an old trap. Its boundary
  then lists both what's on the way in and what's on the way out.
- A boundary is empty if nothing is in the way, as for a road that joins no other. It doesn't list what's
  wrong further on, as in a neighboring trap.
- A `removed_segment` is listed at each of the area's junctions that it left, whether or not putting it
  back would help. A redrawn road isn't one, except at a junction that fewer chains leave than the roads
  that they fit.

**Batches**
- A batch can't leave an address or a turn rule that names a removed segment. A segment can't start where
  it ends.
- `with_turn_rules` removes its rules in order of id. Like any removals, that can reorder a boundary's turn
  rules. A `null` there gets 400.
- A conflict lasts even if a later release puts the old value back.
- A submission or a recheck looks for conflicts on the version of the map that it checks. If a release
  overtakes it, its report is saved and is stale, and the next recheck finds any conflict.
- A batch has one report for each version of the map, so a recheck on the same version changes nothing.
  That holds even if the service's rules have changed since. Submit the batch again for a new verdict.
- A save is large, and so runs alone, if its batch's changes and the items in its report come to over 1,000.
- A repeat under an `Idempotency-Key` gets 409 `already_done` if its first reply was over 1 MiB.

**Exceptions**
- An exception covers all the traps in one report, and can't be edited or withdrawn.
- An exception is only carried as a report is made, so a report that was saved without one isn't given
  one by another recheck. Reports are earlier or later by their versions of the map.

**Tokens**
- A replaced token is refused at once, but a request that's already under way may finish.
- Account 1's only token is `ADMIN_TOKEN`, so asking to replace it gets 409 `token_is_setting`.
