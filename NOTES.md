# Notes

## Rules that must always hold
1. A road counts as connected only if a vehicle can both reach it and leave it by permitted turns.
2. No new trap, and no address that a batch cuts off, is left out of the batch's report.
3. A batch that creates a new trap is never released without a recorded exception.
4. Problems that existed beforehand are never blamed on the batch.
5. Each address counts once.
6. A batch is released whole, once, and onto the very map that its report was made for.
7. Only editors submit batches, and only reviewers record exceptions and release.
8. Splitting or renaming a road never hides a new problem, or spares a batch an exception.
9. A problem that a road already had is never blamed on the batch that splits or renames it.
10. A batch that disconnects a main road, while the road is still open to that class, is never released
    without an exception.
11. A batch that lifts a restriction on a turn, and so lets drivers on a connected road turn into a trap,
    is never released without an exception, however old the trap is.
12. A batch that leaves an old trap and the ways into it as they were is never blamed for it.
13. A release never replaces or removes an item that another release touched after the batch's base
    version, even when requests race.
14. An exception never lets a batch through with a trapped, isolated or severed road or address that its
    reviewer wasn't shown, for that batch, class and problem.
15. `since` never hides a road or an address that its report didn't list for that class and problem.
16. `with_turn_rules` never removes a turn rule that doesn't name that segment, or any address.
17. A batch that uses it gets the same report, and leaves the same map, as if it had removed those rules
    one by one.
18. A batch that newly strands drivers is never released without an exception, whichever circuit is the
    main network.
19. A new address on a new road is always counted if none of its entrances is connected.

README.md has the cases where rules 8 to 12 and 18 aren't kept, under "Splitting and renaming roads" and
"Limits".

## Other rules
- For each class, the main network is the circuit with the most main segments. An island with main roads
  needs a segment for its ferry to be connected.
- A vehicle passes under a limit of exactly its own height.
- Where turn rules disagree, the one that forbids wins. An `only` rule for a U-turn also permits it.
- A tie for the main network goes to the one with more roads, counting each direction, and then by id.
  If no main road leads back to itself, nothing is connected, and `connected_segment_count` is 0.
- A two-way road can be connected in one direction and a trap in the other. That needs an exception,
  though its addresses aren't cut off.
- Extending an old trap isn't a new trap. A direction that becomes a new way into it and has no other way out
  is, and so is a way from a connected road into an area that had no way in or out.
- Whether a connected direction could already turn into an old trap goes by what was connected before the
  batch, and by each direction of the trap. A turn is new if it's new by any match of its two roads.
- Drivers start on the roads that are main after the batch. Whether a direction was already stranded goes
  by the old map alone, with drivers starting in its circuits.
- A direction that was in a circuit is blamed even if it's now only reached through an old trap. A trap
  or a stranded direction that the batch mends excuses nothing beyond it.
- A direction was in a circuit if any of its matches was. For a road that keeps its id and neither junction,
  or where chains fork, that's either direction of the old roads.
- A U-turn partway along a split road is an opened turn, even if one was permitted at the road's end.
  Otherwise a U-turn goes by an old U-turn, and any other turn by two different old roads.
- A turn from a road that keeps its id and neither junction goes by whichever direction met the other
  road. A turn where chains fork goes by each road that overlaps there, unless an id settles it.
- A road that isn't redrawn is known by its id, and each direction by the start or end that it keeps.
  If it's moved into another road's chain, both matches fit.
- A direction that's moved to start at another junction isn't excused by having been a trap. A junction
  is the same one renamed if its old name is gone, its new name is added, and each road there is
  either new or was there before, by its id.
- A redrawn road's id may go to another road. If that's a piece of a redrawn road, the id doesn't
  count. Otherwise it carries the old road's connection, but doesn't excuse a problem.
- A new road that nobody can reach is `unreachable`, unless it only adds to an area that was already
  disconnected and its group cuts off no new address. A piece that may be new counts as a new road. Such a
  group is one area with any `unreachable` or `severed` roads that it adjoins.
- An address is cut off only if none of its entrances is connected. With entrances in several areas,
  it counts in the first, and traps come first. A new address on an old road with an old problem isn't
  counted, unless one of its entrances is in an area, as it is for an opened turn.
- An address that a batch moves onto such a road is counted, in `moved_addresses` and in no area.
- A boundary lists old restrictions as well as the batch's. It's empty if nothing is in the way, as
  for a road that joins no other, and may be for stranded drivers. It doesn't list what's wrong further on,
  as in a neighboring trap.
- A road that loses its way in is `unreachable` even if its other direction is an old trap. Its boundary
  then lists both what's on the way in and what's on the way out.
- A `removed_segment` is listed at each of the area's junctions that it left, whether or not putting it
  back would help.
- A redrawn road isn't a `removed_segment`, except at a junction that fewer chains leave than the
  roads that they fit.
- Changes apply in order, and only the result has to fit together. A `put` replaces the whole item,
  including a height limit that was set by the batch's base version.
- A conflict lasts for as long as its batch is open, even if a later release puts the old value back. But
  one on a rule that only `with_turn_rules` touches ends once that rule no longer names the segment.
- A submission or a recheck looks for conflicts on the version of the map that it checks. If a release
  overtakes it, its report is saved and is stale, and the next recheck finds any conflict.
- A batch can't leave an address or a turn rule that names a removed segment. A segment can't start where
  it ends.
- `with_turn_rules` removes the rules that name the segment at that point in the batch, in order of id.
  Like any removals, that can reorder a boundary's turn rules. A `null` there gets 400.
- A batch touches the rules that `with_turn_rules` removes, so other batches conflict on them too.
- A batch has one report for each version of the map, so a recheck on the same version changes nothing.
  That holds even if the service's rules have changed since. Submit the batch again for a new verdict.
- A save is large, and so runs alone, if its batch's changes and the items in its report come to over 1,000.
- A repeat under an `Idempotency-Key` gets 409 `already_done` if its first reply was over 1 MiB.
- An exception covers all the traps in one report, and can't be edited or withdrawn.
- An exception is only carried as a report is made, so a report that was saved without one isn't given
  one by another recheck. Reports are earlier or later by their versions of the map.
- An account has one role. Admins manage accounts and may read, but can't submit or release.
- A replaced token is refused at once, but a request that's already under way may finish.
- Account 1's only token is `ADMIN_TOKEN`, so asking to replace it gets 409 `token_is_setting`.
- A map has up to 100,000 segments, 100,000 turn rules and 200,000 addresses, with 16 segments at a
  junction and 8 entrances to an address. An id is 1 to 64 letters, digits or `-_.:`. A batch is up to
  16 MiB, its title 200 characters, and an exception's reason 10,000 bytes.
