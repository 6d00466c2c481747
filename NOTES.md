# Notes

## Open questions
- **What is the main road network?** Editors mark segments as main. If every marked segment counted
  as a way out, a main road could never be a trap, and marking one would hide it. So for each vehicle
  class, the network is the set of roads that it can drive around and between, there and back, that
  has the most main segments. An island with main roads of its own needs a segment for its ferry.
- **Does cutting a road off need an exception?** The spec asks for one only for a trap. A connected
  road that loses both its way in and its way out counts as one, since whoever is parked there can't
  leave. A road that only loses its way in is reported, and needs none.
- **Where may a vehicle turn around?** Only at a dead end, or where a turn rule says so. Assuming more
  would hide traps, such as a truck's in front of a low bridge.
- **Which vehicle classes are there?** Car, van, bus and truck, with the heights in README.md.

## Rules that must always hold
1. A road counts as connected only if a vehicle can both reach it and leave it by permitted turns.
2. No new trap, and no address that a batch cuts off, is left out of the batch's report.
3. A batch that creates a new trap is never released without a recorded exception.
4. Problems that existed beforehand are never blamed on the batch.
5. Each address counts once.
6. A batch is released whole, once, and onto the very map that its report was made for.
7. Only editors submit batches, and only reviewers record exceptions and release.

## Other rules
- A vehicle passes under a limit of exactly its own height.
- Where turn rules disagree, the one that forbids wins. An `only` rule for a U-turn also permits it.
- A tie for the main network goes to the one with more roads, counting each direction, and then by id.
  If no main road leads back to itself, nothing is connected, and `connected_segment_count` is 0.
- A two-way road can be connected in one direction and a trap in the other. That needs an exception,
  though its addresses aren't cut off.
- Extending, splitting or renaming an old trap isn't a new trap. A new way into it is, and so is a way
  into an area that had no way in or out.
- A new road that nobody can reach is `unreachable`, unless it only adds to an area that was already
  disconnected. Closing the exit of a road that already had no way in isn't reported.
- An address is cut off only if none of its entrances is connected. With entrances in several areas,
  it counts in the first, and traps come first. A new address on a road with an old problem isn't counted.
- An address that a batch moves onto such a road is counted, in `moved_addresses` and in no area.
- A boundary lists old restrictions as well as the batch's. It's empty if nothing is in the way, as
  for a road that joins no other.
- Changes apply in order, and only the result has to fit together. A `put` replaces the whole item,
  including a height limit that another batch has set since.
- A segment can't be removed while an address or a turn rule names it, and can't start where it ends.
- An exception covers all the traps in one report, and can't be edited or withdrawn.
- An account has one role. Admins manage accounts and may read, but can't submit or release.
- A map has up to 100,000 segments, 100,000 turn rules and 200,000 addresses, with 16 segments at a
  junction and 8 entrances to an address. An id is 1 to 64 letters, digits or `-_.:`. A batch is up to
  16 MiB, its title 200 characters, and an exception's reason 10,000 bytes.
