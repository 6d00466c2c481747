# Notes

## Open questions
- **What is the main road network?** Editors mark segments as main. If every marked segment counted
  as a way out, a main road could never be a trap, and marking one would hide it. So for each vehicle
  class, the network is the set of roads that it can drive around and between, there and back, that
  has the most main segments. An island with main roads of its own needs a segment for its ferry.
- **Does cutting a road off need an exception?** The spec asks for one only for a trap. A connected
  road that loses both its way in and its way out counts as one, since whoever is parked there can't
  leave. A road that only loses its way in is reported, and needs none.
- **Where may a vehicle turn around?** Only at a dead end, or where a turn rule says so. Assuming more
  would hide traps, such as a truck's in front of a low bridge.
- **Which vehicle classes are there?** Car, van, bus and truck, with the heights in README.md.

## Rules that must always hold
1. A road counts as connected only if a vehicle can both reach it and leave it by permitted turns.
2. No new trap, and no address that a batch cuts off, is left out of the batch's report.
3. A batch that creates a new trap is never released without a recorded exception.
4. Problems that existed beforehand are never blamed on the batch.
5. Each address counts once.
6. A batch is released whole, once, and onto the very map that its report was made for.
7. Only editors submit batches, and only reviewers record exceptions and release.

## Other rules
