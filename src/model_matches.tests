// A slow model of which old roads a segment fits, written from README.md and NOTES.md. It lists
// every chain, where the code looks for loops.
import ./model { Drive, chains, far_end, is_in }
import ./road_map { RoadMap }

// One direction of a segment, whether or not it may be driven.
pub data Way { id: Text, from: Text, to: Text }

pub fn Way.reversed(self) -> Way { Way { id: @id, from: @to, to: @from } }
pub fn Way.is_along(self, drive: Drive) -> Bool { drive.id == @id and drive.from == @from }

pub fn ways(roads: RoadMap) -> List<Way> {
  roads.segments.values().flat_map(road => {
    there = Way { id: road.id, from: road.from, to: road.to }
    both: List<Way> = [there, there.reversed()]
    both
  })
}

pub type Match =
  | way(Way)
  | moved(Text)          // The road that had its id, but didn't start there.
  | overlap(List<Text>)  // The roads whose chains overlap there, in order.
  | new

// The part of README.md's rule that decided a piece, so that a test can tell that it tried each.
pub type Rule = kept_id | paired_off | all_roads | between_forks

pub data Matching {
  matches: Map<Way, Set<Match>> = Map(),
  replaced: Set<Way> = Set(),  // Old roads, from a junction that has a chain for each of them.
  rules: Set<Rule> = Set(),
}

// Redrawn roads whose chains share segments, and those segments.
data Overlap { roads: Set<Text>, pieces: Set<Text> }

fn overlaps(before: RoadMap, after: RoadMap) -> List<Overlap> {
  var all = List<Overlap>()
  for id, road in before.segments {
    pieces = Set.of(chains(before, after, road).flat_map(chain => chain.map(piece => piece.id)))
    if pieces.is_empty() { continue }
    var merged = Overlap { roads: Set.of([id]), pieces }
    for other in all.filter(other => other.pieces.has_any(pieces)) {
      merged.roads.add_all(other.roads)
      merged.pieces.add_all(other.pieces)
    }

    all.retain(other => not other.pieces.has_any(pieces))
    all.push(merged)
  }

  all
}

pub fn match_roads(before: RoadMap, after: RoadMap) -> Matching {
  all = overlaps(before, after)
  var found = Matching {}
  for way in ways(after) { found.matches[way] = Set() }
  for overlap in all { found.follow_chains(before, after, overlap) }
  for way, edit matches in found.matches {
    if before.segments.get(way.id) is some(road) {
      same: Match = if far_end(road, way.from) is some(to) {
        :way(Way { ..way, to })
      } else if far_end(road, way.to) is some(from) {
        :way(Way { ..way, from })
      } else {
        :moved(way.id)
      }

      if all.any(overlap => overlap.roads.has(way.id)) {
        if not matches.is_empty() { continue }
        matches.add(:new)
      }

      matches.add(same)
      if same is :way(was) and not names_for(was.from, before, after).has(way.from) {
        matches.add(:moved(way.id))
      }
    }

    if matches.is_empty() { matches.add(:new) }
  }

  found
}

// What an old junction may be called after the batch.
fn names_for(junction: Str, before: RoadMap, after: RoadMap) -> List<Text> {
  var names = ways(after).map(way => way.from)
  if names.has(junction) { return [junction] }
  for way in ways(before) { names.retain(name => name != way.from) }

  strangers = before.segments.filter((_, road) => far_end(road, junction) is none).keys()
    + overlaps(before, after)
      .flat_map(overlap => overlap.pieces.keys())
      .filter(id => not before.segments.has(id))
  names.filter(name => not ways(after).any(way => way.from == name and strangers.has(way.id)))
}

fn Matching.follow_chains(edit self, before: RoadMap, after: RoadMap, overlap: Overlap) {
  old_junctions = Set.of(ways(before).map(way => way.from))
  pieces = ways(after).filter(way => overlap.pieces.has(way.id))
  any_road = Match.overlap(overlap.roads.keys().sorted())
  for junction in old_junctions {
    var roads = ways(before).filter(way => way.from == junction and overlap.roads.has(way.id))
    var stretches = pieces
      .filter(way => way.from == junction)
      .map(first => stretch_from(first, pieces, old_junctions))

    if stretches.size >= roads.size { @replaced.extend(roads) }

    // 1. A stretch with a piece that keeps a road's id is that road's.
    for stretch in copy stretches {
      kept = roads.filter(road => stretch.any(piece => piece.id == road.id))
      @give(stretch, kept.map(road => Match.way(road)), :kept_id)
    }

    named = stretches.flat_map(stretch => stretch.map(piece => piece.id))
    stretches.retain(stretch => not stretch.any(piece => roads.any(road => road.id == piece.id)))
    roads.retain(road => not named.has(road.id))

    // 2. If the others all pair off, each stretch fits the roads that are like it.
    do_pair_off = roads.map(road => look_of(before, [road])).sorted()
      == stretches.map(stretch => look_of(after, stretch)).sorted()
    for stretch in stretches {
      if do_pair_off {
        alike = roads.filter(road => look_of(before, [road]) == look_of(after, stretch))
        @give(stretch, alike.map(road => Match.way(road)), :paired_off)
        continue
      }

      // 3. Otherwise it fits them all.
      var matches = roads.map(road => Match.way(road))
      if stretches.size > roads.size { matches.push(:new) }
      if not old_junctions.has(stretch[stretch.size - 1].to) { matches.push(any_road) }
      @give(stretch, matches, :all_roads)
    }
  }

  for piece in pieces {
    if @matches[piece].is_empty() { @give([piece], [any_road, :new], :between_forks) }
  }
}

fn stretch_from(first: Way, pieces: [Way], old_junctions: Set<Text>) -> List<Way> {
  onward = pieces.filter(next => next.from == first.to and next.id != first.id)
  if old_junctions.has(first.to) or onward.size > 1 { return [first] }
  [first] + stretch_from(onward[0], pieces, old_junctions)
}

// Its far junction, and the direction and height limit that it starts with.
fn look_of(roads: RoadMap, stretch: [Way]) -> Text {
  first = roads.segments[stretch[0].id]
  direction = if not first.is_one_way {
    "both ways"
  } else if first.from == stretch[0].from {
    "out"
  } else {
    "in"
  }

  "{stretch[stretch.size - 1].to} {direction} {first.max_height_cm else 0}"
}

fn Matching.give(edit self, stretch: [Way], matches: [Match], rule: Rule) {
  for found in matches {
    @rules.add(rule)
    for piece in stretch {
      @matches[piece].add(found)
      @matches[piece.reversed()].add(
        if found is :way(road) { :way(road.reversed()) } else { found }
      )
    }
  }
}
