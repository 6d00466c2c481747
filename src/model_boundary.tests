// A slow model of boundaries. It finds what a restriction is in the way of by taking it off the
// map.
import ./boundary { LowSegment, OneWay, Restriction, RuleAt, SegmentAt }
import ./findings { Area }
import ./model { Fate, drives, is_in, may_follow }
import ./model_matches { Way, match_roads, ways }
import ./road_map { RoadMap, TurnRule }
import ./vehicles { Vehicle }

// All that could be in anyone's way.
pub fn restrictions_on(roads: RoadMap) -> List<Restriction> {
  var all = List<Restriction>()
  for id, rule in roads.turn_rules { all.push(:turn_rule(RuleAt { id, junction: rule.via })) }
  for segment, road in roads.segments {
    if road.is_one_way {
      all.push(:one_way(OneWay { segment, from: road.from, to: road.to }))
    }

    if road.max_height_cm is some(max_height_cm) {
      all.push(:height_limit(LowSegment { segment, max_height_cm }))
    }
  }

  for way in ways(roads) {
    all.push(:no_turning_place(SegmentAt { segment: way.id, junction: way.to }))
  }

  all
}

pub fn lifted(roads: RoadMap, restrictions: [Restriction]) -> RoadMap {
  var freer = copy roads
  for restriction in restrictions {
    match restriction {
      :turn_rule(at) => {
        rule = roads.turn_rules[at.id]
        _ = freer.turn_rules.swap_remove(at.id)

        // Lifting a rule doesn't take away a U-turn that it permits.
        if rule.kind is not :ban and rule.from_segment == rule.to_segment {
          freer.turn_rules[at.id] = TurnRule { ..rule, kind: :turnaround }
        }
      }
      :one_way(road) => freer.segments[road.segment].is_one_way = false
      :height_limit(low) => freer.segments[low.segment].max_height_cm = none
      :no_turning_place(end) => {
        id = "turn:{end.segment}:{end.junction}"
        freer.turn_rules[id] = TurnRule {
          id,
          kind: :turnaround,
          from_segment: end.segment,
          via: end.junction,
          to_segment: end.segment,
        }
      }
      :removed_segment(_) => {}
    }
  }

  freer
}

pub data Turn { from: Way, onto: Way }

// The turns from or onto any of these roads, whether or not they're permitted.
pub fn turns_at(roads: RoadMap, area: [Text]) -> List<Turn> {
  all = ways(roads)
  all
    .flat_map(from => all.filter(onto => onto.from == from.to).map(onto => Turn { from, onto }))
    .filter(turn => area.has(turn.from.id) or area.has(turn.onto.id))
}

// Each restriction that would stop one of these turns, even if it were the only one on the map.
pub fn in_the_way(roads: RoadMap, vehicle: Vehicle, turns: [Turn]) -> List<Restriction> {
  all = restrictions_on(roads)
  all.filter(kept => {
    alone = lifted(roads, all.filter(other => other != kept))
    open = drives(alone, vehicle)
    turns.any(turn => {
      first = open.first_where(drive => turn.from.is_along(drive)) else return true
      second = open.first_where(drive => turn.onto.is_along(drive)) else return true
      not may_follow(alone, vehicle, first, second)
    })
  })
}

// The turns that would take a driver who is stuck in the area out of it, or onto a way out. And
// those onto a road that lacks a way in, from outside the area or from where a driver can get to.
pub fn crossings(roads: RoadMap, now: [Fate], area: Area) -> List<Turn> {
  turns_at(roads, area.segments).filter(turn => {
    (from, onto) = (turn.from, turn.onto)
    (is_from_inside, is_onto_inside) = (area.segments.has(from.id), area.segments.has(onto.id))
    (first, second) = (fate_of(from, now), fate_of(onto, now))
    is_stuck =
      first == (true, false) or not now.any(fate => fate.drive.id == from.id and fate.gets_out)
    is_shut = (second == (false, true) and area.problem is :unreachable | :severed)
      or not now.any(fate => fate.drive.id == onto.id and fate.gets_in)
    (is_from_inside and is_stuck and (not is_onto_inside or second.1))
      or (is_onto_inside and is_shut and (not is_from_inside or first.0))
  })
}

// Whether a driver gets in, and whether they get out.
fn fate_of(way: Way, now: [Fate]) -> (Bool, Bool) {
  fate = now.first_where(fate => way.is_along(fate.drive)) else return (false, false)
  (fate.gets_in, fate.gets_out)
}

// The roads that the batch took from the area's junctions, and didn't redraw.
pub fn removed(before: RoadMap, after: RoadMap, area: [Text]) -> List<Restriction> {
  replaced = match_roads(before, after).replaced
  junctions = ways(after).filter(way => area.has(way.id)).map(way => way.from)
  ways(before)
    .filter(
      way => junctions.has(way.from)
        and not is_in(after, before.segments[way.id])
        and not replaced.has(way)
    )
    .map(way => Restriction.removed_segment(SegmentAt { segment: way.id, junction: way.from }))
}
