// Finds the restrictions that keep drivers in an area, or out of it.
import json { Json }
import ./blame { Problem }
import ./comparison { Survey }
import ./network { Network, fits, lanes_of, opposite, segment_of }
import ./redrawing { Lineage }
import ./vehicles { Vehicle }

pub data RuleAt { id: Text, junction: Text }
pub data SegmentAt { segment: Text, junction: Text }
pub data OneWay { segment: Text, from: Text, to: Text }
pub data LowSegment { segment: Text, max_height_cm: Int }

pub type Restriction =
  | turn_rule(RuleAt)
  | one_way(OneWay)
  | height_limit(LowSegment)
  | no_turning_place(SegmentAt)
  | removed_segment(SegmentAt)  // Or one that now joins other junctions.

pub Restriction is Json { tag = :member("kind") }

// Lists whatever stops a turn out of the area from a lane that has no way out, or a turn into it
// onto a road that has no way in. Each is listed once.
pub fn restrictions(
  before: Network,
  after: Survey,
  lineage: Lineage,
  area: Set<Size>,
  problem: Problem,
) -> List<Restriction> {
  roads = after.roads
  standings = after.reach.standings
  var found = Set<Restriction>()
  for segment in area {
    has_way_in = lanes_of(segment).any(lane => standings[lane].can_reach)
    has_way_out = lanes_of(segment).any(lane => standings[lane].can_leave)
    for lane in lanes_of(segment) {
      // A closed lane counts too, since the wrong way up a one-way street may be the only way out.
      needs_way_out = standings[lane] is :trap or not has_way_out

      // A road can be unreachable though one direction is an old trap. The other then lacks a way
      // in.
      needs_way_in =
        not has_way_in or (problem is :unreachable and standings[opposite(lane)] is :no_way_in)
      for next in roads.lanes_after(lane) {
        is_outside = not area.has(segment_of(next))
        if needs_way_out and (is_outside or standings[next].can_leave) {
          found.extend(obstacles(roads, after.vehicle, lane, next))
        }

        arriving = opposite(next)
        if needs_way_in and (is_outside or standings[arriving].can_reach) {
          found.extend(obstacles(roads, after.vehicle, arriving, opposite(lane)))
        }
      }

      found.extend(removed_at(before, lineage, roads.end_name(lane)))
    }
  }

  found.keys()
}

// Every reason why a turn can't be taken. There are none if it's permitted.
fn obstacles(roads: Network, vehicle: Vehicle, from: Size, onto: Size) -> List<Restriction> {
  var found = List<Restriction>()
  for lane in [from, onto] {
    road = roads.road_of(lane)
    if roads.lanes[lane].is_wrong_way {
      found.push(:one_way(OneWay { segment: road.id, from: road.from, to: road.to }))
    }

    if road.max_height_cm is some(max_height_cm) and not fits(vehicle, road) {
      found.push(:height_limit(LowSegment { segment: road.id, max_height_cm }))
    }
  }

  junction = roads.end_name(from)
  for sign in roads.lanes[from].signs {
    if sign.forbids(vehicle, onto) {
      found.push(:turn_rule(RuleAt { id: sign.rule_id, junction }))
    }
  }

  if onto == opposite(from) and not roads.has_turning_place(vehicle, from) {
    found.push(:no_turning_place(SegmentAt { segment: roads.road_of(from).id, junction }))
  }

  found
}

// The segments that led from this junction before the batch, and no longer lead where they did.
fn removed_at(before: Network, lineage: Lineage, junction: Str) -> List<Restriction> {
  lanes = before.junctions.get(junction) else return []
  lanes.filter(lane => lineage.is_gone[lane]).map(lane => Restriction.removed_segment(SegmentAt {
    segment: before.road_of(lane).id,
    junction,
  }))
}
