// Decides whether a batch is to blame for the state of one road, for one class of vehicle.
import json { Json }
import sql { Row }
import ./history { Past }
import ./reach { Standing }

pub table Problem | needs_exception: Bool {
  trapped         | true  // A driver can get in, and can't get out.
  isolated        | true  // There's no longer a way in or out, so whoever is parked there is stuck.
  unreachable     | false  // There's no way in.
  severed         | true  // The same, for an area with a main road. It's never one road's problem.
}

pub Problem is Json
pub Problem is Row

// What decides whether a lane is a new trap.
pub data LaneEvidence {
  past: Past,
  after: Standing,
  is_behind_old_trap: Bool,  // Nobody gets here without having driven into an old trap first.
  has_new_way_in: Bool,      // A connected lane has a new way into it, as ways_in defines.
}

// What a road is held to, if the batch leaves it disconnected.
pub type Baseline = connected | disconnected | new | new_in_disconnected_area

pub data RoadEvidence { baseline: Baseline, lanes: [LaneEvidence; 2] }

pub fn LaneEvidence.is_new_trap(self) -> Bool {
  if @after is not :trap { return false }
  @has_new_way_in or @past.was_connected or (not @past.was_trap and not @is_behind_old_trap)
}

// The problem that a road gets from how it stands with the main network. That's only the first of
// the steps in findings.new_areas, and these claims are about this step alone.
pub fn connection_problem(road: RoadEvidence) -> Problem? {
  spec is_connected = road.lanes.any(lane => lane.after is :connected)
  spec needs_exception = result is some(problem) and problem.needs_exception
  spec is_trap = road.lanes.any(lane => lane.after is :trap)
  spec has_way_in = road.lanes.any(lane => lane.after.can_reach)
  spec has_way_out = road.lanes.any(lane => lane.after.can_leave)
  spec is_open = road.lanes.any(lane => lane.after is not :closed)
  spec has_new_way_into_trap = road.lanes.any(lane => lane.after is :trap and lane.has_new_way_in)
  spec has_new_trap = has_new_way_into_trap or road.lanes.any(lane => {
    lane.after is :trap
      and (lane.past.was_connected or (not lane.past.was_trap and not lane.is_behind_old_trap))
  })

  // A road is never disconnected in silence.
  claim if road.baseline is :connected and not is_connected { result is not none }

  // Nor is one added in silence, unless it only adds to an area that was already disconnected.
  claim if road.baseline is :new and not is_connected { result is not none }

  // Nobody gets stuck without an exception, in a lane that was safe or by a new way into a trap.
  claim every lane in road.lanes {
    if lane.after is :trap and lane.past.was_connected { needs_exception }
  }

  claim every lane in road.lanes {
    if lane.after is :trap and not lane.past.was_trap and not lane.is_behind_old_trap {
      needs_exception
    }
  }

  claim if has_new_way_into_trap { needs_exception }

  // Nor does anyone who is parked on a road that stays open and loses its last way out.
  claim if road.baseline is :connected and is_open and not has_way_out { needs_exception }

  // This step asks for no other exception, not even for a road that lost its way in.
  claim if needs_exception {
    has_new_trap or (road.baseline is :connected and is_open and not has_way_out)
  }

  // Each problem has the right name.
  claim (result == :trapped) == (needs_exception and is_trap)
  claim if result == :isolated { is_open and not has_way_in and not has_way_out }
  claim if result == :unreachable { not is_connected }
  claim result != :severed

  // Without a new trap, only a road that was connected or is new can be blamed.
  claim if result is not none and not has_new_trap {
    not is_connected and road.baseline is :connected | :new
  }

  // A road that was already disconnected is only blamed for a trap that it didn't have, or for a
  // new way into one.
  claim if road.baseline is :disconnected and result is not none and not has_new_way_into_trap {
    result == :trapped and road.lanes.any(lane => lane.after is :trap and not lane.past.was_trap)
  }

  // A connected road isn't blamed for a trap that it already had, or for nothing.
  claim if is_connected
      and not has_new_way_into_trap
      and road.lanes.all(lane => lane.after is not :trap or lane.past.was_trap) {
    result is none
  }

  if road.lanes.any(lane => lane.is_new_trap()) { return :trapped }
  if road.has(:connected) { return none }
  match road.baseline {
    :disconnected | :new_in_disconnected_area => none
    :new => :unreachable
    :connected if road.has(:no_way_in) => :unreachable
    :connected if road.has(:trap) => :trapped
    :connected if road.has(:isolated) => :isolated
    :connected => :unreachable  // It's now too low.
  }
}

fn RoadEvidence.has(self, standing: Standing) -> Bool { @lanes.any(lane => lane.after == standing) }

// A road that an address has an entrance on, as the batch leaves it.
pub data Entrance { is_connected: Bool, has_new_problem: Bool }

// `was_served` is whether the address had an entrance on a connected road, or none if it's new.
pub fn is_newly_cut_off(was_served: Bool?, entrances: [Entrance]) -> Bool {
  claim if was_served == true and entrances.all(entrance => not entrance.is_connected) { result }
  claim if was_served == false or entrances.any(entrance => entrance.is_connected) { not result }

  // A new address with no connected entrance counts just if one of its roads has a new problem.
  claim if was_served is none and entrances.all(entrance => not entrance.is_connected) {
    result == entrances.any(entrance => entrance.has_new_problem)
  }

  if entrances.any(entrance => entrance.is_connected) { return false }
  was_served else entrances.any(entrance => entrance.has_new_problem)
}
