// What it means to blame a batch fairly. These terms are only for claims, and they share
// no logic with the code that decides.
part proofs/fairness

import ./blame { Problem }
import ./comparison { Survey }
import ./findings { Area, ForVehicle }
import ./reach { Standing, leads }
import ./redrawing { Lineage, Origin }
import ./road_map { Address, RoadMap }

// ## Roads

// Whether giving a segment of `after` that problem, or none, blames the batch for all that it
// should be, and for nothing else. It doesn't tell `severed` from `unreachable`.
pub spec fn is_fair(
  problem: Problem?,
  segment: Int,
  before: Survey,
  after: Survey,
  lineage: Lineage,
) -> Bool {
  (there, back) = (segment * 2, segment * 2 + 1)
  strands = strands_driver(there, before, after) or strands_driver(back, before, after)
  may_strand = may_be_newly_stranded(there, before, after, lineage)
    or may_be_newly_stranded(back, before, after, lineage)
  is_fair_given(strands, may_strand, problem, segment, before, after, lineage)
}

// The same, as if the batch stranded nobody.
pub spec fn is_fair_by_main_network(
  problem: Problem?,
  segment: Int,
  before: Survey,
  after: Survey,
  lineage: Lineage,
) -> Bool {
  is_fair_given(strands: false, may_strand: false, problem, segment, before, after, lineage)
}

pub spec fn is_fair_given(
  strands: Bool,
  may_strand: Bool,
  problem: Problem?,
  segment: Int,
  before: Survey,
  after: Survey,
  lineage: Lineage,
) -> Bool {
  (there, back) = (segment * 2, segment * 2 + 1)
  (one, other) = (after.reach.standings[there], after.reach.standings[back])
  is_connected = connects(after, segment)
  is_shut_in =
    (one is not :closed or other is not :closed) and not one.can_leave and not other.can_leave
  origins = lineage.origins[there]
  was_connected = any origin in origins { had_connection(before, origin) }
  was_disconnected = every origin in origins { had_problem(before, origin) }
  has_new_trap =
    is_new_trap(there, before, after, lineage) or is_new_trap(back, before, after, lineage)
  may_have_new_trap =
    may_be_new_trap(there, before, after, lineage) or may_be_new_trap(back, before, after, lineage)
  needs_exception = problem == :trapped or problem == :isolated

  is_nothing_hidden = (if has_new_trap { problem == :trapped })
    and (if strands { needs_exception })
    and (if was_connected and not is_connected { problem is not none })
    and (if was_connected and is_shut_in { needs_exception })
  is_nothing_added = may_have_new_trap
    or (may_strand and problem == :trapped)
    or ((if was_disconnected or is_connected { problem is none })
      and (if needs_exception { is_shut_in }))
  is_nothing_hidden and is_nothing_added
}

// Whether a lane is a trap that some match makes new: it was connected, or it wasn't a trap and a
// driver can get there without going through one that was. An opened turn or a first way in makes
// any trap new.
pub spec fn is_new_trap(lane: Int, before: Survey, after: Survey, lineage: Lineage) -> Bool {
  origins = lineage.origins[lane]
  is_reached_freely = is_next_to_network(after, lane)
    or is_reached(after, lane, possible_old_traps(before, after, lineage))
  was_safe = any origin in origins { stood(before, origin, :connected) }
  was_no_trap = (every origin in origins { not stood(before, origin, :trap) })
    or any origin in origins {
      origin is not :tangle(_) and not stood(before, origin, :trap)
    }

  after.reach.standings[lane] is :trap
    and (was_safe
      or (was_no_trap and is_reached_freely)
      or has_opened_turn(lane, before, after)
      or has_first_way_in(lane, before, after, lineage))
}

// Whether a lane is a trap that the matches don't all make old, or an extension of an old one,
// or one that an opened turn or a first way in may lead into.
pub spec fn may_be_new_trap(lane: Int, before: Survey, after: Survey, lineage: Lineage) -> Bool {
  is_reached_freely = is_reached(after, lane, certain_old_traps(before, after, lineage))
  may_be_new = any origin in lineage.origins[lane] {
    stood(before, origin, :connected)
      or origin is :tangle(_)
      or (is_reached_freely and not stood(before, origin, :trap))
  }

  after.reach.standings[lane] is :trap
    and (may_be_new or may_have_new_way_in(lane, before, after, lineage))
}

pub spec fn may_have_new_way_in(
  onto: Int,
  before: Survey,
  after: Survey,
  lineage: Lineage,
) -> Bool {
  has_new_turn(onto, before, after) and any from in 0..after.roads.lanes.size {
    is_way_in(after, from, onto)
      and (may_be_opened(from, onto, before, after, lineage)
        or may_have_had_no_way_in(onto, before, after, lineage))
  }
}

// Whether a lane starts at a junction that the batch added, or some match makes it one that no
// connected lane could turn into.
pub spec fn may_have_had_no_way_in(
  onto: Int,
  before: Survey,
  after: Survey,
  lineage: Lineage,
) -> Bool {
  not before.roads.junctions.has(after.roads.junctions.key_at(after.roads.lanes[onto].start))
    or any origin in lineage.origins[onto] {
      origin is :lane(old_onto) and not is_next_to_network(before, old_onto)
    }
}

// Whether a lane stays in place and had no way in from a connected one, and now has a way in from
// another road that couldn't turn in.
pub spec fn has_first_way_in(onto: Int, before: Survey, after: Survey, lineage: Lineage) -> Bool {
  any old_onto in 0..before.roads.lanes.size {
    before.roads.is_same_lane(old_onto, after.roads, onto)
      and not is_next_to_network(before, old_onto)
      and any from in 0..after.roads.lanes.size {
        is_way_in(after, from, onto)
          and from / 2 != onto / 2
          and could_not_turn(lineage.origins[from], old_onto, before)
      }
  }
}

// Whether some match makes a lane new, or one of another road that couldn't turn onto `old_onto`.
pub spec fn could_not_turn(origins: [Origin], old_onto: Int, before: Survey) -> Bool {
  any origin in origins {
    origin is :new
      or (origin is :lane(old_from)
        and old_from / 2 != old_onto / 2
        and not before.roads.is_permitted(before.vehicle, old_from, old_onto))
  }
}

// Whether some match makes a turn one that was barred. So may a U-turn at a junction that the batch
// added, and a turn from a road that's moved, or whose chain forks.
pub spec fn may_be_opened(
  from: Int,
  onto: Int,
  before: Survey,
  after: Survey,
  lineage: Lineage,
) -> Bool {
  junction = after.roads.junctions.key_at(after.roads.lanes[from].end)
  (from / 2 == onto / 2 and not before.roads.junctions.has(junction))
    or any origin in lineage.origins[onto] {
      origin is :lane(old_onto) and may_be_barred(lineage.origins[from], old_onto, before)
    }
}

pub spec fn may_be_barred(origins: [Origin], old_onto: Int, before: Survey) -> Bool {
  any origin in origins {
    origin is :moved(_) | :tangle(_)
      or (origin is :lane(old_from)
        and is_barred(before, old_from, old_onto)
        and before.roads.lanes[old_from].end == before.roads.lanes[old_onto].start)
  }
}

// Whether a segment is high enough, and some road that it fits was both main and connected.
pub spec fn is_old_main_road(
  segment: Int,
  before: Survey,
  after: Survey,
  lineage: Lineage,
) -> Bool {
  after.roads.segments.value_at(segment).admits(after.vehicle)
    and any origin in lineage.origins[segment * 2] { was_connected_main(before, origin, lineage) }
}

pub spec fn was_connected_main(before: Survey, origin: Origin, lineage: Lineage) -> Bool {
  (origin is :lane(lane) and is_connected_main(before, lane / 2))
    or (origin is :moved(road) and is_connected_main(before, road))
    or (origin is :tangle(label) and any member, tangle in lineage.tangles.of_road {
      tangle == label and is_connected_main(before, member)
    })
}

// These two flag the traps that some match makes old, and those that every match does.
pub spec fn possible_old_traps(before: Survey, after: Survey, lineage: Lineage) -> [Bool] {
  range_list(0, lineage.origins.size).map(lane => {
    after.reach.standings.get(lane) == :trap
      and lineage.origins[lane].any(origin => stood(before, origin, :trap))
  })
}

pub spec fn certain_old_traps(before: Survey, after: Survey, lineage: Lineage) -> [Bool] {
  range_list(0, lineage.origins.size).map(lane => {
    after.reach.standings.get(lane) == :trap
      and lineage.origins[lane].all(origin => stood(before, origin, :trap))
  })
}

// Whether a driver can get to a lane from the main network, without going through an avoided one.
pub spec fn is_reached(survey: Survey, lane: Int, is_avoided: [Bool]) -> Bool {
  survey.reach.hub is some(hub) and leads(survey.roads, survey.vehicle, hub, lane, is_avoided)
}

// Whether one permitted turn leads onto a lane from a connected one.
pub spec fn is_next_to_network(survey: Survey, lane: Int) -> Bool {
  any from, standing in survey.reach.standings {
    standing is :connected and survey.roads.is_permitted(survey.vehicle, from, lane)
  }
}

// Whether two lanes are open, and yet no permitted turn leads from one onto the other.
pub spec fn is_barred(survey: Survey, from: Int, onto: Int) -> Bool {
  survey.roads.may_drive(survey.vehicle, from)
    and survey.roads.may_drive(survey.vehicle, onto)
    and not survey.roads.is_permitted(survey.vehicle, from, onto)
}

pub spec fn is_way_in(survey: Survey, from: Int, onto: Int) -> Bool {
  survey.reach.standings.get(from) == :connected
    and survey.roads.is_permitted(survey.vehicle, from, onto)
}

// Whether a connected lane may now turn into this one and couldn't before, though both were open
// and stay in place.
pub spec fn has_opened_turn(onto: Int, before: Survey, after: Survey) -> Bool {
  any from in 0..after.roads.lanes.size {
    is_way_in(after, from, onto) and any old_from in 0..before.roads.lanes.size {
      any old_onto in 0..before.roads.lanes.size {
        before.roads.is_same_lane(old_from, after.roads, from)
          and before.roads.is_same_lane(old_onto, after.roads, onto)
          and is_barred(before, old_from, old_onto)
      }
    }
  }
}

// Whether a connected lane turns into this one, other than by a permitted turn that stays in place.
pub spec fn has_new_turn(onto: Int, before: Survey, after: Survey) -> Bool {
  any from in 0..after.roads.lanes.size {
    is_way_in(after, from, onto) and every old_from in 0..before.roads.lanes.size {
      every old_onto in 0..before.roads.lanes.size {
        if before.roads.is_same_lane(old_from, after.roads, from)
            and before.roads.is_same_lane(old_onto, after.roads, onto) {
          not before.roads.is_permitted(before.vehicle, old_from, old_onto)
        }
      }
    }
  }
}

pub spec fn connects(survey: Survey, segment: Int) -> Bool {
  survey.reach.standings.get(segment * 2) == :connected
    or survey.reach.standings.get(segment * 2 + 1) == :connected
}

pub spec fn is_connected_main(survey: Survey, segment: Int) -> Bool {
  0 <= segment < survey.roads.segments.size
    and survey.roads.segments.value_at(segment).is_main
    and connects(survey, segment)
}

pub spec fn stood(before: Survey, origin: Origin, standing: Standing) -> Bool {
  origin is :lane(lane) and before.reach.standings.get(lane) == standing
}

pub spec fn had_connection(before: Survey, origin: Origin) -> Bool {
  (origin is :lane(lane) and connects(before, lane / 2))
    or (origin is :moved(road) and connects(before, road))
}

pub spec fn had_problem(before: Survey, origin: Origin) -> Bool {
  origin is :lane(_) | :moved(_) and not had_connection(before, origin)
}

// ## Stranded drivers

// Whether a driver who starts on a main road gets to a lane with no way to any circuit, and neither
// it nor a lane before it can be an old problem. That holds however redrawn roads are matched.
pub spec fn strands_driver(lane: Int, before: Survey, after: Survey) -> Bool {
  opaque
  is_old = possible_old_problems(before, after)
  not leads_to_circuit(after, lane) and is_old.get(lane) == false and any start in 0..is_old.size {
    is_sure_start(start, before, after) and leads(after.roads, after.vehicle, start, lane, is_old)
  }
}

pub spec fn is_sure_start(lane: Int, before: Survey, after: Survey) -> Bool {
  is_open_main(after, lane)
    and (after.reach.is_in_circuit.get(lane) == true
      or any was, is_in in before.reach.is_in_circuit {
        is_in and before.roads.is_same_lane(was, after.roads, lane)
      })
}

// Flags each lane that was a trap or stranded. If such a lane has left its place, any lane that
// isn't in place may be it.
pub spec fn possible_old_problems(before: Survey, after: Survey) -> [Bool] {
  range_list(0, after.roads.lanes.size).map(lane => may_be_old_problem(lane, before, after))
}

pub spec fn may_be_old_problem(lane: Int, before: Survey, after: Survey) -> Bool {
  any was in 0..before.roads.lanes.size {
    is_stuck(before, was)
      and (before.roads.is_same_lane(was, after.roads, lane)
        or not (before.roads.stays_in(was, after.roads)
          or after.roads.stays_in(lane, before.roads)))
  }
}

// Whether a lane may be stranded, and the matches don't all make it an old problem.
pub spec fn may_be_newly_stranded(
  lane: Int,
  before: Survey,
  after: Survey,
  lineage: Lineage,
) -> Bool {
  may_be_stranded(after, lane)
    and any origin in lineage.origins[lane] { not (origin is :lane(was) and is_stuck(before, was)) }
}

// Whether a main road leads to a lane with no way to any circuit.
pub spec fn may_be_stranded(survey: Survey, lane: Int) -> Bool {
  opaque
  not leads_to_circuit(survey, lane) and any start in 0..survey.roads.lanes.size {
    is_open_main(survey, start) and leads(survey.roads, survey.vehicle, start, lane, [])
  }
}

// Whether a lane is a trap, or strands drivers who start in a circuit.
pub spec fn is_stuck(survey: Survey, lane: Int) -> Bool {
  opaque
  survey.reach.standings.get(lane) == :trap
    or (not leads_to_circuit(survey, lane) and any start, is_in in survey.reach.is_in_circuit {
      is_in and is_open_main(survey, start) and leads(survey.roads, survey.vehicle, start, lane, [])
    })
}

pub spec fn leads_to_circuit(survey: Survey, lane: Int) -> Bool {
  reach.leads_to_circuit(survey.roads, survey.vehicle, survey.reach.is_in_circuit, lane)
}

pub spec fn is_open_main(survey: Survey, lane: Int) -> Bool {
  survey.roads.may_drive(survey.vehicle, lane) and survey.roads.segments.value_at(lane / 2).is_main
}

// ## Areas and addresses

// Whether each road is in an area with the problem that's fair for it, or in none if that's fair.
pub spec fn are_fair(areas: [Area], before: Survey, after: Survey, lineage: Lineage) -> Bool {
  every segment in 0..after.roads.segments.size {
    id = after.roads.segments.key_at(segment)
    (is_in_area(areas, id) or is_fair(none, segment, before, after, lineage))
      and every area in areas {
        if area.segments.has(id) { is_fair(area.problem, segment, before, after, lineage) }
      }
  }
}

// Whether an area with no way in is `severed` just if it holds a main road that was connected.
pub spec fn is_named_fairly(area: Area, before: Survey, after: Survey, lineage: Lineage) -> Bool {
  if area.problem is :unreachable | :severed {
    (area.problem is :severed) == any segment in 0..after.roads.segments.size {
      area.segments.has(after.roads.segments.key_at(segment))
        and is_old_main_road(segment, before, after, lineage)
    }
  } else {
    true
  }
}

pub spec fn is_in_area(areas: [Area], segment_id: Str) -> Bool {
  any area in areas { area.segments.has(segment_id) }
}

pub spec fn serves(survey: Survey, address: Address) -> Bool {
  any id in address.segments {
    survey.roads.segments.position(id) is some(segment) and connects(survey, segment)
  }
}

// Whether an address has no connected entrance, and either had one, or is new and is in an area.
pub spec fn is_lost(
  id: Str,
  old_map: RoadMap,
  before: Survey,
  new_map: RoadMap,
  after: Survey,
  areas: [Area],
) -> Bool {
  address = new_map.addresses.get(id) else return false
  not serves(after, address)
    and if old_map.addresses.get(id) is some(earlier) {
      serves(before, earlier)
    } else {
      any entrance in address.segments { is_in_area(areas, entrance) }
    }
}

// Whether one class's areas are fair, and each address that it loses is counted once, and is listed
// once: in an area, or as moved.
pub spec fn is_fair_report(
  found: ForVehicle,
  old_map: RoadMap,
  before: Survey,
  new_map: RoadMap,
  after: Survey,
  lineage: Lineage,
) -> Bool {
  found.vehicle == after.vehicle
    and are_fair(found.areas, before, after, lineage)
    and (every area in found.areas { is_named_fairly(area, before, after, lineage) })
    and (every id: Text {
      found.addresses.count_of(id)
        == if is_lost(id, old_map, before, new_map, after, found.areas) { 1 } else { 0 }
    })
    and every id: Text {
      found.areas.sum(area => area.addresses.count_of(id)) + found.moved_addresses.count_of(id)
        == found.addresses.count_of(id)
    }
}

// Whether each new address with no connected entrance is counted, if it's on a road that some match
// makes new.
pub spec fn counts_new_addresses(
  found: ForVehicle,
  old_map: RoadMap,
  new_map: RoadMap,
  after: Survey,
  lineage: Lineage,
) -> Bool {
  every id, address in new_map.addresses {
    if not old_map.addresses.has(id)
        and not serves(after, address)
        and any entrance in address.segments {
          after.roads.segments.position(entrance) is some(segment)
            and lineage.origins[segment * 2].has(:new)
        } {
      found.addresses.has(id)
    }
  }
}

// ## Harms
// These hold however redrawn roads are matched.

// Whether each trap is reported if it was connected, or if a connected lane turns into it and it
// can't be an old trap, either in place or redrawn.
pub spec fn hides_no_trap(areas: [Area], before: Survey, after: Survey) -> Bool {
  every lane, standing in after.reach.standings {
    if standing is :trap
        and (was_in_place(lane, :connected, before, after)
          or (is_next_to_network(after, lane) and not may_be_old_trap(lane, before, after))) {
      any area in areas {
        area.problem is :trapped and area.segments.has(after.roads.segments.key_at(lane / 2))
      }
    }
  }
}

pub spec fn was_in_place(lane: Int, standing: Standing, before: Survey, after: Survey) -> Bool {
  any was, earlier in before.reach.standings {
    earlier == standing and before.roads.is_same_lane(was, after.roads, lane)
  }
}

pub spec fn may_be_old_trap(lane: Int, before: Survey, after: Survey) -> Bool {
  was_in_place(lane, :trap, before, after) or any was, earlier in before.reach.standings {
    earlier is :trap and not before.roads.stays_in(was, after.roads)
  }
}

// Whether a trap is reported, however old it is, if a turn into it from a connected lane is
// opened.
pub spec fn hides_no_opened_turn(areas: [Area], before: Survey, after: Survey) -> Bool {
  every onto, standing in after.reach.standings {
    if standing is :trap and has_opened_turn(onto, before, after) {
      any area in areas {
        area.problem is :trapped and area.segments.has(after.roads.segments.key_at(onto / 2))
      }
    }
  }
}

// Whether each road that newly strands drivers needs an exception, whichever is the main network.
pub spec fn hides_no_stranding(areas: [Area], before: Survey, after: Survey) -> Bool {
  every lane in 0..after.roads.lanes.size {
    if strands_driver(lane, before, after) {
      any area in areas {
        area.problem is :trapped | :isolated
          and area.segments.has(after.roads.segments.key_at(lane / 2))
      }
    }
  }
}

// Whether a road that stays in place is reported if it loses its connection, and otherwise only for
// a trap or a stranded lane that it didn't have, or a new turn into a trap that it did.
pub spec fn judges_roads_in_place(areas: [Area], before: Survey, after: Survey) -> Bool {
  every segment in 0..after.roads.segments.size {
    every was in 0..before.roads.lanes.size {
      if before.roads.is_same_lane(was, after.roads, segment * 2) {
        is_blamed = is_in_area(areas, after.roads.segments.key_at(segment))
        is_cut_off = connects(before, was / 2) and not connects(after, segment)
        is_newly_trap = any lane in segment * 2..segment * 2 + 2 {
          after.reach.standings[lane] is :trap
            and (not was_in_place(lane, :trap, before, after) or has_new_turn(lane, before, after))
        }

        is_newly_stranded = any lane in segment * 2..segment * 2 + 2 {
          may_be_stranded(after, lane) and not was_stuck_in_place(lane, before, after)
        }

        (if is_cut_off { is_blamed })
          and (if is_blamed { is_cut_off or is_newly_trap or is_newly_stranded })
      }
    }
  }
}

pub spec fn was_stuck_in_place(lane: Int, before: Survey, after: Survey) -> Bool {
  any was in 0..before.roads.lanes.size {
    before.roads.is_same_lane(was, after.roads, lane) and is_stuck(before, was)
  }
}

// Whether a main road that stays in place and open, and loses its connection, is in an area that
// needs an exception. It doesn't matter which roads are the main network afterward.
pub spec fn guards_main_roads(areas: [Area], before: Survey, after: Survey) -> Bool {
  every segment in 0..after.roads.segments.size {
    every was in 0..before.roads.lanes.size {
      if before.roads.is_same_lane(was, after.roads, segment * 2)
          and is_connected_main(before, was / 2)
          and after.roads.segments.value_at(segment).admits(after.vehicle)
          and not connects(after, segment) {
        any area in areas {
          area.problem is not :unreachable
            and area.segments.has(after.roads.segments.key_at(segment))
        }
      }
    }
  }
}
