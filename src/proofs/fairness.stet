// Why fair blame does no harm, however redrawn roads are matched.
part of fairness

pub proof fn fairness_does_no_harm(areas: [Area], before: Survey, after: Survey, lineage: Lineage) {
  require lineage.respects(before.roads, after.roads), are_fair(areas, before, after, lineage)
  require every area in areas { is_named_fairly(area, before, after, lineage) }
  claim hides_no_trap(areas, before, after)
  claim hides_no_opened_turn(areas, before, after)
  claim hides_no_stranding(areas, before, after)
  claim judges_roads_in_place(areas, before, after)
  claim guards_main_roads(areas, before, after)

  prove every lane, standing in after.reach.standings {
    if standing is :trap
        and (was_in_place(lane, :connected, before, after)
          or (is_next_to_network(after, lane) and not may_be_old_trap(lane, before, after))) {
      is_new_trap(lane, before, after, lineage)
    }
  }

  prove every lane in 0..after.roads.lanes.size {
    if may_be_new_trap(lane, before, after, lineage) {
      after.reach.standings[lane] is :trap
        and (not was_in_place(lane, :trap, before, after) or has_new_turn(lane, before, after))
    }
  }

  prove every lane in 0..after.roads.lanes.size {
    if may_be_newly_stranded(lane, before, after, lineage) {
      may_be_stranded(after, lane) and not was_stuck_in_place(lane, before, after)
    }
  }
}
