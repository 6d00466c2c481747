// Why the searches from where drivers start miss nobody who is newly stranded.
part of stranding

proof fn drivers_are_followed(
  before: Survey,
  after: Survey,
  lineage: Lineage,
  pasts: [Past],
  starts: [Int],
  is_old: [Bool],
) {
  require lineage.respects(before.roads, after.roads)
  require history.are_pasts(pasts, before, lineage), is_old.size == pasts.size
  require every lane, past in pasts {
    (if is_old[lane] { past.was_stuck })
      and if fairness.is_open_main(after, lane)
          and (past.was_in_circuit or after.reach.is_in_circuit[lane]) {
            starts.has(lane)
          }
  }

  claim every lane in 0..pasts.size {
    if fairness.strands_driver(lane, before, after) {
      not is_old[lane]
        and not fairness.leads_to_circuit(after, lane)
        and (any start in starts { leads(after.roads, after.vehicle, start, lane, is_old) })
        and any start in starts { leads(after.roads, after.vehicle, start, lane, []) }
    }
  }

  possible = fairness.possible_old_problems(before, after)
  prove every lane, past in pasts {
    if past.was_stuck { fairness.may_be_old_problem(lane, before, after) }
  }

  prove every lane in 0..pasts.size {
    if is_old[lane] { possible.get(lane) == true }
  }

  prove every lane in 0..pasts.size {
    if fairness.is_sure_start(lane, before, after) { starts.has(lane) }
  }

  prove every start in 0..pasts.size {
    every lane in 0..pasts.size {
      if leads(after.roads, after.vehicle, start, lane, possible) {
        leads(after.roads, after.vehicle, start, lane, is_old)
          and leads(after.roads, after.vehicle, start, lane, [])
      }
    }
  }
}
