// Why the searches from where drivers start miss nobody who is newly stranded.
part of stranding

// What a lane's past has to say of its origins. It may count a tangle or a moved road either way.
spec fn sums_up(past: LanePast, origins: [Origin], before: Survey) -> Bool {
  (if past.was_stuck {
    any origin in origins {
      origin is :lane(was) and was < before.roads.lanes.size and fairness.is_stuck(before, was)
    }
  } else {
    any origin in origins {
      not (origin is :lane(was) and fairness.is_stuck(before, was))
    }
  })
    and every origin in origins {
      if origin is :lane(was) and before.reach.is_in_circuit.get(was) == true {
        past.was_in_circuit
      }
    }
}

proof fn drivers_are_followed(
  before: Survey,
  after: Survey,
  lineage: Lineage,
  pasts: [LanePast],
  starts: [Int],
  is_old: [Bool],
) {
  require lineage.respects(before.roads, after.roads)
  require pasts.size == lineage.origins.size, is_old.size == pasts.size
  require every lane, past in pasts { sums_up(past, lineage.origins[lane], before) }
  require every lane, past in pasts {
    (if is_old[lane] { past.was_stuck })
      and if fairness.is_open_main(after, lane)
          and (past.was_in_circuit or after.reach.is_in_circuit[lane]) {
            starts.has(lane)
          }
  }

  claim every lane in 0..pasts.size {
    if fairness.strands_driver(lane, before, after) {
      not is_old[lane]
        and not fairness.leads_to_circuit(after, lane)
        and (any start in starts { leads(after.roads, after.vehicle, start, lane, is_old) })
        and any start in starts { leads(after.roads, after.vehicle, start, lane, []) }
    }
  }

  possible = fairness.possible_old_problems(before, after)
  prove every lane, past in pasts {
    if past.was_stuck { fairness.may_be_old_problem(lane, before, after) }
  }

  prove every lane in 0..pasts.size {
    if is_old[lane] { possible.get(lane) == true }
  }

  prove every lane in 0..pasts.size {
    if fairness.is_sure_start(lane, before, after) { starts.has(lane) }
  }

  prove every start in 0..pasts.size {
    every lane in 0..pasts.size {
      if leads(after.roads, after.vehicle, start, lane, possible) {
        leads(after.roads, after.vehicle, start, lane, is_old)
          and leads(after.roads, after.vehicle, start, lane, [])
      }
    }
  }
}
