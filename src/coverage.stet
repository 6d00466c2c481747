// Whether one report has already shown a reviewer all that's in another's area.
import sql { Row }
import ./blame { Problem }
import ./findings { ForVehicle }
import ./vehicles { Vehicle }

// What one area lists.
pub data Listing is Row {
  vehicle: Vehicle,
  problem: Problem,
  segments: List<Text>,
  addresses: List<Text>,
}

pub spec fn lists_segment(shown: [Listing], vehicle: Vehicle, problem: Problem, id: Text) -> Bool {
  any area in shown {
    area.vehicle == vehicle and area.problem == problem and area.segments.has(id)
  }
}

pub spec fn lists_address(shown: [Listing], vehicle: Vehicle, problem: Problem, id: Text) -> Bool {
  any area in shown {
    area.vehicle == vehicle and area.problem == problem and area.addresses.has(id)
  }
}

// All that some areas list, however it's grouped.
pub type Coverage {
  segments: Set<(Vehicle, Problem, Text)> = Set(),
  addresses: Set<(Vehicle, Problem, Text)> = Set(),
}

pub fn Coverage.new(shown: [Listing]) -> Coverage {
  claim every vehicle: Vehicle, problem: Problem, id: Text {
    result.segments.has((vehicle, problem, id)) == lists_segment(shown, vehicle, problem, id)
      and result.addresses.has((vehicle, problem, id)) == lists_address(shown, vehicle, problem, id)
  }

  var all = Coverage {}
  for at, area in shown {
    invariant every vehicle: Vehicle, problem: Problem, id: Text {
      all.segments.has((vehicle, problem, id)) == lists_segment(shown[..at], vehicle, problem, id)
        and all.addresses.has((vehicle, problem, id))
          == lists_address(shown[..at], vehicle, problem, id)
    }

    all.segments.extend(area.segments.map(id => (area.vehicle, area.problem, id)))
    all.addresses.extend(area.addresses.map(id => (area.vehicle, area.problem, id)))
  }

  all
}

pub fn Coverage.covers(self, area: Listing) -> Bool {
  area.segments.all(id => @segments.has((area.vehicle, area.problem, id)))
    and area.addresses.all(id => @addresses.has((area.vehicle, area.problem, id)))
}

pub proof fn covers_just_what_was_listed(shown: [Listing], area: Listing) {
  claim Coverage(shown).covers(area)
    == ((every id in area.segments { lists_segment(shown, area.vehicle, area.problem, id) })
      and every id in area.addresses { lists_address(shown, area.vehicle, area.problem, id) })
}

// Whether an exception for the areas that were shown is enough for one class's findings.
pub fn excuses(shown: [Listing], found: ForVehicle) -> Bool {
  claim result == every area in found.areas {
    if area.problem is :trapped | :isolated | :severed {
      (every id in area.segments { lists_segment(shown, found.vehicle, area.problem, id) })
        and every id in area.addresses { lists_address(shown, found.vehicle, area.problem, id) }
    }
  }

  accepted = Coverage(shown)
  found.areas.all(area => {
    not area.problem.needs_exception or accepted.covers(Listing {
      vehicle: found.vehicle,
      problem: area.problem,
      segments: area.segments,
      addresses: area.addresses,
    })
  })
}
