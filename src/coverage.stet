// Whether one report has already shown a reviewer all that's in another's area.
import sql { Row }
import ./blame { Problem }
import ./findings { ForVehicle }
import ./vehicles { Vehicle }

// What one area lists.
pub data Listing is Row {
  vehicle: Vehicle,
  problem: Problem,
  segments: List<Text>,
  addresses: List<Text>,
}

// All that some areas list, however it's grouped.
pub type Coverage {
  segments: Set<(Vehicle, Problem, Text)> = Set(),
  addresses: Set<(Vehicle, Problem, Text)> = Set(),
}

pub fn Coverage.new(shown: [Listing]) -> Coverage {
  var all = Coverage {}
  for area in shown {
    for id in area.segments { all.segments.add((area.vehicle, area.problem, id)) }
    for id in area.addresses { all.addresses.add((area.vehicle, area.problem, id)) }
  }

  all
}

pub fn Coverage.covers(self, area: Listing) -> Bool {
  area.segments.all(id => @segments.has((area.vehicle, area.problem, id)))
    and area.addresses.all(id => @addresses.has((area.vehicle, area.problem, id)))
}

// Whether an exception for the areas that were shown is enough for one class's findings.
pub fn excuses(shown: [Listing], found: ForVehicle) -> Bool {
  accepted = Coverage(shown)
  found.areas.all(area => {
    not area.problem.needs_exception or accepted.covers(Listing {
      vehicle: found.vehicle,
      problem: area.problem,
      segments: area.segments,
      addresses: area.addresses,
    })
  })
}
