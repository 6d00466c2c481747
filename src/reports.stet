// A report keeps the findings for one batch on one version of the map. It never changes.
import error
import json { Json }
import sql { Row }
import server/db { Page, Tx }
import server/http { SignedIn }
import server/owned
import server/row
import server/verbs { Verbs }
import ./access
import ./blame { Problem }
import ./boundary { Restriction }
import ./coverage { Coverage, Listing }
import ./database
import ./findings { Findings, ForVehicle }
import ./vehicles { Vehicle }

pub fn add_routes(edit router: http.Router<Text>) {
  router.query("GET /reports/:id", show_report)
  router.query("GET /reports/:id/areas", list_areas)
}

pub data VehicleSummary is Json, Row {
  vehicle: Vehicle,
  connected_segment_count: Int,
  area_count: Int,
  address_count: Int,
  moved_addresses: List<Text>,
}

// A reviewer's acceptance of all the new traps in one report.
pub data Exception is Json, Row {
  reviewer_id: Int,
  reason: Text,
  recorded_at: Moment,
  carried_from: Int? = none,  // The report that it was recorded on, if that's an earlier one.
}

pub data Report is Json {
  id: Int,
  batch_id: Int,
  map_version: Int,
  needs_exception: Bool,
  address_count: Int,
  vehicles: List<VehicleSummary> = [],
  exception: Exception? = none,
}

Report is Row {
  skip vehicles
  skip exception
}

data SavedArea is Json, Row {
  report_id: Int,
  number: Int,
  vehicle: Vehicle,
  problem: Problem,
  segments: List<Text>,
  address_count: Int,
  addresses: List<Text>,
  boundary: json.AsText<List<Restriction>>,
}

// Does nothing if the batch has a report on that version, since the findings would be the same.
pub fn save(edit tx: Tx, batch_id: Int, map_version: Int, found: Findings) {
  carried_from = exception_to_carry(edit tx, batch_id, map_version, found)
  id = tx.execute_one<Int>("""
    insert into {access.reports()}
      (batch_id, map_version, needs_exception, address_count, carried_from)
    values ({batch_id}, {map_version}, {found.needs_exception()}, {found.addresses().size},
      {carried_from})
    on conflict (batch_id, map_version) do nothing returning id
    """)
    else return

  var saved_areas = 0
  for for_vehicle in found.vehicles {
    save_summary(edit tx, id, for_vehicle)
    save_areas(edit tx, id, for_vehicle, first_number: saved_areas + 1)
    saved_areas += for_vehicle.areas.size
  }
}

// The latest earlier report that a reviewer recorded an exception on, of those that cover every
// area that now needs one.
fn exception_to_carry(edit tx: Tx, batch_id: Int, map_version: Int, found: Findings) -> Int? {
  // One report has to excuse every class, and a report that needs no exception gets none.
  claim if succeeds and result is some(original) {
    found.needs_exception() and every for_vehicle in found.vehicles {
      any listings(_, read_from, _) returned shown {
        read_from == original and coverage.excuses(shown, for_vehicle)
      }
    }
  }

  if not found.needs_exception() { return none }
  excepted = tx.all<Int>("""
    select id from {access.reports()} join {access.exceptions()} on report_id = id
    where batch_id = {batch_id} and map_version < {map_version} order by map_version desc
    """)
  for id in excepted {
    if is_excused_by(edit tx, id, found) { return id }
  }

  none
}

fn is_excused_by(edit tx: Tx, report_id: Int, found: Findings) -> Bool {
  for for_vehicle in found.vehicles {
    shown = listings(edit tx, report_id, for_vehicle.vehicle)
    if not coverage.excuses(shown, for_vehicle) { return false }
  }

  true
}

fn save_summary(edit tx: Tx, report_id: Int, found: ForVehicle) {
  tx.execute("""
    insert into {access.summaries()}
      (report_id, vehicle, connected_segment_count, area_count, address_count, moved_addresses)
    values ({report_id}, {found.vehicle}, {found.connected_segment_count}, {found.areas.size},
      {found.addresses.size}, {found.moved_addresses}::text[])
    """)
}

fn save_areas(edit tx: Tx, report_id: Int, found: ForVehicle, first_number: Int) {
  rows = List.filled_by(found.areas.size, index => {
    area = found.areas[index]
    SavedArea {
      report_id,
      number: first_number + index,
      vehicle: found.vehicle,
      problem: area.problem,
      segments: area.segments,
      address_count: area.addresses.size,
      addresses: area.addresses,
      boundary: json.AsText(area.boundary),
    }
  })

  _ = database.with_index_scans(edit tx, same => same.insert_all(access.areas(), rows))
}

pub fn find(edit tx: Tx, id: Int) -> Report {
  var report = error.found(tx.find<Report>(access.reports(), id))
  report.vehicles =
    tx.all<VehicleSummary>("select * from {access.summaries()} where report_id = {id}")
  report.vehicles.sort_by(summary => Int(summary.vehicle))
  report.exception = tx.one<Exception>("""
    select reviewer_id, reason, recorded_at, carried_from
    from {access.reports()} join {access.exceptions()} on report_id = coalesce(carried_from, id)
    where id = {id}
    """)
  report
}

// Every batch has a report from the moment that it's submitted.
pub fn latest(edit tx: Tx, batch_id: Int) -> Report {
  id = row.required(tx.one<Int>("""
    select id from {access.reports()} where batch_id = {batch_id} order by map_version desc limit 1
    """))
  find(edit tx, id)
}

fn show_report(_: SignedIn<Text>, edit tx: Tx, id: Int) -> Report { find(edit tx, id) }

data Filter is http.Query { vehicle: Vehicle? = none, problem: Problem? = none, since: Int? = none }

fn list_areas(
  _: SignedIn<Text>,
  edit tx: Tx,
  id: Int,
  filter: Filter,
  paging: owned.Wanted<100>,
) -> Page<SavedArea> {
  report = error.found(tx.find<Report>(access.reports(), id))
  var rows = access.areas().read_only().where("report_id = {report.id}")
  if filter.vehicle is some(vehicle) { rows = rows.where("vehicle = {vehicle}") }
  if filter.problem is some(problem) { rows = rows.where("problem = {problem}") }
  if filter.since is some(since) {
    if error.found(tx.find<Report>(access.reports(), since)).batch_id != report.batch_id {
      fail error.conflict("That report is about another batch.", code: "wrong_report")
    }

    numbers = uncovered_numbers(edit tx, rows, since, paging.page())
    rows = rows.where("number = any({numbers})")
  }

  tx.page<SavedArea>(rows, "number", paging.page())
}

data Numbered is Row { number: Int }
data NumberedListing is Row { number: Int, listing: Listing }

// The next of these areas that the report `since` doesn't cover. It stops at one more than a page,
// which shows that there's another.
fn uncovered_numbers(
  edit tx: Tx,
  areas: sql.Rows<access.Areas>,
  since: Int,
  wanted: db.PageRequest,
) -> List<Int> {
  start = tx.page<Numbered>(areas, "number", db.PageRequest { after: wanted.after, limit: 1 })
  first = start.items.first() else return []
  var numbers = List<Int>()

  // Areas are numbered a class at a time, in this order.
  for vehicle in Vehicle.all {
    rest = tx.all<NumberedListing>("""
      select * from {areas} where vehicle = {vehicle} and number >= {first.number} order by number
      """)
    if rest.is_empty() { continue }
    shown = Coverage(listings(edit tx, since, vehicle))
    for area in rest {
      if not shown.covers(area.listing) { numbers.push(area.number) }
      if numbers.size > wanted.limit { return numbers }
    }
  }

  numbers
}

fn listings(edit tx: Tx, report_id: Int, vehicle: Vehicle) -> List<Listing> {
  tx.all<Listing>(
    "select * from {access.areas()} where report_id = {report_id} and vehicle = {vehicle}"
  )
}
