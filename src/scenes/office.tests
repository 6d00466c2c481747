// A model of the server's batches, exceptions and releases. Each of an Office's actions also calls
// the server, and expects the reply that the model gives.
import json
import server/scenarios { Reply, TestClient }
import ../conflicts { Conflict, Kind }
import ../findings
import ../model
import ../model_changes { one_by_one }
import ../model_report
import ../road_map { Address, Change, Removal, RoadMap, Segment, TurnRule }
import ./client {
  ShownArea, areas_since, conflict, exception_of, excuse, expect_carried, expect_conflict,
  expect_refused, recheck, release, submit,
}

// What should be true of a batch. `shown` is the reply that has its latest report.
pub data Proposal {
  changes: List<Change>,
  base_version: Int,
  shown: Reply,
  map_version: Int,
  needs_exception: Bool,
  areas: List<ShownArea>,
  has_exception: Bool = false,
  accepted: List<Acceptance> = [],
  is_open: Bool = true,
}

// A report that a reviewer recorded an exception on.
pub data Acceptance { shown: Reply, areas: List<ShownArea> }

pub data Office {
  ed: TestClient,
  rita: TestClient,
  roads: RoadMap = RoadMap {},
  version: Int = 0,
  releases: List<Proposal> = [],
}

pub fn Office.submit(self, changes: [Change]) -> Proposal {
  @checked(changes, @version, submit(@ed, changes))
}

pub fn Office.publish(edit self, changes: [Change]) {
  var proposal = @submit(changes)
  _ = @excuse(edit proposal)
  expect @release(edit proposal) == "released"
}

// Compares a batch's saved report with the model's. Boundaries are compared with the code's own.
pub fn Office.checked(self, changes: [Change], base_version: Int, shown: Reply) -> Proposal {
  after = @roads.after(one_by_one(@roads, changes))
  var needs_exception = false, lost = Set<Text>(), areas = List<ShownArea>()
  for i, found in findings.assess(@roads, after).vehicles {
    expected = model_report.report(@roads, after, found.vehicle)
    saved = @rita.get("/reports/{shown.int_at("report.id")}/areas?vehicle={found.vehicle}")
    expect saved.int_at("items.size") == expected.areas.size
    for k, area in expected.areas {
      expect saved.text_at("items.{k}.problem") == area.problem.name
      expect saved.json_at("items.{k}.segments") == json.encode(area.segments)
      expect ids_at(saved, "items.{k}.addresses") == area.addresses.sorted()
      expect saved.int_at("items.{k}.address_count") == area.addresses.size
      expect saved.json_at("items.{k}.boundary") == json.encode(found.areas[k].boundary)
      if area.problem is not :unreachable { needs_exception = true }
      areas.push(ShownArea {
        number: areas.size + 1,
        vehicle: found.vehicle,
        problem: area.problem,
        segments: area.segments,
        addresses: area.addresses,
      })
    }

    addresses = expected.areas.flat_map(area => area.addresses) + expected.moved_addresses
    summary = "report.vehicles.{i}"
    expect shown.text_at("{summary}.vehicle") == found.vehicle.name
    expect shown.int_at("{summary}.area_count") == expected.areas.size
    expect shown.int_at("{summary}.address_count") == addresses.size
    expect shown.int_at("{summary}.connected_segment_count")
      == model.connected(model.fates(after, found.vehicle)).size
    expect ids_at(shown, "{summary}.moved_addresses") == expected.moved_addresses.sorted()
    lost.extend(addresses)
  }

  expect shown.int_at("base_version") == base_version
  expect shown.int_at("report.map_version") == @version
  expect shown.int_at("report.address_count") == lost.size
  expect shown.json_at("report.needs_exception") == "{needs_exception}"
  Proposal { changes, base_version, shown, map_version: @version, needs_exception, areas }
}

// Goes through every release after the base version.
pub fn Office.conflicts(self, base_version: Int, changes: [Change]) -> List<Conflict> {
  touched = one_by_one(@roads, changes).map(change => item_of(change))
  var last = Map<(Kind, Text), Conflict>()
  for released in @releases[base_version..] {
    for item in released.changes.map(change => item_of(change)) {
      if touched.has(item) {
        last[item] = conflict(item.0, item.1, released.shown.int_at("id"))
      }
    }
  }

  last.values().sorted_by(found => (Int(found.kind), found.id[..]))
}

fn item_of(change: Change) -> (Kind, Text) {
  match change {
    :put_segment(segment) => (:segment, segment.id)
    :remove_segment(gone) => (:segment, gone.id)
    :put_turn_rule(TurnRule { id, .. }) | :remove_turn_rule(Removal { id }) => (:turn_rule, id)
    :put_address(Address { id, .. }) | :remove_address(Removal { id }) => (:address, id)
    :set_height_limit(limit) => (:segment, limit.segment)
    :remove_height_limit(limit) => (:segment, limit.segment)
  }
}

fn ids_at(reply: Reply, path: Str) -> List<Text> {
  json.decode<List<Text>>(reply.json_at(path)).sorted()
}

// This, `excuse` and `release` each return what came of it.
pub fn Office.recheck(self, edit proposal: Proposal) -> Text {
  reply = recheck(@ed, proposal.shown)
  if not proposal.is_open {
    expect_refused(reply, "batch_closed")
    return "batch_closed"
  }

  if @conflicts(proposal.base_version, proposal.changes).first() is some(first) {
    expect_conflict(reply, first.kind, first.id, first.batch_id)
    return "edit_conflict"
  }

  _ = @roads.after(one_by_one(@roads, proposal.changes)) catch _ {
    expect reply.status() == 422
    return "doesn't fit"
  }

  latest = @checked(proposal.changes, proposal.base_version, reply)
  expect areas_since(@ed, reply, proposal.shown).map(area => area.number)
    == uncovered(latest.areas, proposal.areas).map(area => area.number)
  if proposal.map_version == @version {
    expect reply.body == proposal.shown.body
    return "rechecked"
  }

  original = proposal.accepted.last_where(earlier => {
    latest.needs_exception
      and uncovered(latest.areas, earlier.areas).all(area => area.problem is :unreachable)
  })

  proposal = Proposal { ..latest, has_exception: original is not none, accepted: proposal.accepted }
  if original is some(earlier) {
    expect_carried(reply, earlier.shown)
    return "carried"
  }

  expect exception_of(reply) is none
  "rechecked"
}

fn uncovered(areas: [ShownArea], shown: [ShownArea]) -> List<ShownArea> {
  areas.filter(area => {
    alike = shown.filter(other => other.vehicle == area.vehicle and other.problem == area.problem)
    area.segments.any(id => not alike.any(other => other.segments.has(id)))
      or area.addresses.any(id => not alike.any(other => other.addresses.has(id)))
  })
}

fn Office.exception_refusal(self, proposal: Proposal) -> Text? {
  if not proposal.is_open { return "batch_closed" }
  if proposal.map_version != @version { return "stale_report" }
  if not proposal.needs_exception { return "no_new_trap" }
  if proposal.has_exception { "already_excepted" } else { none }
}

pub fn Office.excuse(self, edit proposal: Proposal) -> Text {
  reply = excuse(@rita, proposal.shown)
  if @exception_refusal(proposal) is some(code) {
    expect_refused(reply, code)
    return code
  }

  expect reply.status() == 201
  proposal.has_exception = true
  proposal.shown = reply
  proposal.accepted.push(Acceptance { shown: reply, areas: proposal.areas })
  "excepted"
}

fn Office.release_refusal(self, proposal: Proposal) -> Text? {
  if not proposal.is_open { return "batch_closed" }
  if proposal.map_version != @version { return "stale_report" }
  if proposal.needs_exception and not proposal.has_exception { "exception_needed" } else { none }
}

pub fn Office.release(edit self, edit proposal: Proposal) -> Text {
  reply = release(@rita, proposal.shown)
  if @release_refusal(proposal) is some(code) {
    expect_refused(reply, code)
    return code
  }

  expect @conflicts(proposal.base_version, proposal.changes).is_empty()
  proposal.is_open = false
  proposal.changes = one_by_one(@roads, proposal.changes)
  @releases.push(proposal)
  @roads = @roads.after(proposal.changes)
  @version += 1
  expect reply.int_at("released_version") == @version
  stored = RoadMap.of(
    json.decode<List<Segment>>(@ed.get("/map/segments").json_at("items")),
    json.decode<List<TurnRule>>(@ed.get("/map/turn-rules").json_at("items")),
    json.decode<List<Address>>(@ed.get("/map/addresses").json_at("items")),
  )
  expect @roads == stored
  @roads = stored  // The server loads rules in order of id, and a boundary's order follows that.
  "released"
}
