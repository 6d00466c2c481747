// The released map, as the database holds it.
import json { Json }
import server/db { Page, Tx }
import server/http { SignedIn }
import server/owned
import server/row
import server/verbs { Verbs }
import ./access
import ./road_map { Address, RoadMap, Segment, TurnRule }

pub fn add_routes(edit router: http.Router<Text>) {
  router.query("GET /map", show_version)
  router.read("GET /map/segments", list_segments)
  router.read("GET /map/turn-rules", list_turn_rules)
  router.read("GET /map/addresses", list_addresses)
}

type Paging = owned.Wanted<1000>

fn list_segments(_: SignedIn<Text>, paging: Paging) -> Page<Segment> {
  db.page<Segment>(access.segments(), "id", paging.page())
}

fn list_turn_rules(_: SignedIn<Text>, paging: Paging) -> Page<TurnRule> {
  db.page<TurnRule>(access.turn_rules(), "id", paging.page())
}

fn list_addresses(_: SignedIn<Text>, paging: Paging) -> Page<Address> {
  db.page<Address>(access.addresses(), "id", paging.page())
}

data Version is Json { version: Int }

fn show_version(_: SignedIn<Text>, edit tx: Tx) -> Version { Version { version: version(edit tx) } }

// The empty map is version 0, and each release adds one.
pub fn version(edit tx: Tx) -> Int {
  row.required(tx.one<Int>("select coalesce(max(released_version), 0) from {access.batches()}"))
}

pub data Snapshot { version: Int, roads: RoadMap }

pub fn load(edit tx: Tx) -> Snapshot {
  var roads = RoadMap {}
  for segment in tx.all<Segment>("select * from {access.segments()} order by id") {
    roads.segments[segment.id] = segment
  }

  for rule in tx.all<TurnRule>("select * from {access.turn_rules()} order by id") {
    roads.turn_rules[rule.id] = rule
  }

  for address in tx.all<Address>("select * from {access.addresses()} order by id") {
    roads.addresses[address.id] = address
  }

  Snapshot { version: version(edit tx), roads }
}
