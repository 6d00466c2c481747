// The released map, as the database holds it.
import json { Json }
import server/db { Page, Tx }
import server/http { SignedIn }
import server/owned
import server/row
import server/verbs { Verbs }
import ./access { Reviewer }
import ./database
import ./road_map { Address, Change, RoadMap, Segment, Touched, TurnRule }

pub fn add_routes(edit router: http.Router<Text>) {
  router.query("GET /map", show_version)
  router.read("GET /map/segments", list_segments)
  router.read("GET /map/turn-rules", list_turn_rules)
  router.read("GET /map/addresses", list_addresses)
}

type Paging = owned.Wanted<1000>

fn list_segments(_: SignedIn<Text>, paging: Paging) -> Page<Segment> {
  db.page<Segment>(access.segments(), "id", paging.page())
}

fn list_turn_rules(_: SignedIn<Text>, paging: Paging) -> Page<TurnRule> {
  db.page<TurnRule>(access.turn_rules(), "id", paging.page())
}

fn list_addresses(_: SignedIn<Text>, paging: Paging) -> Page<Address> {
  db.page<Address>(access.addresses(), "id", paging.page())
}

data Version is Json { version: Int }

fn show_version(_: SignedIn<Text>, edit tx: Tx) -> Version { Version { version: version(edit tx) } }

// The empty map is version 0, and each release adds one.
pub fn version(edit tx: Tx) -> Int {
  row.required(tx.one<Int>("select coalesce(max(released_version), 0) from {access.batches()}"))
}

pub data Snapshot { version: Int, roads: RoadMap }

pub fn load(edit tx: Tx) -> Snapshot {
  segments = tx.all<Segment>("select * from {access.segments()} order by id")
  rules = tx.all<TurnRule>("select * from {access.turn_rules()} order by id")
  addresses = tx.all<Address>("select * from {access.addresses()} order by id")
  Snapshot { version: version(edit tx), roads: RoadMap.of(segments, rules, addresses) }
}

// The items that a batch touches on the map as it is now.
pub fn touched_by(edit tx: Tx, changes: [Change]) -> Touched {
  claim if succeeds {
    any rules_naming(_, segments) returned found {
      segments == road_map.cleared_by(changes)
        and result == RoadMap.of([], found, []).touched_by(changes)
    }
  }

  rules = rules_naming(edit tx, road_map.cleared_by(changes))
  RoadMap.of([], rules, []).touched_by(changes)
}

fn rules_naming(edit tx: Tx, segments: Set<Text>) -> List<TurnRule> {
  if segments.is_empty() { return [] }
  database.with_fresh_plans(edit tx, same => {
    same.all<TurnRule>("""
      select * from {access.turn_rules()}
      where from_segment = any({segments}) or to_segment = any({segments})
      """)
  })
}

// Takes out the rows that the changes touch, edits them with the same code that the report used,
// and puts back what's left. Returns the items that the batch touched.
pub fn apply(reviewer: Reviewer, edit tx: Tx, changes: [Change]) -> Touched {
  claim if succeeds {
    any touched_by(_, asked) returned found { asked == changes and found == result }
  }

  segments = access.segments_to_edit(reviewer)
  rules = access.turn_rules_to_edit(reviewer)
  addresses = access.addresses_to_edit(reviewer)
  ids = touched_by(edit tx, changes)
  var part = RoadMap.of(
    tx.execute_all<Segment>("delete from {segments} where id = any({ids.segments}) returning *"),
    tx.execute_all<TurnRule>("delete from {rules} where id = any({ids.rules}) returning *"),
    tx.execute_all<Address>("delete from {addresses} where id = any({ids.addresses}) returning *"),
  )

  part.apply_all(changes) catch _ { panic("a batch fits the map that its report was made for") }
  _ = tx.insert_all(segments, part.segments.values())
  _ = tx.insert_all(rules, part.turn_rules.values())
  _ = tx.insert_all(addresses, part.addresses.values())
  ids
}
