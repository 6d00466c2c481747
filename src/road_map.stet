// What a map is made of, and how a batch of changes edits it.
import json { Json }
import sql { Row }
import ./rule_index { RuleIndex }
import ./vehicles { Vehicle }

const name_bytes =
  ascii_set_where(c => c is 'a'..='z' | 'A'..='Z' | '0'..='9' | '-' | '_' | '.' | ':')

// The id of a segment, a junction, a turn rule or an address. Editors choose these.
pub type Name = Text
  where 1 <= it.size <= 64 and it.bytes.all(byte => name_bytes.has(byte)),
    "must be 1 to 64 letters, digits or - _ . :"

pub type Centimeters = Int where it >= 1

// A stretch of road between two junctions. A one-way segment is driven from `from` to `to`.
pub data Segment {
  id: Name,
  from: Name,
  to: Name,
  is_one_way: Bool = false,
  is_main: Bool = false,
  max_height_cm: Centimeters? = none,
}

pub Segment is Json

pub Segment is Row {
  from as "from_junction"
  to as "to_junction"
}

// `ban` forbids its turn, `only` forbids the others from that segment at that junction, and
// `turnaround` permits a U-turn.
pub type RuleKind = ban | only | turnaround
pub RuleKind is Json
pub RuleKind is Row

pub type Vehicles = List<Vehicle> where 1 <= it.size <= Vehicle.all.size

// A rule about turning from one segment onto another, at the junction `via`.
pub data TurnRule is Json, Row {
  id: Name,
  kind: RuleKind,
  from_segment: Name,
  via: Name,
  to_segment: Name,
  vehicles: Vehicles? = none,  // None stands for every class.
}

fn TurnRule.names(self, segment: Str) -> Bool { @from_segment == segment or @to_segment == segment }

pub type Entrances = List<Name> where 1 <= it.size <= 8

// A corner house or a depot may have an entrance on several segments.
pub data Address is Json, Row { id: Name, segments: Entrances }

pub data HeightLimit { segment: Name, max_height_cm: Centimeters }
pub data OnSegment { segment: Name }
pub data Removal { id: Name }

// To remove a segment with the turn rules that name it is to *clear* it.
pub data SegmentRemoval { id: Name, with_turn_rules: Bool = false }
pub SegmentRemoval is Json { omits_defaults = true }

pub type Change =
  | put_segment(Segment)
  | remove_segment(SegmentRemoval)
  | set_height_limit(HeightLimit)
  | remove_height_limit(OnSegment)
  | put_turn_rule(TurnRule)
  | remove_turn_rule(Removal)
  | put_address(Address)
  | remove_address(Removal)

pub Change is Json { tag = :member("op") }

pub spec fn Change.touches_segment(self, id: Str) -> Bool {
  match self {
    :put_segment(segment) => segment.id == id
    :remove_segment(gone) => gone.id == id
    :set_height_limit(limit) => limit.segment == id
    :remove_height_limit(limit) => limit.segment == id
    else => false
  }
}

// Whether it removes this rule along with a segment.
pub spec fn Change.clears(self, rule: TurnRule) -> Bool {
  self is :remove_segment(gone)
    and gone.with_turn_rules
    and (rule.from_segment == gone.id or rule.to_segment == gone.id)
}

pub spec fn Change.names_rule(self, id: Str) -> Bool {
  (self is :put_turn_rule(rule) and rule.id == id)
    or (self is :remove_turn_rule(gone) and gone.id == id)
}

pub spec fn Change.touches_rule(self, roads: RoadMap, id: Str) -> Bool {
  @names_rule(id) or (roads.turn_rules.get(id) is some(rule) and @clears(rule))
}

pub spec fn Change.touches_address(self, id: Str) -> Bool {
  (self is :put_address(address) and address.id == id)
    or (self is :remove_address(gone) and gone.id == id)
}

pub data Touched { segments: List<Text> = [], rules: List<Text> = [], addresses: List<Text> = [] }

// The ids of the items that a batch touches on this map, which may repeat. A turn rule or an
// address doesn't touch the segments that it names.
pub fn RoadMap.touched_by(self, changes: [Change]) -> Touched {
  claim every id: Text {
    result.segments.has(id) == changes.any(change => change.touches_segment(id))
      and result.rules.has(id) == changes.any(change => change.touches_rule(self, id))
      and result.addresses.has(id) == changes.any(change => change.touches_address(id))
  }

  var ids = Touched {}
  for change in changes {
    match change {
      :put_segment(segment) => ids.segments.push(segment.id)
      :remove_segment(gone) => ids.segments.push(gone.id)
      :set_height_limit(limit) => ids.segments.push(limit.segment)
      :remove_height_limit(limit) => ids.segments.push(limit.segment)
      :put_turn_rule(rule) => ids.rules.push(rule.id)
      :remove_turn_rule(gone) => ids.rules.push(gone.id)
      :put_address(address) => ids.addresses.push(address.id)
      :remove_address(gone) => ids.addresses.push(gone.id)
    }
  }

  prove every id: Text {
    ids.rules.has(id) == changes.any(change => change.names_rule(id))
  }

  // If the batch moves one of these rules before it clears the segment, that touches the rule too.
  ids.rules.append(@rules_naming(cleared_by(changes)))
  ids
}

fn RoadMap.rules_naming(self, segments: Set<Text>) -> List<Text> {
  claim every id: Text {
    result.has(id)
      == (@turn_rules.get(id) is some(rule)
        and (segments.has(rule.from_segment) or segments.has(rule.to_segment)))
  }

  var ids = List<Text>()
  for id, rule in @turn_rules {
    if segments.has(rule.from_segment) or segments.has(rule.to_segment) { ids.push(id) }
  }

  ids
}

// The segments that a batch removes with their turn rules.
pub fn cleared_by(changes: [Change]) -> Set<Text> {
  claim every id: Text {
    result.has(id) == changes.any(
      change => change is :remove_segment(gone) and gone.with_turn_rules and gone.id == id
    )
  }

  var ids = Set<Text>()
  for change in changes {
    if change is :remove_segment(gone) and gone.with_turn_rules { ids.add(gone.id) }
  }

  ids
}

// A junction has the square of this many turns, so it bounds the work of exploring a map.
pub const max_segments_at_junction = 16

// Each report is made from the whole map, in memory.
pub data Quota { segments: Int = 100_000, turn_rules: Int = 100_000, addresses: Int = 200_000 }

pub table Reason            | message: Literal {
  unknown_segment           | "There's no such segment."
  unknown_turn_rule         | "There's no such turn rule."
  unknown_address           | "There's no such address."
  segment_is_loop           | "This segment starts where it ends. Split it in two."
  junction_too_large        | "Too many segments would meet at this junction."
  turn_rule_without_segment | "This turn rule would name a segment that isn't there."
  turn_rule_off_junction    | "This turn rule's segments wouldn't meet at its junction."
  turnaround_is_not_u_turn  | "A turnaround has to lead back onto the same segment."
  address_without_segment   | "This address would be on a segment that isn't there."
  map_too_large             | "The map would have too many of these."
}

// Why a batch can't be applied, and the id of what is at fault.
pub data Invalid { reason: Reason, id: Text }

pub data RoadMap {
  segments: Map<Text, Segment> = Map(),
  turn_rules: Map<Text, TurnRule> = Map(),
  addresses: Map<Text, Address> = Map(),
}

// What a permitted turn is, from one segment onto another at the junction `via`. The claims about
// what's connected come down to this.
pub spec fn RoadMap.permits(
  self,
  vehicle: Vehicle,
  first: Segment,
  via: Str,
  second: Segment,
) -> Bool {
  if not (first.admits(vehicle) and first.leads_to(via)) { return false }
  if not (second.admits(vehicle) and second.leads_from(via)) { return false }
  is_obeyed = every rule in @turn_rules.values() {
    if rule.binds(vehicle) and rule.from_segment == first.id and rule.via == via {
      rule.kind != if rule.to_segment == second.id { :ban } else { :only }
    }
  }

  is_named = any rule in @turn_rules.values() {
    rule.binds(vehicle)
      and rule.from_segment == first.id
      and rule.via == via
      and rule.to_segment == second.id
  }

  is_obeyed and (first.id != second.id or @is_dead_end(first, via) or is_named)
}

pub spec fn RoadMap.is_dead_end(self, segment: Segment, junction: Str) -> Bool {
  every other in @segments.values() {
    if other.from == junction or other.to == junction { other.id == segment.id }
  }
}

pub spec fn Segment.admits(self, vehicle: Vehicle) -> Bool {
  if @max_height_cm is some(limit) { vehicle.height_cm <= limit } else { true }
}

pub spec fn Segment.leads_to(self, junction: Str) -> Bool {
  @to == junction or (@from == junction and not @is_one_way)
}

pub spec fn Segment.leads_from(self, junction: Str) -> Bool {
  @from == junction or (@to == junction and not @is_one_way)
}

pub spec fn TurnRule.binds(self, vehicle: Vehicle) -> Bool {
  if @vehicles is some(listed) { listed.has(vehicle) } else { true }
}

pub fn RoadMap.of(segments: [Segment], turn_rules: [TurnRule], addresses: [Address]) -> RoadMap {
  var roads = RoadMap {}
  for segment in segments { roads.segments[segment.id] = segment }
  for rule in turn_rules { roads.turn_rules[rule.id] = rule }
  for address in addresses { roads.addresses[address.id] = address }
  roads
}

// Returns the map as a batch leaves it. Only that has to fit together, so a batch may remove a
// segment first, and move its addresses afterward.
pub fn RoadMap.after(self, changes: [Change], quota: Quota = Quota {}) -> RoadMap {
  var changed = copy self
  changed.apply_all(changes)
  changed.check_size(quota)
  changed.check_segments()
  changed.check_turn_rules()
  changed.check_addresses()
  changed
}

// What a change leaves under a turn rule's id, given what was there.
spec fn Change.leaves(self, id: Str, before: TurnRule?) -> TurnRule? {
  if self is :put_turn_rule(rule) and rule.id == id { return rule }
  if self is :remove_turn_rule(gone) and gone.id == id { return none }
  if before is some(current) and @clears(current) { none } else { before }
}

spec fn left_by(changes: [Change], id: Str, before: TurnRule?) -> TurnRule? {
  last = changes.last() else return before
  last.leaves(id, left_by(changes[..changes.size - 1], id, before))
}

pub fn RoadMap.apply_all(edit self, changes: [Change]) {
  // Clearing a segment removes just the rules that name it at that point in the batch.
  claim if succeeds {
    every id: Text {
      @turn_rules.get(id) == left_by(changes, id, (old @turn_rules).get(id))
    }
  }

  // No rule is lost without being touched, going by the map that the batch began with.
  claim if succeeds {
    every id: Text {
      changes.any(change => change.touches_rule(old self, id))
        or @turn_rules.get(id) == (old @turn_rules).get(id)
    }
  }

  var index = RuleIndex(cleared_by(changes), @turn_rules)
  for change in changes { @apply(change, edit index) }
}

fn RoadMap.apply(edit self, change: Change, edit index: RuleIndex) {
  proved require index.lists_all(@turn_rules)
  claim index.lists_all(@turn_rules)
  claim if succeeds {
    every id: Text {
      @turn_rules.get(id) == change.leaves(id, (old @turn_rules).get(id))
    }
  }

  // Nothing is added, replaced or removed without being touched.
  claim every id: Text {
    (change.touches_segment(id) or @segments.get(id) == (old @segments).get(id))
      and (change.touches_rule(old self, id) or @turn_rules.get(id) == (old @turn_rules).get(id))
      and (change.touches_address(id) or @addresses.get(id) == (old @addresses).get(id))
  }

  match change {
    :put_segment(segment) => @segments[segment.id] = segment
    :remove_segment(gone) => {
      _ = @segments.swap_remove(gone.id) else fail Invalid { reason: :unknown_segment, id: gone.id }
      if gone.with_turn_rules { @remove_rules_naming(gone.id, index.take_ids(gone.id)) }
    }
    :set_height_limit(limit) => @set_height_limit(limit.segment, limit.max_height_cm)
    :remove_height_limit(limit) => @set_height_limit(limit.segment, none)
    :put_turn_rule(rule) => {
      @turn_rules[rule.id] = rule
      index.add(rule.id, rule)
    }
    :remove_turn_rule(gone) => {
      _ = @turn_rules.swap_remove(gone.id)
        else fail Invalid { reason: :unknown_turn_rule, id: gone.id }
    }
    :put_address(address) => @addresses[address.id] = address
    :remove_address(gone) => {
      _ = @addresses.swap_remove(gone.id)
        else fail Invalid { reason: :unknown_address, id: gone.id }
    }
  }
}

// A boundary lists rules in the map's order, which a removal changes. They go in order of id, so
// that the report is that of a batch which lists them in that order.
fn RoadMap.remove_rules_naming(edit self, segment: Str, take candidates: List<Text>) {
  claim every id: Text {
    before = (old @turn_rules).get(id)
    is_removed = (old candidates).has(id) and before is some(rule) and rule.names(segment)
    @turn_rules.get(id) == if is_removed { none } else { before }
  }

  candidates.sort()
  for at, id in candidates {
    invariant every other: Text {
      before = (old @turn_rules).get(other)
      is_removed = candidates[..at].has(other) and before is some(rule) and rule.names(segment)
      @turn_rules.get(other) == if is_removed { none } else { before }
    }

    if @turn_rules.get(id) is some(rule) and rule.names(segment) { @turn_rules.swap_remove(id) }
  }
}

fn RoadMap.set_height_limit(edit self, id: Str, max_height_cm: Centimeters?) {
  edit segment = @segments.get(id) else fail Invalid { reason: :unknown_segment, id }
  segment.max_height_cm = max_height_cm
}

fn RoadMap.check_size(self, quota: Quota) {
  if @segments.size > quota.segments { fail Invalid { reason: :map_too_large, id: "segments" } }
  if @turn_rules.size > quota.turn_rules {
    fail Invalid { reason: :map_too_large, id: "turn_rules" }
  }

  if @addresses.size > quota.addresses { fail Invalid { reason: :map_too_large, id: "addresses" } }
}

fn RoadMap.check_segments(self) {
  var counts = Map<Text, Int>()
  for id, segment in @segments {
    // A turn rule couldn't tell the two ends of a loop apart.
    if segment.from == segment.to { fail Invalid { reason: :segment_is_loop, id } }
    counts.increment(segment.from)
    counts.increment(segment.to)
  }

  for id, count in counts {
    if count > max_segments_at_junction { fail Invalid { reason: :junction_too_large, id } }
  }
}

fn RoadMap.check_turn_rules(self) {
  for id, rule in @turn_rules {
    for segment_id in [rule.from_segment[..], rule.to_segment[..]] {
      segment = @segments.get(segment_id)
        else fail Invalid { reason: :turn_rule_without_segment, id }
      if segment.from != rule.via and segment.to != rule.via {
        fail Invalid { reason: :turn_rule_off_junction, id }
      }
    }

    if rule.kind is :turnaround and rule.from_segment != rule.to_segment {
      fail Invalid { reason: :turnaround_is_not_u_turn, id }
    }
  }
}

fn RoadMap.check_addresses(self) {
  for id, address in @addresses {
    if not address.segments.all(segment_id => @segments.has(segment_id)) {
      fail Invalid { reason: :address_without_segment, id }
    }
  }
}
