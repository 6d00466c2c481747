// Finds a segment's turn rules partway through a batch, without going through all of the map's.
import ./road_map { TurnRule }

// The ids of the rules that have named each of some segments. An id stays listed when its rule is
// removed or moved, and may repeat.
pub type RuleIndex { ids: Map<Text, List<Text>> = Map() }

// Whether the rule is listed under each of its segments that the index is for.
pub spec fn RuleIndex.lists(self, id: Str, rule: TurnRule) -> Bool {
  (if @ids.get(rule.from_segment) is some(leaving) { leaving.has(id) })
    and (if @ids.get(rule.to_segment) is some(entering) { entering.has(id) })
}

pub spec fn RuleIndex.lists_all(self, rules: Map<Text, TurnRule>) -> Bool {
  every id: Text {
    if rules.get(id) is some(rule) { @lists(id, rule) }
  }
}

pub fn RuleIndex.new(segments: Set<Text>, rules: Map<Text, TurnRule>) -> RuleIndex {
  claim result.lists_all(rules)

  var index = RuleIndex {}
  if segments.is_empty() { return index }
  for segment in segments { index.ids[segment] = [] }
  for id, rule in rules { index.add(id, rule) }
  index
}

pub fn RuleIndex.add(edit self, id: Str, rule: TurnRule) {
  claim @lists(id, rule)
  claim every other_id: Text {
    every other: TurnRule {
      if (old self).lists(other_id, other) { @lists(other_id, other) }
    }
  }

  if edit @ids.get(rule.from_segment) is some(listed) { listed.push(id) }
  if edit @ids.get(rule.to_segment) is some(listed) { listed.push(id) }
}

// Empties the segment's list, so that clearing it again doesn't go through the same ids.
pub fn RuleIndex.take_ids(edit self, segment: Str) -> List<Text> { replace(edit @ids[segment], []) }
