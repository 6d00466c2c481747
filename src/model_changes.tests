// A slow model of `with_turn_rules`, which shares no logic with the code.
import ./road_map { Change, RoadMap }
import ./sample_maps { remove_rule, remove_segment }

// The same batch without `with_turn_rules`. It removes those rules one by one, in order of id.
pub fn one_by_one(roads: RoadMap, changes: [Change]) -> List<Change> {
  var rules = roads.turn_rules.values(), listed = List<Change>()
  for change in changes {
    var steps: List<Change> = [change]
    if change is :remove_segment(gone) and gone.with_turn_rules {
      naming = rules.filter(rule => rule.from_segment == gone.id or rule.to_segment == gone.id)
      ids = naming.map(rule => "{rule.id}").sorted()
      steps = [remove_segment(gone.id)] + ids.map(id => remove_rule(id))
    }

    for step in steps {
      if step is :put_turn_rule(new) { rules = rules.filter(rule => rule.id != new.id) + [new] }
      if step is :remove_turn_rule(removed) { rules.retain(rule => rule.id != removed.id) }
    }

    listed.append(steps)
  }

  listed
}
