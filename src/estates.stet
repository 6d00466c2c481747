// An estate is a group of new roads that join each other, aren't connected, and have no problem of
// their own, because they only add to an old one. It's reported if it cuts off a new address.
import ./blame { Problem }
import ./comparison { Survey }
import ./fairness
import ./network { lanes_of }
import ./redrawing { Lineage }

// Makes each estate `unreachable` if it has one of these entrances. `problems` are by segment.
pub fn with_estates(
  problems: [Problem?],
  entrances: Set<Text>,
  after: Survey,
  lineage: Lineage,
) -> List<Problem?> {
  require problems.size == after.roads.segments.size, lineage.origins.size == after.roads.lanes.size
  claim result.size == problems.size
  claim every segment, problem in result {
    is_new_and_cut_off =
      lineage.origins[segment * 2].has(:new) and not fairness.connects(after, segment)
    (problem == problems[segment]
        or (problem == :unreachable and problems[segment] is none and is_new_and_cut_off))
      and if is_new_and_cut_off and entrances.has(after.roads.segments.key_at(segment)) {
        problem is not none
      }
  }

  is_in_estate = List.filled_by(problems.size, segment => {
    problems[segment] is none
      and not after.reach.is_connected(segment)
      and lineage.origins[lanes_of(segment)[0]].has(:new)
  })

  labels = after.roads.group_segments(segments => segments.filter(segment => is_in_estate[segment]))
  var cut_off = Set<Size>()
  for segment, label in labels {
    invariant every other in 0..segment {
      if entrances.has(after.roads.segments.key_at(other)) { cut_off.has(labels[other]) }
    }

    if entrances.has(after.roads.segments.key_at(segment)) { cut_off.add(label) }
  }

  List.filled_by(problems.size, segment => {
    if is_in_estate[segment] and cut_off.has(labels[segment]) {
      some(Problem.unreachable)
    } else {
      problems[segment]
    }
  })
}
