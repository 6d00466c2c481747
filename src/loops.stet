// Finds the links of an undirected graph that lie on a loop together: its biconnected components.
import graph { UnionFind }

data Step { link: Size, from: Size, to: Size }

// Two links get the same label just if a loop that repeats no node has both. A link joins two
// different nodes. This takes about linear time.
pub fn labels(node_count: Size, links: [(Size, Size)]) -> List<Size> {
  var steps_from = List.filled(node_count, List<Step>())
  for link, (a, b) in links {
    steps_from[a].push(Step { link, from: a, to: b })
    steps_from[b].push(Step { link, from: b, to: a })
  }

  // Each link outside the search's tree closes a loop with the branch between its ends. Loops are
  // taken from the top down, so once one meets an earlier loop, that has the rest of its branch.
  arrivals = depth_first(steps_from)
  var joined = UnionFind()
  var is_passed = List.filled(node_count, false)
  var is_on_loop = List.filled(links.size, false)
  for top, _ in arrivals {
    is_passed[top] = true
    for closing in steps_from[top] {
      var node = closing.to
      while not is_passed[node] and arrivals[node] is some(step) and step != closing {
        _ = joined.union(closing.link, step.link)
        if is_on_loop[step.link] { break }
        is_on_loop[step.link] = true
        node = step.from
      }
    }
  }

  joined.labels(links.size)
}

// Each node in the order that a depth-first search finds it, with the step that led there, if any.
fn depth_first(steps_from: [List<Step>]) -> Map<Size, Step?> {
  var arrivals = Map<Size, Step?>()
  for root in 0..steps_from.size {
    if arrivals.has(root) { continue }
    arrivals[root] = none
    var waiting = copy steps_from[root]
    while waiting.pop() is some(step) {
      if arrivals.has(step.to) { continue }
      arrivals[step.to] = step
      waiting.extend(steps_from[step.to])
    }
  }

  arrivals
}
