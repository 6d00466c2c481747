// Finds what can be reached along a list of steps, each from one numbered node to another.
import graph { Graph }

// Whether each start is flagged, and no step leads from a flagged node to one that isn't.
pub spec fn covers(flags: [Bool], steps: [(Int, Int)], starts: [Int]) -> Bool {
  (every start in starts { flags.get(start) == true }) and every step in steps {
    if flags.get(step.0) == true { flags.get(step.1) == true }
  }
}

// Whether these are the flags of just the starts, and the nodes that steps lead to from them. Such
// flags miss nothing, and flag only what has to be flagged.
pub spec fn are_reached(flags: [Bool], steps: [(Int, Int)], starts: [Int]) -> Bool {
  covers(flags, steps, starts) and every other: [Bool] {
    if covers(other, steps, starts) {
      every node in 0..flags.size {
        if flags[node] { other.get(node) == true }
      }
    }
  }
}

// Flags the starts, and each node that steps lead to from them.
pub fn reached(node_count: Size, steps: [(Int, Int)], starts: [Int]) -> List<Bool> {
  claim result.size == node_count
  claim are_reached(result, steps, starts)

  links = Graph.from_edges(node_count, steps) else panic("each step is between two nodes")
  var flags = List.filled(node_count, false)

  // allow(slow-guard): the search visits each start anyway.
  order = links.mark_reached(edit flags, starts, (_, _) => true)
  prove every other: [Bool] {
    if covers(other, steps, starts) {
      every i in 0..order.size { other.get(Int(order[i])) == true }
    }
  } by {
    order_is_covered(links, steps, starts, order, other, order.size)
  }

  flags
}

// Each node that the search visits is a start or follows an earlier one, so every cover has it.
proof fn order_is_covered(
  links: Graph,
  steps: [(Int, Int)],
  starts: [Int],
  order: [u32],
  other: [Bool],
  count: Int,
) {
  require 0 <= count <= order.size, links.has_edges_among(steps), covers(other, steps, starts)
  require every i in 0..order.size {
    starts.has(Int(order[i])) or links.has_predecessor_in(order[i], order, i)
  }

  claim every i in 0..count { other.get(Int(order[i])) == true }

  if count > 0 {
    order_is_covered(links, steps, starts, order, other, count - 1)
  }
}

expect reached(4, [(0, 1), (1, 2), (2, 1), (3, 0)], [0]) == [true, true, true, false]
expect reached(2, [(0, 1), (1, 0)], []) == [false, false]
