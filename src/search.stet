// Finds what can be reached along a list of steps, each from one numbered node to another.
import graph { Graph }

// Whether each start is flagged, and no step leads from a flagged node to one that isn't.
pub spec fn covers(flags: [Bool], steps: [(Int, Int)], starts: [Int]) -> Bool {
  (every start in starts { flags.get(start) == true }) and every step in steps {
    if flags.get(step.0) == true { flags.get(step.1) == true }
  }
}

// Whether these are the flags of just the starts, and the nodes that steps lead to from them. Such
// flags miss nothing, and flag only what has to be flagged.
pub spec fn are_reached(flags: [Bool], steps: [(Int, Int)], starts: [Int]) -> Bool {
  covers(flags, steps, starts) and every other: [Bool] {
    if covers(other, steps, starts) {
      every node in 0..flags.size {
        if flags[node] { other.get(node) == true }
      }
    }
  }
}

// Steps that are ready to search. Making their graph takes far longer than a search does.
pub type Links { pub readonly steps: List<(Int, Int)>, pub readonly graph: Graph }
  claim is_graph_of(@graph, @steps)

pub spec fn is_graph_of(links: Graph, steps: [(Int, Int)]) -> Bool {
  links.has_edges_among(steps) and every step in steps {
    0 <= step.0 < links.node_count
      and 0 <= step.1 < links.node_count
      and links.has_edge(step.0, u32.wrap(step.1))
  }
}

pub fn Links.new(node_count: Size, take steps: List<(Int, Int)>) -> Links {
  claim result.graph.node_count == node_count and result.steps == steps

  links = Graph.from_edges(node_count, steps) else panic("each step is between two nodes")
  Links { steps, graph: links }
}

// Flags the starts, and each node that steps lead to from them.
pub fn Links.reached(self, starts: [Int]) -> List<Bool> {
  claim result.size == @graph.node_count
  claim are_reached(result, @steps, starts)

  (links, steps) = (@graph, @steps)
  var flags = List.filled(links.node_count, false)

  // allow(slow-guard): the search visits each start anyway.
  order = links.mark_reached(edit flags, starts, (_, _) => true)
  prove every other: [Bool] {
    if covers(other, steps, starts) {
      every i in 0..order.size { other.get(Int(order[i])) == true }
    }
  } by {
    order_is_covered(links, steps, starts, order, other, order.size)
  }

  flags
}

// Each node that the search visits is a start or follows an earlier one, so every cover has it.
proof fn order_is_covered(
  links: Graph,
  steps: [(Int, Int)],
  starts: [Int],
  order: [u32],
  other: [Bool],
  count: Int,
) {
  require 0 <= count <= order.size, links.has_edges_among(steps), covers(other, steps, starts)
  require every i in 0..order.size {
    starts.has(Int(order[i])) or links.has_predecessor_in(order[i], order, i)
  }

  claim every i in 0..count { other.get(Int(order[i])) == true }

  if count > 0 {
    order_is_covered(links, steps, starts, order, other, count - 1)
  }
}

expect Links(4, [(0, 1), (1, 2), (2, 1), (3, 0)]).reached([0]) == [true, true, true, false]
expect Links(2, [(0, 1), (1, 0)]).reached([]) == [false, false]
