import random

test "loops that only touch, and the link between two loops, are kept apart" {
  found = labels(6, [(0, 1), (1, 2), (2, 0), (2, 3), (3, 2), (3, 4), (4, 5), (4, 5)])
  expect found.map(label => found.count(other => other == label)) == [3, 3, 3, 2, 2, 1, 2, 2]
}

// The links that share a loop with this one, found by trying every path between its ends.
fn on_loops_with(links: [(Size, Size)], first: Size) -> Set<Size> {
  (start, end) = links[first]
  var found = Set<Size>(), paths: List<(List<Size>, List<Size>)> = [([start], [])]
  while paths.pop() is some((nodes, used)) {
    at = nodes[nodes.size - 1]
    if at == end {
      found.extend(used)
      continue
    }

    for link, (a, b) in links {
      next = if a == at { b } else if b == at { a } else { continue }
      if not nodes.has(next) { paths.push((nodes + [next], used + [link])) }
    }
  }

  found
}

test "labels agree with trying every path" (seed: u32) {
  var rng = random.new(seed)
  links: List<(Size, Size)> = List.filled_by(rng.below(14), _ => {
    from = rng.below(9)
    (Size(from), Size((from + 1 + rng.below(8)) % 9))
  })

  found = labels(9, links)
  for link in 0..links.size {
    together = on_loops_with(links, link)
    for other in 0..links.size { expect (found[link] == found[other]) == together.has(other) }
  }
}
