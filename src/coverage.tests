fn trapped(segments: [Text], addresses: [Text] = []) -> Listing {
  Listing { vehicle: :car, problem: :trapped, segments, addresses }
}

test "an area is covered by its roads and addresses, however they were grouped" {
  shown = Coverage([trapped(["a"], ["1"]), trapped(["b", "c"], ["2"])])
  expect shown.covers(trapped(["c", "a"], ["2", "1"])) and shown.covers(trapped(["b"], ["1"]))
  expect not shown.covers(trapped(["a", "d"], ["1"]))
  expect not shown.covers(trapped(["a"], ["1", "3"]))
  expect not Coverage([]).covers(trapped(["a"]))
}

test "an id only covers the same kind of item, for the same class and problem" {
  area = trapped(["a"], ["1"])
  shown = Coverage([area])
  expect not shown.covers(trapped(["a"], ["a"])) and not shown.covers(trapped(["1"]))
  expect not shown.covers(Listing { ..area, vehicle: :van })
  expect not shown.covers(Listing { ..area, problem: each(:isolated, :unreachable, :severed) })
}
