import random
import ./model_matches { Match, Rule, Way, match_roads }
import ./random_maps { any_batch }

fn way_of(roads: Network, lane: Size) -> Way {
  Way { id: roads.road_of(lane).id, from: roads.start_name(lane), to: roads.end_name(lane) }
}

fn Lineage.as_matches(self, before: Network, after: Network) -> Map<Way, Set<Match>> {
  var matches = Map<Way, Set<Match>>()
  for lane, origins in @origins {
    matches[way_of(after, lane)] = Set.of(origins.map(origin => match origin {
      :lane(was) => Match.way(way_of(before, was))
      :moved(road) => Match.moved(before.segments.key_at(road))
      :tangle(label) => Match.overlap(before.segments.keys().filter(id => {
        before.segments.position(id) is some(road) and @tangles.of_road[road] == label
      }))
      :new => Match.new
    }))
  }

  matches
}

test "each direction of each segment fits just the roads that README.md says it does" {
  set_time_limit(120s)
  var rng = random.new(4), decided_by = Map<Rule, Int>()
  for _ in 0..10_000 {
    (old_map, new_map) = any_batch(edit rng)
    (before, after) = (Network(old_map), Network(new_map))
    expected = match_roads(old_map, new_map)
    for way, found in Lineage(before, after).as_matches(before, after) {
      expect found == expected.matches[way]
    }

    for rule in expected.rules { decided_by.increment(rule) }
  }

  expect Rule.all.all(rule => (decided_by.get(rule) else 0) > 50)
}
