// Finds the new ways into a trap, which count even if no lane's standing changes. There are two
// kinds, and each is a turn from a connected lane:
// - An *opened* turn is one whose two lanes were open and met, but which wasn't permitted.
// - A *first way in* is any turn that the class couldn't make, at a junction where no connected
//   lane could turn into that trap.
import ./comparison { Survey }
import ./fairness
import ./network { opposite, segment_of }
import ./redrawing { Lineage, Origin }

// Whether either kind of turn leads from a connected lane into this one.
pub fn has_new_way_in(onto: Size, before: Survey, after: Survey, lineage: Lineage) -> Bool {
  proved require lineage.respects(before.roads, after.roads) and onto < after.roads.lanes.size
  claim if fairness.has_opened_turn(onto, before, after) { result }
  claim if fairness.has_first_way_in(onto, before, after, lineage) { result }
  claim if result { fairness.may_have_new_way_in(onto, before, after, lineage) }

  after.roads.lanes_before(onto).any(from => {
    after.reach.standings[from] is :connected
      and after.roads.may_turn(after.vehicle, from, onto)
      and (was_forbidden(from, onto, before, after, lineage)
        or is_first_way_in(from, onto, before, after, lineage))
  })
}

// Whether some match makes it a turn that couldn't be made, where no connected lane could turn in.
fn is_first_way_in(
  from: Size,
  onto: Size,
  before: Survey,
  after: Survey,
  lineage: Lineage,
) -> Bool {
  proved require lineage.respects(before.roads, after.roads)
    and from < after.roads.lanes.size
    and onto < after.roads.lanes.size

  claim if result {
    fairness.may_have_had_no_way_in(onto, before, after, lineage)
  }

  claim every first in 0..before.roads.lanes.size {
    every second in 0..before.roads.lanes.size {
      if result
          and before.roads.is_same_lane(first, after.roads, from)
          and before.roads.is_same_lane(second, after.roads, onto) {
        not before.roads.is_permitted(before.vehicle, first, second)
      }
    }
  }

  claim every second in 0..before.roads.lanes.size {
    if before.roads.is_same_lane(second, after.roads, onto)
        and not fairness.is_next_to_network(before, second)
        and from / 2 != onto / 2
        and fairness.could_not_turn(lineage.origins[from], second, before) {
      result
    }
  }

  (firsts, seconds) = (lineage.origins[from], lineage.origins[onto])
  is_u_turn = onto == opposite(from)

  // Partway along a road, all that anyone could do was to go on.
  if ends_along_chain(opposite(onto), before, after, lineage) {
    return is_u_turn or not firsts.all(origin => {
      origin is :tangle(_) or (origin is :lane(_) and seconds.has(origin))
    })
  }

  seconds.any(
    origin => origin is :lane(second) and is_first_way_onto(second, firsts, is_u_turn, before)
  )
}

// The same, for a turn onto that old lane, from a lane that has those origins.
fn is_first_way_onto(second: Size, firsts: [Origin], is_u_turn: Bool, before: Survey) -> Bool {
  require second < before.roads.lanes.size
  claim if result { not fairness.is_next_to_network(before, second) }
  claim if result and firsts is [:lane(first)] {
    not before.roads.is_permitted(before.vehicle, first, second)
  }

  claim if not fairness.is_next_to_network(before, second)
      and not is_u_turn
      and fairness.could_not_turn(firsts, second, before) {
    result
  }

  (roads, vehicle) = (before.roads, before.vehicle)
  arrivals = roads.lanes_before(second)
  if arrivals.any(
    first => before.reach.standings[first] is :connected and roads.may_turn(vehicle, first, second)
  ) {
    return false
  }

  ways_in = arrivals.filter(first => roads.may_turn(vehicle, first, second))
  prove every first: Size {
    ways_in.has(first) == roads.is_permitted(vehicle, first, second)
  }

  firsts.any(origin => match origin {
    :lane(first) => (second == opposite(first)) == is_u_turn and not ways_in.has(first)
    :moved(road) => ways_in.all(first => segment_of(first) != road)
    :new => true
    :tangle(_) => false  // Its other origins decide.
  })
}

// Whether a lane is a piece of a redrawn road, and ends at a junction that splits it.
fn ends_along_chain(lane: Size, before: Survey, after: Survey, lineage: Lineage) -> Bool {
  lineage.tangles.of_piece[segment_of(lane)] is not none
    and not before.roads.junctions.has(after.roads.end_name(lane))
}

// Whether a turn wasn't permitted, by any match of its two lanes with old ones that were open and
// met.
fn was_forbidden(from: Size, onto: Size, before: Survey, after: Survey, lineage: Lineage) -> Bool {
  proved require lineage.respects(before.roads, after.roads)
    and from < after.roads.lanes.size
    and onto < after.roads.lanes.size
    and after.roads.lanes[from].end == after.roads.lanes[onto].start

  claim if result { fairness.may_be_opened(from, onto, before, after, lineage) }

  // A turn whose roads stay in place is compared with itself.
  claim every first in 0..before.roads.lanes.size {
    every second in 0..before.roads.lanes.size {
      if before.roads.is_same_lane(first, after.roads, from)
          and before.roads.is_same_lane(second, after.roads, onto) {
        result == fairness.is_barred(before, first, second)
      }
    }
  }

  turn = Turn {
    from,
    is_u_turn: onto == opposite(from),
    is_along_chain: ends_along_chain(from, before, after, lineage),
  }

  prove every first in 0..before.roads.lanes.size {
    every second in 0..before.roads.lanes.size {
      if before.roads.is_same_lane(first, after.roads, from)
          and before.roads.is_same_lane(second, after.roads, onto) {
        turn.is_just(first, second, before, lineage)
          and lineage.origins[onto] == [Origin.lane(second)]
      }
    }
  }

  // If `onto` may be new or moved, it's a new trap anyway, so only its old lanes matter.
  lineage.origins[onto].any(
    origin => origin is :lane(second) and turn.was_forbidden_onto(second, before, lineage)
  )
}

// A turn after the batch. It's along a chain if it's at a junction that splits a redrawn road.
data Turn { from: Size, is_u_turn: Bool, is_along_chain: Bool }

// Whether it fits that old turn and no other.
spec fn Turn.is_just(self, first: Int, second: Int, before: Survey, lineage: Lineage) -> Bool {
  lineage.origins[@from] is [:lane(was)]
    and was == first
    and before.roads.lanes[first].end == before.roads.lanes[second].start
    and (first / 2 == second / 2) == @is_u_turn
    and not @is_along_chain
}

fn Turn.was_forbidden_onto(self, second: Size, before: Survey, lineage: Lineage) -> Bool {
  require @from < lineage.origins.size, second < before.roads.lanes.size
  require lineage.tangles.of_road.size == before.roads.segments.size
  claim if result and not (@is_u_turn and @is_along_chain) {
    fairness.may_be_barred(lineage.origins[@from], second, before)
  }

  claim every first in 0..before.roads.lanes.size {
    if @is_just(first, second, before, lineage) {
      result == fairness.is_barred(before, first, second)
    }
  }

  (roads, vehicle) = (before.roads, before.vehicle)
  roads.is_open(vehicle, second) and roads.lanes_before(second).any(first => {
    roads.is_open(vehicle, first)
      and @may_be_from(first, lineage)
      // Two roads that fit the same old ones can't both be one of them.
      and (second == opposite(first)) == @is_u_turn
      // Nobody could turn around partway along a road, whatever they could do at its end.
      and ((@is_u_turn and @is_along_chain) or not roads.may_turn(vehicle, first, second))
  })
}

fn Turn.may_be_from(self, old_lane: Size, lineage: Lineage) -> Bool {
  lineage.origins[@from].any(origin => match origin {
    :lane(was) => was == old_lane
    :moved(road) => road == segment_of(old_lane)

    // Where a chain ends, its other origins say which of the tangle's roads it fits.
    :tangle(label) => @is_along_chain and lineage.tangles.of_road[segment_of(old_lane)] == label
    :new => false
  })
}
