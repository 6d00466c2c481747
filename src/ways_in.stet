// Finds the new ways into a trap, which count even if no lane's standing changes. There are two
// kinds, and each is a turn from a connected lane:
// - An *opened* turn is one whose two lanes were open and met, but which wasn't permitted.
// - A *first way in* is any turn that the class couldn't make, at a junction where no connected
//   lane could turn into that trap.
import ./comparison { Survey }
import ./fairness
import ./network { opposite, segment_of }
import ./redrawing { Lineage, Origin }

// Whether either kind of turn leads from a connected lane into this one.
pub fn has_new_way_in(onto: Size, before: Survey, after: Survey, lineage: Lineage) -> Bool {
  proved require lineage.respects(before.roads, after.roads) and onto < after.roads.lanes.size
  claim if fairness.has_opened_turn(onto, before, after) { result }
  claim if fairness.has_first_way_in(onto, before, after, lineage) { result }
  claim if result { fairness.may_have_new_way_in(onto, before, after, lineage) }

  after.roads.lanes_before(onto).any(from => {
    turn = Turn { from, onto }
    after.reach.standings[from] is :connected
      and after.roads.may_turn(after.vehicle, from, onto)
      and (turn.is_opened(before, after, lineage) or turn.is_first_way_in(before, after, lineage))
  })
}

// A turn after the batch. Below, `old_from` and `old_onto` are lanes that its two may have been.
data Turn { from: Size, onto: Size }

fn Turn.is_u_turn(self) -> Bool { @onto == opposite(@from) }

// Whether its lanes are those old ones, and stay in place.
spec fn Turn.was_in_place(
  self,
  old_from: Int,
  old_onto: Int,
  before: Survey,
  after: Survey,
) -> Bool {
  before.roads.is_same_lane(old_from, after.roads, @from)
    and before.roads.is_same_lane(old_onto, after.roads, @onto)
}

// Whether a lane is a piece of a redrawn road, and ends at a junction that splits it.
fn ends_along_chain(lane: Size, before: Survey, after: Survey, lineage: Lineage) -> Bool {
  lineage.tangles.of_piece[segment_of(lane)] is not none
    and not before.roads.junctions.has(after.roads.end_name(lane))
}

// ## Opened turns

// Whether it wasn't permitted, by any match of its two lanes with old ones that were open and met.
fn Turn.is_opened(self, before: Survey, after: Survey, lineage: Lineage) -> Bool {
  proved require lineage.respects(before.roads, after.roads)
    and @from < after.roads.lanes.size
    and @onto < after.roads.lanes.size
    and after.roads.lanes[@from].end == after.roads.lanes[@onto].start

  claim if result { fairness.may_be_opened(@from, @onto, before, after, lineage) }

  // A turn whose roads stay in place is compared with itself.
  claim every old_from in 0..before.roads.lanes.size {
    every old_onto in 0..before.roads.lanes.size {
      if @was_in_place(old_from, old_onto, before, after) {
        result == fairness.is_barred(before, old_from, old_onto)
      }
    }
  }

  is_along_chain = ends_along_chain(@from, before, after, lineage)
  prove every old_from in 0..before.roads.lanes.size {
    every old_onto in 0..before.roads.lanes.size {
      if @was_in_place(old_from, old_onto, before, after) {
        @is_just(old_from, old_onto, before, lineage)
          and not is_along_chain
          and lineage.origins[@onto] == [Origin.lane(old_onto)]
      }
    }
  }

  // If `onto` may be new or moved, it's a new trap anyway, so only its old lanes matter.
  lineage.origins[@onto].any(origin => {
    origin is :lane(old_onto) and @is_opened_onto(old_onto, is_along_chain, before, lineage)
  })
}

// Whether it fits that old turn and no other.
spec fn Turn.is_just(self, old_from: Int, old_onto: Int, before: Survey, lineage: Lineage) -> Bool {
  lineage.origins[@from] is [:lane(was)]
    and was == old_from
    and before.roads.lanes[old_from].end == before.roads.lanes[old_onto].start
    and (old_from / 2 == old_onto / 2) == @is_u_turn()
}

// Whether it's opened, supposing that it leads onto that old lane.
fn Turn.is_opened_onto(
  self,
  old_onto: Size,
  is_along_chain: Bool,
  before: Survey,
  lineage: Lineage,
) -> Bool {
  require @from < lineage.origins.size, old_onto < before.roads.lanes.size
  require lineage.tangles.of_road.size == before.roads.segments.size
  claim if result and not (@is_u_turn() and is_along_chain) {
    fairness.may_be_barred(lineage.origins[@from], old_onto, before)
  }

  claim every old_from in 0..before.roads.lanes.size {
    if @is_just(old_from, old_onto, before, lineage) and not is_along_chain {
      result == fairness.is_barred(before, old_from, old_onto)
    }
  }

  (roads, vehicle, is_u_turn) = (before.roads, before.vehicle, @is_u_turn())
  roads.is_open(vehicle, old_onto) and roads.lanes_before(old_onto).any(old_from => {
    roads.is_open(vehicle, old_from)
      and @may_be_from(old_from, is_along_chain, lineage)
      // Two roads that fit the same old ones can't both be one of them.
      and (old_onto == opposite(old_from)) == is_u_turn
      // Nobody could turn around partway along a road, whatever they could do at its end.
      and ((is_u_turn and is_along_chain) or not roads.may_turn(vehicle, old_from, old_onto))
  })
}

fn Turn.may_be_from(self, old_from: Size, is_along_chain: Bool, lineage: Lineage) -> Bool {
  lineage.origins[@from].any(origin => match origin {
    :lane(was) => was == old_from
    :moved(road) => road == segment_of(old_from)

    // Where a chain ends, its other origins say which of the tangle's roads it fits.
    :tangle(label) => is_along_chain and lineage.tangles.of_road[segment_of(old_from)] == label
    :new => false
  })
}

// ## First ways in

// Whether some match makes it a turn that couldn't be made, where no connected lane could turn in.
fn Turn.is_first_way_in(self, before: Survey, after: Survey, lineage: Lineage) -> Bool {
  proved require lineage.respects(before.roads, after.roads)
    and @from < after.roads.lanes.size
    and @onto < after.roads.lanes.size

  claim if result {
    fairness.may_have_had_no_way_in(@onto, before, after, lineage)
  }

  claim every old_from in 0..before.roads.lanes.size {
    every old_onto in 0..before.roads.lanes.size {
      if result and @was_in_place(old_from, old_onto, before, after) {
        not before.roads.is_permitted(before.vehicle, old_from, old_onto)
      }
    }
  }

  claim every old_onto in 0..before.roads.lanes.size {
    if before.roads.is_same_lane(old_onto, after.roads, @onto)
        and not fairness.is_next_to_network(before, old_onto)
        and @from / 2 != @onto / 2
        and fairness.could_not_turn(lineage.origins[@from], old_onto, before) {
      result
    }
  }

  // Partway along a road, all that anyone could do was to go on.
  if ends_along_chain(opposite(@onto), before, after, lineage) {
    return @is_u_turn() or not lineage.origins[@from].all(origin => {
      origin is :tangle(_) or (origin is :lane(_) and lineage.origins[@onto].has(origin))
    })
  }

  lineage.origins[@onto].any(origin => {
    origin is :lane(old_onto) and @is_first_way_onto(old_onto, before, lineage)
  })
}

// Whether it's a first way in, supposing that it leads onto that old lane.
fn Turn.is_first_way_onto(self, old_onto: Size, before: Survey, lineage: Lineage) -> Bool {
  require @from < lineage.origins.size, old_onto < before.roads.lanes.size
  claim if result { not fairness.is_next_to_network(before, old_onto) }
  claim if result and lineage.origins[@from] is [:lane(old_from)] {
    not before.roads.is_permitted(before.vehicle, old_from, old_onto)
  }

  claim if not fairness.is_next_to_network(before, old_onto)
      and not @is_u_turn()
      and fairness.could_not_turn(lineage.origins[@from], old_onto, before) {
    result
  }

  (roads, vehicle, is_u_turn) = (before.roads, before.vehicle, @is_u_turn())
  arrivals = roads.lanes_before(old_onto)
  was_next_to_network = arrivals.any(old_from => {
    before.reach.standings[old_from] is :connected and roads.may_turn(vehicle, old_from, old_onto)
  })

  if was_next_to_network { return false }

  could_turn = arrivals.filter(old_from => roads.may_turn(vehicle, old_from, old_onto))
  prove every old_from: Size {
    could_turn.has(old_from) == roads.is_permitted(vehicle, old_from, old_onto)
  }

  lineage.origins[@from].any(origin => match origin {
    :lane(old_from) =>
      (old_onto == opposite(old_from)) == is_u_turn and not could_turn.has(old_from)
    :moved(road) => could_turn.all(old_from => segment_of(old_from) != road)
    :new => true
    :tangle(_) => false  // Its other origins decide.
  })
}
