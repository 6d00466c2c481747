// Random work runs through the server, and each reply is compared with the model in office.tests.
import random
import ../main
import ../model_changes { one_by_one }
import ../random_maps
import ../road_map { Change, RoadMap }
import ../sample_maps { build_close, five_rules, house, limit_height, one_way, one_way_in, street }
import ./client { conflicts_of, expect_conflict, submit, submit_against, with_team }
import ./office { Office, Proposal }

with main

test "random batches are reported, refused and released as the model says" {
  set_time_limit(5m)
  with_team((ed, rita) => {
    var office = Office { ed, rita }
    var rng = random.new(9), proposals = List<Proposal>(), outcomes = Set<Text>()
    for _ in 0..600 {
      action = rng.below(10)
      if action < 2 or proposals.is_empty() {
        next = random_maps.next_version(edit rng, office.roads)
        changes = random_maps.changes_between(office.roads, next)
        expect office.roads.after(changes) == next
        if changes.is_empty() { continue }
        is_behind = office.version > 0 and rng.below(5) == 0
        base_version = if is_behind { office.version - 1 } else { office.version }
        reply = if is_behind {
          submit_against(office.ed, base_version, changes)
        } else {
          submit(office.ed, changes)
        }

        if office.conflicts(base_version, changes).first() is some(first) {
          expect_conflict(reply, first.kind, first.id, first.batch_id)
          outcomes.add("submitted too late")
        } else {
          proposals.push(office.checked(changes, base_version, reply))
        }

        continue
      }

      edit proposal = proposals[proposals.size - 1 - rng.below(min(proposals.size, 3))]
      outcomes.add(match action {
        2 | 3 | 4 => office.recheck(edit proposal)
        5 | 6 => office.excuse(edit proposal)
        else => office.release(edit proposal)
      })

      touched_since = office.conflicts(proposal.base_version, proposal.changes)
      expect conflicts_of(office.ed, proposal.shown)
        == if proposal.is_open { touched_since } else { [] }
    }

    expect office.version > 20
      and outcomes.keys().sorted() == [
        "already_excepted", "batch_closed", "carried", "doesn't fit", "edit_conflict", "excepted",
        "exception_needed", "no_new_trap", "rechecked", "released", "stale_report",
        "submitted too late",
      ]
  })
}

test "a trap that waits through random releases has the exception that the model says" {
  set_time_limit(5m)
  seed = each(1..=4)
  with_team((ed, rita) => {
    var office = Office { ed, rita }
    var rng = random.new(seed), outcomes = Set<Text>()
    start = build_close()
    office.publish(start)
    var trap = office.submit(one_way_in() + [limit_height("link", 380)])

    // Each release adds one of these to the map, or takes it away again.
    extras = [
      street("c3", "Q", "S"),
      street("c4", "P", "T"),
      one_way("out", "Q", "C"),
      limit_height("c2", 300),
      house("2", ["c2"]),
      house("c2", ["c1"]),
      house("3", ["link"]),
    ]
    var chosen = Set<Int>()
    for _ in 0..25 {
      extra = rng.below(extras.size)
      if chosen.has(extra) { _ = chosen.swap_remove(extra) } else { chosen.add(extra) }
      next = RoadMap {}.after(start + chosen.map(at => extras[at]))
      office.publish(random_maps.changes_between(office.roads, next))
      outcomes.add(office.recheck(edit trap))
      if rng.below(2) == 0 { outcomes.add(office.excuse(edit trap)) }
    }

    expect outcomes.has("carried") and trap.accepted.size > 1
  })
}

test "random batches that clear segments conflict and are released as the model says" {
  set_time_limit(5m)
  with_team((ed, rita) => {
    var office = Office { ed, rita }
    var rng = random.new(20), outcomes = Set<Text>()
    for _ in 0..60 {
      office.publish(build_close() + five_rules())
      rival = fitting_batch(edit rng, office.roads)
      var late = office.submit(fitting_batch(edit rng, office.roads))
      office.publish(rival)
      expect conflicts_of(office.ed, late.shown)
        == office.conflicts(late.base_version, late.changes)
      outcomes.extend([office.recheck(edit late), office.excuse(edit late)])
      outcomes.add(office.release(edit late))
    }

    expect outcomes.has("edit_conflict") and outcomes.has("released")
  })
}

fn fitting_batch(edit rng: random.Rng, roads: RoadMap) -> List<Change> {
  loop {
    changes = random_maps.clearing_batch(edit rng, roads)
    _ = roads.after(one_by_one(roads, changes)) catch _ { continue }
    return changes
  }
}
