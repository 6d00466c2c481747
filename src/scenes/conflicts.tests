// Base versions, and batches that touch what a later release touched.
import tasks
import server/scenarios { set_peer, wait }
import ../conflicts { Kind }
import ../main
import ../sample_maps {
  build_close, first_rival, house, late_edit, limit_height, main_road, remove_address, remove_rule,
  remove_segment, second_rival, street, turn_rule,
}
import ./client {
  admin, base_versions, conflict, conflicts_of, expect_conflict, expect_refused, publish,
  push_through, recheck, reject, release, submit, submit_against, with_map,
}

with main

test "a batch's base version is any that the map has had, and never changes" {
  with_map(build_close(), (ed, rita) => {
    ash = [street("ash", "C", "Z")]
    batches = [submit(ed, ash), submit_against(ed, 1, ash), submit_against(ed, 0, ash)]
    expect batches.map(batch => batch.int_at("base_version")) == [1, 1, 0]

    future = submit_against(ed, 2, ash)
    expect future.status() == 422 and future.text_at("code") == "unknown_version"
    expect submit_against(ed, -1, ash).status() == 400

    _ = publish(ed, rita, [house("2", ["c2"])])
    expect batches.map(batch => recheck(ed, batch).int_at("base_version")) == [1, 1, 0]
    expect base_versions(ed) == [0, 1, 1, 0, 1]
  })
}

test "each conflict names the last release to touch its item, whatever the values" {
  with_map(build_close(), (ed, rita) => {
    late = submit(ed, late_edit())
    expect conflicts_of(ed, late).is_empty()

    (y, z) = (publish(ed, rita, first_rival()), publish(ed, rita, second_rival()))
    for client in [ed, rita, admin()] {
      expect conflicts_of(client, late)
        == [conflict(:segment, "c2", z), conflict(:segment, "link", z), conflict(:address, "1", y)]
    }

    expect conflicts_of(ed, ed.get("/batches/{y}")).is_empty()
    expect ed.get("/batches/99/conflicts").status() == 404
  })
}

test "conflicts are listed once each, by kind and then by bytes, even if the items are gone" {
  with_map(build_close(), (ed, rita) => {
    ids = ["a", "_", "B", "9", "10"]
    added = ids.flat_map(id => {
      [house(id, ["c1"]), turn_rule(id, :turnaround, "c1", "P", "c1"), street(id, "C", "Z{id}")]
    })

    removed = ids.flat_map(id => [remove_address(id), remove_rule(id), remove_segment(id)])
    late = submit(ed, added + added)
    rival = publish(ed, rita, added + removed)
    expect conflicts_of(ed, late) == [Kind.segment, :turn_rule, :address].flat_map(kind => {
      ["10", "9", "B", "_", "a"].map(id => conflict(kind, id, rival))
    })
  })
}

test "a batch can't erase a height limit that was set after it was written" {
  with_map(build_close(), (ed, rita) => {
    promote = [main_road("link", "B", "C")]
    late = submit(ed, promote)
    path = "/batches/{late.int_at("id")}"
    rival = publish(ed, rita, [limit_height("link", 380)])
    expect ed.get("{path}/conflicts").json_at("items")
      == `[{"kind":"segment","id":"link","batch_id":3}]`
    expect_conflict(recheck(ed, late), :segment, "link", rival)
    expect_refused(release(rita, late), "stale_report")
    expect ed.get(path).body == late.body
    expect ed.get("/map/segments").int_at("items.2.max_height_cm") == 380

    expect reject(rita, late).status() == 200
    expect conflicts_of(ed, late).is_empty()

    expect_conflict(submit_against(ed, 1, promote), :segment, "link", rival)
    keyed = ed.with_header("idempotency-key", "k")
    expect_conflict(submit_against(keyed, 1, promote), :segment, "link", rival)
    expect ed.get("/batches").int_at("items.size") == 3
    for again in [submit_against(ed, 2, promote), submit(ed, promote)] {
      expect again.status() == 201 and again.int_at("base_version") == 2
    }
  })
}

test "naming a segment doesn't touch it, and a conflict comes before not fitting the map" {
  with_map(build_close(), (ed, rita) => {
    naming = submit(ed, [house("link", ["link"]), turn_rule("r", :ban, "m1", "B", "link")])
    _ = publish(ed, rita, [limit_height("link", 380)])
    expect conflicts_of(ed, naming).is_empty()
    again = recheck(ed, naming)
    expect again.status() == 200 and again.int_at("base_version") == 1

    limiting = submit(ed, [limit_height("link", 450)])
    rival = publish(ed, rita, [remove_segment("link")])
    expect recheck(ed, naming).status() == 422
    expect_conflict(recheck(ed, limiting), :segment, "link", rival)
    expect_conflict(submit_against(ed, 2, [limit_height("link", 450)]), :segment, "link", rival)
  })
}

test "of the batches that race to edit one segment, only one is ever released" {
  set_time_limit(5m)
  lag = Duration.from_ms(each(0, 15, 60, 150))
  with_map(build_close(), (ed, rita) => {
    set_peer("sql", :slow(10ms))
    replies = tasks.map_index(5, i => {
      wait(lag * i)
      push_through(ed, rita, submit_against(ed, 1, [limit_height("link", 400 + i)]))
    })

    winner = replies.find_where(reply => reply.status() == 200) else panic("none was released")
    for i, reply in replies {
      if i != winner {
        expect_conflict(reply, :segment, "link", replies[winner].int_at("id"))
      }
    }

    expect ed.get("/map/segments").int_at("items.2.max_height_cm") == 400 + winner
  })
}

test "a batch that's released while its rechecks wait doesn't conflict with itself" {
  with_map(build_close(), (ed, rita) => {
    batch = submit(ed, [remove_segment("link")])
    set_peer("sql", :slow(100ms))
    statuses = tasks.map_index(21, i => {
      reply = if i == 0 { release(rita, batch) } else { recheck(ed, batch) }
      if reply.status() != 200 { expect_refused(reply, "batch_closed") }
      reply.status()
    })

    expect statuses[0] == 200 and statuses.has(409)
  })
}
