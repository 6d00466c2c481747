// Many checks and saves at once, which have to take turns.
import random
import tasks
import server/scenarios { TestClient, set_peer, wait }
import ../main
import ../road_map { Change }
import ../sample_maps { build_town, house, no_entry, no_exit, remove_segment, street }
import ./client { add_account, recheck, reject, release, submit, with_map }

with main

fn time_to_submit(editor: TestClient) -> Duration {
  began = Clock.monotonic()
  expect submit(editor, no_entry()).status() == 201
  Clock.monotonic() - began
}

// Each is an area of its own, for every class.
fn scattered(count: Size) -> List<Change> {
  List.filled_by(count, i => street("s{i}", "a{i}", "b{i}"))
}

test "batches that are submitted at once wait for their turn, and each gets its own report" {
  with_map(build_town(), (ed, _) => {
    counts = tasks.map_index(10, i => {
      submit(ed, no_exit()[..1 + i % 2]).int_at("report.address_count")
    })

    expect counts == [0, 3, 0, 3, 0, 3, 0, 3, 0, 3]
  })
}

test "one account's pile of checks doesn't hold up another's batch, and is all done" {
  set_time_limit(5m)
  is_recheck = each(true, false)
  with_map(build_town(), (ed, _) => {
    (eve, batch) = (add_account("eve", :editor), submit(ed, no_exit()))
    set_peer("sql", :slow(100ms))  // so that a check takes time
    alone = time_to_submit(eve)
    pile = 120
    _ = tasks.map_index(pile + 1, i => {
      if i == pile {
        wait(4s)
        expect time_to_submit(eve) < alone * 2
      } else if is_recheck {
        expect recheck(ed, batch).status() == 200
      } else {
        expect submit(ed, [remove_segment("nowhere")]).status() == 422
      }
    })
  })
}

// A save that conflicts is thrown away along with its report's id, so that leaves a gap.
test "no large report is saved twice, whoever submits or rechecks at the same time" {
  set_time_limit(5m)
  seed = each(1..=3)
  with_map(build_town(), (ed, rita) => {
    var rng = random.new(seed)
    editors = [ed, add_account("eve", :editor)]
    stale = List.filled_by(3, _ => submit(ed, scattered(300)))
    latest = release(rita, submit(ed, [house("2-elm", ["elm"])])).int_at("report.id")

    set_peer("sql", :slow(100ms))
    plans = List.filled_by(9, _ => (rng.below(2), Duration.from_ms(rng.below(2000))))
    ids = tasks.map_index(plans.size, i => {
      (editor, delay) = plans[i]
      wait(delay)
      reply = match i {
        0..=2 => recheck(editors[editor], stale[i])
        3 => submit(editors[editor], no_entry())
        else => submit(editors[editor], scattered(300))
      }

      reply.int_at("report.id")
    })

    expect ids.sorted() == List.filled_by(plans.size, i => latest + 1 + i)
  })
}

test "a small batch waits for only a few of another account's large ones, which are all saved" {
  set_time_limit(5m)
  with_map(build_town(), (ed, _) => {
    eve = add_account("eve", :editor)
    set_peer("sql", :slow(100ms))
    alone = time_to_submit(eve)
    pile = 20
    began = Clock.monotonic()
    _ = tasks.map_index(pile + 1, i => {
      if i == pile {
        wait(4s)
        expect time_to_submit(eve) < alone * 4
      } else {
        expect submit(ed, scattered(300)).status() == 201
      }
    })

    expect Clock.monotonic() - began < alone * (pile + 1) * 3 / 2
  })
}

test "a large save that fails or is cut off gives up its turn" {
  set_time_limit(5m)
  with_map(build_town(), (ed, rita) => {
    batch = submit(ed, scattered(300))
    set_peer("sql", :slow(100ms))
    delay = Duration.from_ms(each(1..=6) * 500)
    _ = tasks.map_index(4, i => {
      if i > 0 { return recheck(ed, batch) }
      wait(delay)
      set_peer("sql", :down)
      wait(1s)
      set_peer("sql", :ok)
      reject(rita, batch)
    })

    wait(1m)
    expect time_to_submit(ed) < 1s
  })
}
