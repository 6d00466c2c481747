// Retries, and replies that are lost on the way to the client or from the database.
import server/scenarios { TestClient, checkpoint, wait }
import ../main { with_server }
import ../sample_maps { build_town, no_entry, street }
import ./client { add_account, conflicts_of, release, submit, with_map }

with main

test "a retry doesn't submit a batch twice, even if a reply is lost" {
  set_time_limit(5m)
  with_server(() => {
    ed = add_account("ed", :editor).with_header("idempotency-key", "k")
    _ = simulate(only: [:lost_reply], () => submit(ed, build_town()))
    expect_one_batch_after_retry(ed)
  })
}

test "a retry gets in, though a lost reply from the database left its key held" {
  with_server(() => {
    ed = add_account("ed", :editor).with_header("idempotency-key", "k")
    _ = simulate(
      replay: "stalled(sql_reply, 5), lost_reply(sql_reply, 21)",
      () => submit(ed, build_town()),
    )
    expect_one_batch_after_retry(ed)
  })
}

fn expect_one_batch_after_retry(ed: TestClient) {
  since = checkpoint()
  var retry = submit(ed, build_town())

  // A key that's left held takes a few seconds to lapse.
  if since.was_logged("503 it's running") {
    expect retry.status() == 503 and retry.header("retry-after") == "1"
    wait(1s)
    retry = submit(ed, build_town())
  }

  expect retry.status() == 201
  expect ed.get("/batches").int_at("items.size") == 1
}

test "a release is whole or not at all, whatever fails" {
  set_time_limit(5m)
  with_map(build_town(), (ed, rita) => {
    batch = submit(ed, no_entry() + [street("ash", "P", "R")])
    rival = submit(ed, no_entry())
    _ = simulate(() => release(rita, batch))
    wait(5m)  // A release goes on after its client is cut off, for up to its time limit.
    counts = ["/map/segments", "/map/turn-rules"].map(path => ed.get(path).int_at("items.size"))
    is_released = ed.get("/batches/2").text_at("status") == "released"
    expect counts == if is_released { [6, 2] } else { [5, 0] }
    expect conflicts_of(ed, rival).size == if is_released { 2 } else { 0 }
    expect release(rita, batch).status() == if is_released { 409 } else { 200 }
    expect ed.get("/map").int_at("version") == 2
  })
}
