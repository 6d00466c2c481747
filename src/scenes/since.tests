// Reading just the areas that are new since another report.
import ../main
import ../sample_maps { build_close, house, lift_limit, limit_height, one_way_in, street }
import ./client {
  areas_since, excuse, expect_refused, publish, recheck, release, since_path, submit, with_map,
}

with main

test "areas that a report covers are left out, and the rest keep their numbers" {
  with_map(build_close(), (ed, rita) => {
    low = submit(ed, [limit_height("c2", 300)])
    expect excuse(rita, low).status() == 201 and release(rita, low).status() == 200
    first = submit(ed, one_way_in())
    expect excuse(rita, first).status() == 201
    _ = publish(ed, rita, [lift_limit("c2")])

    second = recheck(ed, first)
    expect_refused(release(rita, second), "exception_needed")
    expect areas_since(ed, second, first).map(area => (area.number, area.vehicle))
      == [(3, :bus), (4, :truck)]
    expect areas_since(ed, second, first, "vehicle=truck&").map(area => area.number) == [4]
    expect areas_since(ed, second, first, "problem=isolated&").is_empty()
    expect areas_since(ed, first, second).is_empty() and areas_since(ed, first, first).is_empty()
  })
}

test "an area with anything new is shown whole" {
  with_map(build_close(), (ed, rita) => {
    first = submit(ed, one_way_in())
    _ = publish(ed, rita, [house("2", ["c2"])])
    second = recheck(ed, first)
    new = ed.get(since_path(second, first))
    expect new.body == ed.get("/reports/{second.int_at("report.id")}/areas").body
    expect new.json_at("items.0.segments") == `["c1","c2"]`
    expect new.json_at("items.0.addresses") == `["1","2"]`
  })
}

test "pages of new areas skip any number of covered ones" {
  with_map(build_close(), (ed, rita) => {
    islands = List.filled_by(1000, i => street("s{i}", "a{i}", "b{i}"))
    first = submit(ed, one_way_in() + islands)
    _ = publish(ed, rita, [house("2", ["c2"])])
    new = areas_since(ed, recheck(ed, first), first)
    expect new.map(area => area.number) == [1, 1002, 2003, 3004]
  })
}

test "since has to name a report of the same batch" {
  with_map(build_close(), (ed, _) => {
    (batch, twin) = (submit(ed, one_way_in()), submit(ed, one_way_in()))
    expect_refused(ed.get(since_path(twin, batch)), "wrong_report")
    expect ed.get("/reports/2/areas?since=99").status() == 404
    expect ed.get("/reports/99/areas?since=2").status() == 404
    expect ed.get("/reports/2/areas?since=first").status() == 400
  })
}
