// The released map, as the database holds it.
import server/db { Page }
import server/http { SignedIn }
import server/owned
import server/verbs { Verbs }
import ./access
import ./road_map { Segment }

pub fn add_routes(edit router: http.Router<Text>) {
  router.read("GET /map/segments", list_segments)
}

type Paging = owned.Wanted<1000>

fn list_segments(_: SignedIn<Text>, paging: Paging) -> Page<Segment> {
  db.page<Segment>(access.segments(), "id", paging.page())
}
