// Tests of the whole server, which find each route by themselves.
import server/access_test { Customer }
import server/request_search
import server/scenarios
import ./scenes { organizer, sign_up, small_show, with_server }

with scenarios

fn set_up_member(name: Str) -> Customer {
  olga = organizer()
  _ = olga.post("/shows", small_show)
  Customer { people: [sign_up(name)], staff: [olga], staff_only: ["POST /shows"] }
}

test "each route keeps members apart" {
  set_time_limit(5m)
  access_test.run(with_server, set_up_member)
}

test "no sequence of requests breaks a rule" (seed: request_search.Seed) {
  request_search.run(with_server, seed, set_up_member)
}
