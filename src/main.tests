// Tests of the whole server, which find each route by themselves.
import server/access_test { Customer }
import server/request_search
import server/scenarios
import ./scenes { entry_of, member, new_show, organizer, with_server }

with scenarios

fn set_up_member(name: Str) -> Customer {
  olga = organizer()
  (client, show) = (member(olga, name), new_show(olga))
  _ = client.post("{show}/entries", entry_of("{name} at dusk", 2))
  Customer {
    people: [client],
    staff: [olga],
    staff_only: [
      "/accounts", "/members/*", "POST /shows", "PUT /shows/:show", "/shows/:show/open-grading",
    ],
  }
}

test "each route keeps members apart" {
  set_time_limit(5m)

  // The shows belong to the whole darkroom.
  access_test.run(with_server, set_up_member, [
    :shared("GET /shows"),
    :shared_input("/shows/*", "show"),
  ])
}

test "no sequence of requests breaks a rule" (seed: request_search.Seed) {
  request_search.run(with_server, seed, set_up_member)
}
