// Tests of the whole server, which find each route by themselves.
import server/access_test { Customer }
import server/request_search
import server/scenarios
import ./scenes { draw_numbers, entry_of, grade, member, new_show, organizer, with_server }

with scenarios

// A member who takes part in a show of each phase.
fn set_up_member(name: Str) -> Customer {
  olga = organizer()
  client = member(olga, name)
  (entering, being_graded, closed) = (new_show(olga), new_show(olga), new_show(olga))
  for show in [entering, being_graded] {
    _ = client.post("{show}/entries", entry_of("{name} at dusk", 2))
  }

  for show in [being_graded, closed] {
    _ = olga.post("{show}/entries", entry_of("Fog", 1))
    _ = olga.post("{show}/open-grading", "")
    _ = grade(client, show, draw_numbers(client, show)[0], :good)
  }

  _ = olga.post("{closed}/close?force=true", "")
  Customer {
    people: [client],
    staff: [olga],
    staff_only: [
      "/accounts", "/members/*", "POST /shows", "PUT /shows/:show", "/shows/:show/open-grading",
      "/shows/:show/close",
    ],
  }
}

test "each route keeps members apart" {
  set_time_limit(5m)

  // The shows belong to the whole darkroom.
  access_test.run(with_server, set_up_member, [
    :shared("GET /shows"),
    :shared_input("/shows/*", "show"),
  ])
}

test "no sequence of requests breaks a rule" (seed: request_search.Seed) {
  request_search.run(with_server, seed, set_up_member)
}
