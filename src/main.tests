// Tests of the whole server: who may call what, and what survives a failure.
import tasks
import server/access_test { Customer }
import server/request_search
import server/scenarios
import ./scenes {
  draw_numbers, entry_of, grade, member, new_show, organizer, small_show, with_server,
}

with scenarios

// A member who takes part in a show of each phase.
fn set_up_member(name: Str) -> Customer {
  olga = organizer()
  client = member(olga, name)
  (entering, being_graded, closed) = (new_show(olga), new_show(olga), new_show(olga))
  for show in [entering, being_graded] {
    _ = client.post("{show}/entries", entry_of("{name} at dusk", 2))
  }

  for show in [being_graded, closed] {
    _ = olga.post("{show}/entries", entry_of("Fog", 1))
    _ = olga.post("{show}/open-grading", "")
    _ = grade(client, show, draw_numbers(client, show)[0], :good)
  }

  _ = olga.post("{closed}/close?force=true", "")
  Customer {
    people: [client],
    staff: [olga],
    staff_only: [
      "/accounts", "/members/*", "POST /shows", "PUT /shows/:show", "/shows/:show/open-grading",
      "/shows/:show/close",
    ],
  }
}

test "each route keeps members apart" {
  set_time_limit(5m)

  // The shows, their progress and their plans belong to the whole darkroom.
  access_test.run(with_server, set_up_member, [
    :shared("GET /shows"),
    :shared("GET /shows/:show/progress"),
    :shared("GET /shows/:show/plan"),
    :shared_input("/shows/*", "show"),
  ])
}

test "no sequence of requests breaks a rule" (seed: request_search.Seed) {
  request_search.run(with_server, seed, set_up_member)
}

// This runs many times, with a crash, a power loss, a full disk or a failed sync at each write.
test "whatever fails, an acknowledged grade counts once, and a closed show has its plan" {
  with_server(() => {
    olga = organizer()
    graders = [member(olga, "ann"), member(olga, "bo")]
    show = new_show(olga, small_show.replace(`"walls"`, `"min_grades":2,"walls"`))
    _ = olga.post("{show}/entries", entry_of("Fog", 1))
    _ = olga.post("{show}/open-grading", "")
    for grader in graders { _ = draw_numbers(grader, show) }

    (graded, closed) = simulate(() => {
      (tasks.map_index(2, at => grade(graders[at], show, 1, :good)), olga.post("{show}/close", ""))
    })

    is_closed = olga.get(show).text_at("phase") == "closed"
    if closed.end is :status(200) { expect is_closed }
    if not is_closed {
      // Only those who got no answer try again.
      for at, reply in graded {
        if reply.end is not :status(204) { _ = grade(graders[at], show, 1, :good) }
      }

      expect olga.post("{show}/close", "").status() == 200
    }

    plan = olga.get("{show}/plan")
    expect plan.int_at("ranking.0.standing.total") == 2
    expect plan.text_at("walls.0.entries.0.maker") == "olga"
  })
}
