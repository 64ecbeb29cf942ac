// Tests of the whole server: who may call what, and what survives a failure.
import json
import tasks
import server/access_test { Customer }
import server/request_search
import server/scenarios { TestClient, as_user }
import ./samples { frames, settings_with }
import ./scenes {
  Work, add_entry, admitted, code_for, draw_numbers, entry_body, grade, member,
  minimal_settings_json, new_show, numbers_of, open_show, organizer, preview, reset_with,
  rows_of_shows, with_server, withdraw,
}
import ./state { Phase }

with scenarios

// A member who has reset their password, and takes part in a show of each phase.
fn set_up_member(name: Str) -> Customer {
  olga = organizer()
  (_, id) = admitted(olga, name)
  client = as_user(name).with_login(reset_with(code_for(olga, id), "{name} password again"))
  (entering, being_graded, closed) = (new_show(olga), new_show(olga), new_show(olga))

  // The test tells two members' selections apart by their numbers, so the lot needs several.
  for show in [entering, being_graded] {
    _ = add_entry(client, show, "{name} at dusk", frames(count: 2))
    _ = add_entry(client, show, "{name} at dawn", frames(count: 3))
  }

  // Each show has its own numbers. With several prints here, another member's number could be one
  // of this member's too, and previewing it would look like a leak.
  _ = add_entry(client, closed, "{name} at noon")
  for show in [being_graded, closed] {
    _ = add_entry(olga, show, "Fog")
    _ = olga.post("{show}/open-grading", "")
    _ = grade(client, show, draw_numbers(client, show)[0], :good)
  }

  expect withdraw(client, being_graded, numbers_of(client, being_graded)[0]).status() == 204
  _ = olga.post("{closed}/close?force=true", "")
  expect preview(client, closed, numbers_of(client, closed)[0]).status() == 200
  Customer {
    people: [client],
    staff: [olga],
    staff_only: [
      "/accounts", "/members/*", "POST /shows", "PUT /shows/:show", "/shows/:show/open-grading",
      "/shows/:show/close",
    ],
  }
}

test "each route keeps members apart" {
  set_time_limit(5m)

  // The shows, their progress and their plans belong to the whole darkroom. A reset code works for
  // whoever has it.
  access_test.run(with_server, set_up_member, [
    :shared("GET /shows"),
    :shared("GET /shows/:show/progress"),
    :shared("GET /shows/:show/plan"),
    :shared_input("/shows/*", "show"),
    :shared_input("POST /reset", "code"),
  ])
}

test "no sequence of requests breaks a rule" (seed: request_search.Seed) {
  request_search.run(with_server, seed, set_up_member)
}

// Each write that a show has, as a method, a path and a body. The show is a new one in this phase,
// where Ann has an entry and, once grading opens, a print to grade.
fn writes_to_new_show(olga: TestClient, ann: TestClient, phase: Phase) -> List<(Text, Text, Text)> {
  show = new_show(olga)
  _ = add_entry(olga, show, "Fog")
  id = add_entry(ann, show, "Tide").text_at("id")
  if phase != :entering { _ = olga.post("{show}/open-grading", "") }
  number = if phase == :entering { 1 } else { draw_numbers(ann, show)[0] }
  if phase == :closed { _ = olga.post("{show}/close?force=true", "") }
  [
    ("POST", "/shows", minimal_settings_json),
    ("PUT", copy show, json.encode(settings_with(title: "Autumn"))),
    ("POST", "{show}/entries", entry_body("Gate")),
    ("DELETE", "{show}/entries/{id}", ""),
    ("POST", "{show}/open-grading", ""),
    ("POST", "{show}/selection", ""),
    ("PUT", "{show}/selection/{number}", `{"grade":"good"}`),
    ("POST", "{show}/prints/{number}/withdraw", ""),
    ("POST", "{show}/prints/{3 - number}/withdraw", ""),
    ("POST", "{show}/close", ""),
    ("POST", "{show}/close?force=true", ""),
  ]
}

// The blank key arrives as an empty one, which a test's client wouldn't send.
test "a write that's refused changes nothing, whoever sends it and whatever its key" {
  (phase, key) = (each(Phase.entering, Phase.grading, Phase.closed), each("new", "used", " "))
  with_server(() => {
    olga = organizer()
    ann = member(olga, "ann")
    spare = new_show(olga)
    for caller in [olga, ann] {
      used = caller.with_header("idempotency-key", "used")
      expect add_entry(used, spare, "Fog").status() == 201
      for at in 0..writes_to_new_show(olga, ann, phase).size {
        (method, path, body) = writes_to_new_show(olga, ann, phase)[at]
        sender = caller.with_header("idempotency-key", if key == "new" { "new-{at}" } else { key })
        before = rows_of_shows()
        status = sender.call(method, path, body).status()
        if key != "new" { expect 400 <= status < 500 }
        if status >= 400 { expect rows_of_shows() == before }
      }
    }
  })
}

// This runs many times, with a crash, a power loss, a full disk or a failed sync at each write.
test "whatever fails, an acknowledged grade counts once, and a closed show has its plan" {
  with_server(() => {
    olga = organizer()
    graders = [member(olga, "ann"), member(olga, "bo")]
    show = open_show(olga, [Work(olga)], settings_with(min_grades: 2))
    for grader in graders { _ = draw_numbers(grader, show) }

    (graded, closed) = simulate(() => {
      (tasks.map_index(2, at => grade(graders[at], show, 1, :good)), olga.post("{show}/close", ""))
    })

    is_closed = olga.get(show).text_at("phase") == "closed"
    if closed.end is :status(200) { expect is_closed }
    if not is_closed {
      // Only those who got no answer try again.
      for at, reply in graded {
        if reply.end is not :status(204) { _ = grade(graders[at], show, 1, :good) }
      }

      expect olga.post("{show}/close", "").status() == 200
    }

    plan = olga.get("{show}/plan")
    expect plan.int_at("ranking.0.standing.total") == 2
    expect plan.text_at("walls.0.entries.0.maker") == "olga"
  })
}
