// Closing a show whose walls or gap have changed since its entries were accepted.
import json
import server/scenarios { Reply, TestClient }
import ./plan { LeftOut }
import ./scenes {
  draw_numbers, entry_of, grade, list_at, member, new_show, numbers_of, organizer, rows_of_shows,
  with_server, withdraw,
}
import ./setup { Settings }
import ./sizes { Gap, Length, Wall }

with scenarios

fn one_wall(width_mm: Length, height_mm: Length, gap_mm: Gap = 50) -> Text {
  walls: setup.Walls = [Wall { name: "North", width_mm, height_mm }]
  json.encode(Settings { title: "Spring", walls, gap_mm, min_grades: 1 })
}

// Returns a show whose grading has opened. Each entry is a maker and a count of frames.
fn opened_show(olga: TestClient, settings: Str, entered: [(TestClient, Size)]) -> Text {
  show = new_show(olga, settings)
  for (maker, frame_count) in entered {
    expect maker.post("{show}/entries", entry_of("Fog", frame_count)).status() == 201
  }

  expect olga.post("{show}/open-grading", "").status() == 200
  show
}

fn grade_all_good(olga: TestClient, show: Str) {
  for number in draw_numbers(olga, show) { expect grade(olga, show, number, :good).status() == 204 }
}

// The whole body is compared, so that it says nothing else about the entries.
fn is_too_large(reply: Reply, count: Int) -> Bool {
  message = "entries that are too large for every wall: {count}"
  reply.status() == 409
    and reply.body == json.object().put("error", "too_large").put("message", message).finish()
}

test "a mistyped wall stops a closing, even a forced one, and can then be corrected" {
  with_server(() => {
    olga = organizer()
    makers = ["ann", "bob", "cat"].map(name => (member(olga, name), Size(1)))
    show = opened_show(olga, one_wall(3000, 1000), makers)
    grade_all_good(olga, show)
    expect olga.put(show, one_wall(3000, 100)).status() == 200

    before = rows_of_shows()
    for query in ["", "?force=true", "?allow_too_large=false"] {
      expect is_too_large(olga.post("{show}/close{query}", ""), 3)
    }

    expect rows_of_shows() == before and olga.get(show).text_at("phase") == "grading"
    expect grade(olga, show, 1, :excellent).status() == 204

    expect olga.put(show, one_wall(3000, 1000)).status() == 200
    closed = olga.post("{show}/close", "")
    expect closed.status() == 200 and closed.int_at("walls.0.entries.size") == 3
  })
}

// Ann's series of two fitted exactly, until the gap was widened. Bob has a single print.
fn show_with_wider_gap(olga: TestClient, ann: TestClient) -> Text {
  show = opened_show(olga, one_wall(850, 500), [(ann, 2), (member(olga, "bob"), 1)])
  expect olga.put(show, one_wall(850, 500, gap_mm: 51)).status() == 200
  show
}

test "too_large comes before too_few_grades, and allowing it overrides nothing else" {
  with_server(() => {
    olga = organizer()
    ann = member(olga, "ann")
    show = show_with_wider_gap(olga, ann)
    allowing = "{show}/close?allow_too_large=true"
    expect is_too_large(olga.post("{show}/close", ""), 1)
    refused = olga.post(allowing, "")
    expect refused.status() == 409 and refused.text_at("error") == "too_few_grades"

    grade_all_good(olga, show)
    expect ann.post(allowing, "").status() == 403
    closed = olga.post(allowing, "")
    expect closed.status() == 200 and closed.text_at("walls.0.entries.0.maker") == "bob"
    expect closed.json_at("walls.0.entries.0.prints.0.position")
      == `{"left_mm":225,"top_mm":0,"width_mm":400,"height_mm":500}`
    expect list_at<LeftOut>(closed, "left_out")
      == [LeftOut { numbers: numbers_of(ann, show), reason: :no_room }]
    expect olga.post("{show}/close", "").text_at("error") == "wrong_phase"
  })
}

test "an entry that's withdrawn doesn't stop a closing" {
  with_server(() => {
    olga = organizer()
    ann = member(olga, "ann")
    show = show_with_wider_gap(olga, ann)
    grade_all_good(olga, show)
    expect withdraw(ann, show, numbers_of(ann, show)[0]).status() == 204
    expect olga.post("{show}/close", "").status() == 200
  })
}

test "entries that would each fit alone don't stop a closing" {
  with_server(() => {
    olga = organizer()
    (ann, bob) = (member(olga, "ann"), member(olga, "bob"))
    show = opened_show(olga, one_wall(400, 500), [(ann, 1), (bob, 1)])
    grade_all_good(olga, show)
    expect grade(olga, show, numbers_of(ann, show)[0], :excellent).status() == 204
    closed = olga.post("{show}/close", "")
    expect closed.status() == 200 and closed.text_at("walls.0.entries.0.maker") == "ann"
    expect list_at<LeftOut>(closed, "left_out")
      == [LeftOut { numbers: numbers_of(bob, show), reason: :no_room }]
  })
}
