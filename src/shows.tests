import json
import random
import tasks
import server/scenarios { TestClient, anonymous, kill, start }
import ./samples { settings_with }
import ./scenes {
  Work, add_entry, draw_numbers, grade, member, minimal_settings_json, new_show, open_show,
  organizer, put_settings, with_server,
}
import ./setup { Settings }
import ./sizes { Wall }

with scenarios

test "only the organizer creates a show" {
  with_server(() => {
    created = organizer().post("/shows", minimal_settings_json)
    expect created.status() == 201
    expect created.text_at("phase") == "entering" and created.int_at("settings.gap_mm") == 50
    expect member(organizer(), "ann").post("/shows", minimal_settings_json).status() == 403
    expect anonymous().post("/shows", minimal_settings_json).status() == 401
  })
}

test "a show needs a title and walls of a real size" {
  with_server(() => {
    olga = organizer()
    for body in [
      `{"title":"Spring","walls":[]}`,
      `{"title":" ","walls":[{"name":"North","width_mm":1300,"height_mm":600}]}`,
      `{"title":"Spring","walls":[{"name":"North","width_mm":0,"height_mm":600}]}`,
      `{"title":"Spring","walls":[{"name":"North","width_mm":100001,"height_mm":600}]}`,
      `{"title":"Spring","walls":[{"name":"North","width_mm":1300,"height_mm":-600}]}`,
    ] {
      expect olga.post("/shows", body).status() == 400
    }
  })
}

test "a show's or an entry's title has up to 80 characters, however many bytes they take" {
  with_server(() => {
    olga = organizer()
    show = new_show(olga)
    for (count, status) in [(80, 201), (81, 400)] {
      title = "\u{e9}".repeat(count)
      body = json.object().put("title", title).put("walls", settings_with().walls).finish()
      expect olga.post("/shows", body).status() == status
      expect add_entry(olga, show, title).status() == status
    }
  })
}

test "a show has up to 50 walls" {
  with_server(() => {
    olga = organizer()
    for (count, status) in [(50, 201), (51, 400)] {
      walls = List.filled(count, settings_with().walls[0])
      body = json.object().put("title", "Spring").put("walls", walls).finish()
      expect olga.post("/shows", body).status() == status
    }
  })
}

test "members see the shows, newest first, with their latest settings" {
  with_server(() => {
    olga = organizer()
    (ann, spring) = (member(olga, "ann"), new_show(olga))
    _ = new_show(olga, settings_with(title: "Autumn"))
    expect put_settings(olga, spring, settings_with(width_mm: 2000)).status() == 200
    expect ann.get(spring).int_at("settings.walls.0.width_mm") == 2000

    first = ann.get("/shows?limit=1")
    expect first.text_at("shows.0.settings.title") == "Autumn"
    expect ann.get("/shows?from={first.text_at("next")}").text_at("shows.0.settings.title")
      == "Spring"
    expect ann.get("/shows/none").status() == 404
    expect put_settings(olga, "/shows/none", settings_with()).status() == 404
  })
}

test "the size of a selection is fixed once grading opens, and the other settings aren't" {
  with_server(() => {
    olga = organizer()
    show = new_show(olga)
    five = settings_with(selection_size: 5)
    expect put_settings(olga, show, five).int_at("settings.selection_size") == 5
    _ = add_entry(olga, show, "Fog")
    expect olga.post("{show}/open-grading", "").status() == 200

    before = olga.get(show).body
    for size in [3, 12] {
      refused = put_settings(olga, show, settings_with(selection_size: size, title: "Autumn"))
      expect refused.status() == 409 and refused.text_at("error") == "wrong_phase"
      expect olga.get(show).body == before
    }

    walls = five.walls + [Wall { name: "South", width_mm: 900, height_mm: 600 }]
    expect put_settings(olga, show, Settings { ..five, walls }).status() == 200
    expect olga.get(show).int_at("settings.walls.size") == 2
  })
}

// ## Settings that are left out

fn settings_of(client: TestClient, show: Str) -> Settings {
  json.decode<Settings>(client.get(show).json_at("settings")) catch e { panic("{e}") }
}

// Adds a field to a JSON object. `value` is JSON too.
fn with_field(object: Str, name: Str, value: Str) -> Text {
  "\{{json.quote(name)}:{value},{object[1..]}"
}

test "correcting a wall leaves the other settings as they were" {
  with_server(() => {
    olga = organizer()
    var wanted = settings_with(
      width_mm: 3000,
      height_mm: 1000,
      gap_mm: 100,
      selection_size: 5,
      min_grades: 1,
      pass_grade: :good,
    )

    show = open_show(olga, [Work(member(olga, "ann"))], wanted)
    expect grade(olga, show, draw_numbers(olga, show)[0], :fair).status() == 204

    wider = `{"title":"Spring","walls":[{"name":"North","width_mm":4000,"height_mm":1000}]}`
    wanted.walls[0].width_mm = 4000
    corrected = olga.put(show, wider)
    expect corrected.status() == 200 and corrected.json_at("settings") == json.encode(wanted)
    kill()
    start([])
    expect settings_of(olga, show) == wanted

    resized = olga.put(show, with_field(wider, "selection_size", "12"))
    expect resized.status() == 409 and resized.text_at("error") == "wrong_phase"
    expect olga.put(show, with_field(wider, "gap_mm", "50")).status() == 200
    expect settings_of(olga, show) == Settings { ..wanted, gap_mm: 50 }
    expect olga.post("{show}/close", "").text_at("left_out.0.reason") == "below_pass_grade"

    new = settings_of(olga, "/shows/{olga.post("/shows", wider).text_at("id")}")
    expect (new.gap_mm, new.selection_size, new.min_grades, new.pass_grade) == (50, 12, 3, :fair)
  })
}

test "a correction needs the title and the walls, and takes no null or bad value" {
  with_server(() => {
    olga = organizer()
    show = new_show(olga)
    before = olga.get(show).body
    var bodies: List<Text> = [
      `{"title":"Spring"}`,
      `{"title":"Spring","walls":null}`,
      `{"walls":[{"name":"North","width_mm":1300,"height_mm":600}]}`,
      `{"title":null,"walls":[{"name":"North","width_mm":1300,"height_mm":600}]}`,
    ]

    for name in ["gap_mm", "selection_size", "min_grades", "pass_grade", "unknown"] {
      for value in ["null", "-1", "1001", `""`] {
        bodies.push(with_field(minimal_settings_json, name, value))
      }
    }

    for body in bodies {
      refused = olga.put(show, body)
      expect (refused.status(), refused.body) == (400, olga.post("/shows", body).body)
    }

    expect olga.get(show).body == before
  })
}

// Each setting's name, and some values as JSON. The first is a new show's, and the first two
// settings are always sent. The test fails if a show has a setting that isn't listed.
const choices: List<(Text, List<Text>)> = [
  ("title", [`"Spring"`, `"Autumn"`]),
  (
    "walls",
    [
      `[{"name":"North","width_mm":1300,"height_mm":600}]`,
      `[{"name":"South","width_mm":900,"height_mm":700}]`,
    ],
  ),
  ("gap_mm", ["50", "0", "100"]),
  ("selection_size", ["12", "5"]),
  ("min_grades", ["3", "1", "2"]),
  ("pass_grade", [`"fair"`, `"poor"`, `"good"`]),
]

fn object_of(fields: Map<Text, Text>) -> Text {
  "\{" + fields.map((name, value) => "{json.quote(name)}:{value}").join(",") + "}"
}

test "whatever is called, each setting of each show is the last that was sent for it" (seed: Int) {
  with_server(() => {
    var rng = random.new(seed)
    olga = organizer()
    var shows = List.filled_by(2, _ => {
      path = new_show(olga)
      _ = add_entry(olga, path, "Fog")
      (path, Map.of(choices, ((name, values)) => (copy name, copy values[0])))
    })

    for _ in 0..20 {
      edit show = shows[rng.below(2)]
      match rng.below(10) {
        0 | 1 => _ = olga.post("{show.0}/open-grading", "")
        2 => _ = olga.post("{show.0}/close?force=true", "")
        3 => _ = add_entry(olga, show.0, "Tide")
        else => {
          var sent = Map<Text, Text>()
          for at, (name, values) in choices {
            if at < 2 or rng.below(2) == 0 { sent[name] = values[rng.below(values.size)] }
          }

          phase = olga.get(show.0).text_at("phase")
          is_resized = sent.has("selection_size")
            and sent.get("selection_size") != show.1.get("selection_size")
          is_refused = phase == "closed" or (phase == "grading" and is_resized)
          expect olga.put(show.0, object_of(sent)).status() == if is_refused { 409 } else { 200 }
          if not is_refused {
            for name, value in sent { show.1[name] = value }
          }
        }
      }

      for (path, last_sent) in shows {
        expect olga.get(path).json_at("settings") == object_of(last_sent)
      }
    }
  })
}

test "two corrections at once, to different settings, are both kept" {
  with_server(() => {
    olga = organizer()
    show = new_show(olga)
    bodies = [
      with_field(minimal_settings_json, "gap_mm", "0"),
      with_field(minimal_settings_json, "min_grades", "1"),
    ]

    statuses =
      simulate(only: [], () => tasks.map_index(2, at => olga.put(show, bodies[at]).status()))
    kept = settings_of(olga, show)
    expect statuses == [200, 200] and (kept.gap_mm, kept.min_grades) == (0, 1)
  })
}
