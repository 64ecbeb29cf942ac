// Closing a show whose walls or gap have changed since its entries were accepted.
import json
import random
import tasks
import server/scenarios { Reply, TestClient }
import ./grades { Grade }
import ./plan { LeftOut }
import ./samples { frames, settings_with }
import ./scenes {
  Work, draw_numbers, grade, grade_all, list_at, member, numbers_of, open_show, organizer,
  own_entries, put_settings, rows_of_shows, with_server, withdraw,
}
import ./setup { Settings }
import ./sizes { Frame, Wall }
import ./state { OwnEntry }

with scenarios

const large_wall = settings_with(width_mm: 3000, height_mm: 1000, min_grades: 1)
const mistyped_wall = settings_with(width_mm: 3000, height_mm: 100, min_grades: 1)

// The whole body is compared, so that it says nothing else about the entries.
fn is_too_large(reply: Reply, count: Int) -> Bool {
  message = "entries that are too large for every wall: {count}"
  reply.status() == 409
    and reply.body == json.object().put("error", "too_large").put("message", message).finish()
}

test "a mistyped wall stops a closing, even a forced one, and can then be corrected" {
  with_server(() => {
    olga = organizer()
    entered = ["ann", "bob", "cat"].map(name => Work(member(olga, name)))
    show = open_show(olga, entered, large_wall)
    grade_all(olga, show, draw_numbers(olga, show), :good)
    expect put_settings(olga, show, mistyped_wall).status() == 200

    before = rows_of_shows()
    for query in ["", "?force=true", "?allow_too_large=false"] {
      expect is_too_large(olga.post("{show}/close{query}", ""), 3)
    }

    expect rows_of_shows() == before and olga.get(show).text_at("phase") == "grading"
    expect grade(olga, show, 1, :excellent).status() == 204

    expect put_settings(olga, show, large_wall).status() == 200
    closed = olga.post("{show}/close", "")
    expect closed.status() == 200 and closed.int_at("walls.0.entries.size") == 3
  })
}

// Ann's series of two fitted exactly, until the gap was widened. Bob has a single print.
fn show_with_wider_gap(olga: TestClient, ann: TestClient) -> Text {
  exact = settings_with(width_mm: 850, height_mm: 500, gap_mm: 50, min_grades: 1)
  show = open_show(olga, [Work(ann, sizes: frames(count: 2)), Work(member(olga, "bob"))], exact)
  expect put_settings(olga, show, Settings { ..exact, gap_mm: 51 }).status() == 200
  show
}

test "too_large comes before too_few_grades, and allowing it overrides nothing else" {
  with_server(() => {
    olga = organizer()
    ann = member(olga, "ann")
    show = show_with_wider_gap(olga, ann)
    allowing = "{show}/close?allow_too_large=true"
    expect is_too_large(olga.post("{show}/close", ""), 1)
    refused = olga.post(allowing, "")
    expect refused.status() == 409 and refused.text_at("error") == "too_few_grades"

    grade_all(olga, show, draw_numbers(olga, show), :good)
    expect ann.post(allowing, "").status() == 403
    closed = olga.post(allowing, "")
    expect closed.status() == 200 and closed.text_at("walls.0.entries.0.maker") == "bob"
    expect closed.json_at("walls.0.entries.0.prints.0.position")
      == `{"left_mm":225,"top_mm":0,"width_mm":400,"height_mm":500}`
    expect list_at<LeftOut>(closed, "left_out")
      == [LeftOut { numbers: numbers_of(ann, show), reason: :no_room }]
    expect olga.post("{show}/close", "").text_at("error") == "wrong_phase"
  })
}

test "an entry that's withdrawn doesn't stop a closing" {
  with_server(() => {
    olga = organizer()
    ann = member(olga, "ann")
    show = show_with_wider_gap(olga, ann)
    grade_all(olga, show, draw_numbers(olga, show), :good)
    expect withdraw(ann, show, numbers_of(ann, show)[0]).status() == 204
    expect olga.post("{show}/close", "").status() == 200
  })
}

test "entries that would each fit alone don't stop a closing" {
  with_server(() => {
    olga = organizer()
    (ann, bob) = (member(olga, "ann"), member(olga, "bob"))
    settings = settings_with(width_mm: 400, height_mm: 500, min_grades: 1)
    show = open_show(olga, [Work(ann), Work(bob)], settings)
    grade_all(olga, show, draw_numbers(olga, show), :good)
    expect grade(olga, show, numbers_of(ann, show)[0], :excellent).status() == 204
    closed = olga.post("{show}/close", "")
    expect closed.status() == 200 and closed.text_at("walls.0.entries.0.maker") == "ann"
    expect list_at<LeftOut>(closed, "left_out")
      == [LeftOut { numbers: numbers_of(bob, show), reason: :no_room }]
  })
}

// ## Any walls, gap and entries

// The sizes are few and round, so an entry often fits exactly, or misses by a millimeter.
fn some_settings(edit rng: random.Rng) -> Settings {
  walls = List.filled_by(1 + rng.below(3), _ => {
    Wall {
      name: "North",
      width_mm: 300 * (1 + rng.below(4)) - rng.below(2),
      height_mm: 200 * (1 + rng.below(3)) - rng.below(2),
    }
  })

  Settings { title: "Spring", walls, gap_mm: 100 * rng.below(2), min_grades: 1 }
}

fn fits_some_wall(entry: OwnEntry, settings: Settings) -> Bool {
  gaps = (entry.frames.size - 1) * settings.gap_mm
  width = entry.frames.sum(frame => frame.width_mm) + gaps
  settings.walls.any(wall => {
    width <= wall.width_mm and not entry.frames.any(frame => frame.height_mm > wall.height_mm)
  })
}

// Ann enters four entries and withdraws some, and Olga may grade them all, passing or not.
fn some_show(olga: TestClient, ann: TestClient, edit rng: random.Rng) -> Text {
  entered = List.filled_by(4, _ => {
    sizes = List.filled_by(1 + rng.below(3), _ => {
      Frame { width_mm: 100 * (1 + rng.below(3)), height_mm: 200 * (1 + rng.below(2)) }
    })

    Work(ann, sizes: sizes)
  })

  show = open_show(olga, entered, large_wall)
  if rng.below(2) == 0 {
    for number in draw_numbers(olga, show) {
      _ = grade(olga, show, number, Grade.all[rng.below(3)])
    }
  }

  for _ in 0..rng.below(3) { _ = withdraw(ann, show, 1 + rng.below(4)) }
  show
}

test "grading ends with an entry that fits no wall only if that's expressly allowed" (seed: Int) {
  with_server(() => {
    var rng = random.new(seed)
    olga = organizer()
    ann = member(olga, "ann")
    for show in List.filled_by(2, _ => some_show(olga, ann, edit rng)) {
      entries = own_entries(ann, show)
      is_short = olga.get("{show}/progress").int_at("short_of_grades") > 0
      while olga.get(show).text_at("phase") == "grading" {
        settings = some_settings(edit rng)
        expect put_settings(olga, show, settings).status() == 200
        too_large = entries.count(it => not it.withdrawn and not fits_some_wall(it, settings))

        (is_forced, is_allowed) = (rng.below(2) == 0, rng.below(4) == 0)
        before = rows_of_shows()
        reply = olga.post("{show}/close?force={is_forced}&allow_too_large={is_allowed}", "")
        if too_large > 0 and not is_allowed {
          expect is_too_large(reply, too_large) and rows_of_shows() == before
        } else if is_short and not is_forced {
          expect reply.text_at("error") == "too_few_grades"
        } else {
          expect reply.status() == 200
        }
      }
    }
  })
}

// Whichever is second sees what the first did.
test "a wall that shrinks as the show closes is either refused, or stops the closing" {
  with_server(() => {
    olga = organizer()
    show = open_show(olga, [Work(member(olga, "ann"))], large_wall)
    grade_all(olga, show, draw_numbers(olga, show), :good)
    statuses = simulate(only: [], () => tasks.map_index(2, at => {
      if at == 0 { return put_settings(olga, show, mistyped_wall).status() }
      olga.post("{show}/close", "").status()
    }))

    expect (statuses, olga.get(show).text_at("phase")) is ([200, 409], "grading")
      | ([409, 200], "closed")
  })
}
