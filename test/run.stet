// Runs an old show and the largest shows through the built server, with real sockets and files.
// It's given the program's path in PROGRAM, a free port in PORT, and its address in URL.
import exec
import io
import json { Json }
import settings
import tasks
import web
import /src/grades { Grade }
import /src/plan { HungPrint, Plan }
import /src/setup { Settings }
import /src/sizes { Frame, Wall }

data Login is Json { name: Text, password: Text }
data Session is Json { id: Text, token: Text }
data Created is Json { id: Text }
data Shows is Json { shows: List<Created> }
data Selection is Json { prints: List<DealtPrint> }
data DealtPrint { number: Int }

const member_count = 50
const entries_each = 20
const no_body = "\{}"

// Starts the server, and waits until it says that it's ready.
fn start(resets_organizer: Bool = false) -> exec.Child {
  program = settings.program("PROGRAM") else panic("PROGRAM isn't set")
  options = exec.Start {
    output: :pipe,
    error: :inherit,
    overrides: exec.any_environment(),
    settings: [
      exec.EnvVar { name: "ORGANIZER_NAME", value: "olga" },
      exec.EnvVar { name: "ORGANIZER_PASSWORD", value: "a long password" },
      exec.EnvVar {
        name: "ORGANIZER_RESET",
        value: if resets_organizer { "true" } else { "false" },
      },
    ],
  }

  :started(server) = exec.start(program, options) else panic("the server didn't start")
  if Exec.stream(server, :output)?.next() is none { panic("the server didn't start") }
  server
}

// `path` is /join or /login. Returns the client, and the account's id.
fn signed_in(path: Url, name: Str) -> (web.Client, Text) {
  url = settings.url("URL") else panic("URL isn't set")
  var api = web.Client { site: web.site(url) }
  session = api.post_json<Session>(path, json.encode(Login { name, password: "a long password" }))
  api.auth = web.bearer_from_secret(copy session.token, url)
  (api, session.id)
}

fn put(api: web.Client, path: Url, body: Str) {
  _ = api.request(path, web.Request { method: "PUT", body: :bytes("application/json", body) })
}

fn entry_body(frames: [Frame]) -> Text {
  json.object().put("title", "x".repeat(80)).put("frames", frames).finish()
}

// Runs a show of 1,000 entries on 50 walls like `wall`, and returns its id and its plan.
fn run_show(
  olga: web.Client,
  members: [web.Client],
  wall: Wall,
  frames_for: concurrent fn(Int) -> List<Frame>,
) -> (Text, Plan) {
  wanted = Settings {
    title: "Largest",
    walls: List.filled(50, wall),
    selection_size: 1_000,
    min_grades: 1,
  }

  id = olga.post_json<Created>("/shows", json.encode(wanted)).id
  _ = tasks.map_index(member_count, at => {
    for i in 0..entries_each {
      _ = members[at].post_json<Created>(
        "/shows/{id}/entries",
        entry_body(frames_for(at * entries_each + i)),
      )
    }
  })

  one_more = web.Request {
    method: "POST",
    body: :bytes("application/json", entry_body(frames_for(0))),
  }

  refused = olga.send("/shows/{id}/entries", one_more)
  if not (refused is :response(reply) and reply.status == 409) { panic("the show should be full") }

  _ = timed("opening", () => olga.post_json<Created>("/shows/{id}/open-grading", no_body))

  // Eleven selections of 1,000 cover 10,000 prints.
  selections = timed("dealing 11 selections", () => {
    members[..11].map(member => member.post_json<Selection>("/shows/{id}/selection", no_body))
  })

  _ = tasks.map_index(selections.size, at => {
    for print in selections[at].prints {
      grade = Grade.all[1 + print.number % 5]
      put(
        members[at],
        "/shows/{id}/selection/{print.number}",
        json.object().put("grade", grade).finish(),
      )
    }
  })

  close_on_mistyped_walls(olga, id, wanted)
  (id, timed("closing", () => olga.post_json<Plan>("/shows/{id}/close", no_body)))
}

// Lowers every wall too far, which has to stop a closing, and then corrects them.
fn close_on_mistyped_walls(olga: web.Client, id: Str, wanted: Settings) {
  var mistyped = copy wanted
  for edit wall in mistyped.walls { wall.height_mm = 100 }
  put(olga, "/shows/{id}", json.encode(mistyped))
  refused = timed("refusing to close", () => {
    olga.send("/shows/{id}/close?force=true", web.Request { method: "POST" })
  })

  if not (refused is :response(reply) and reply.body.contains("every wall: 1000\"")) {
    panic("every entry should be too large")
  }

  put(olga, "/shows/{id}", json.encode(wanted))
}

fn timed<T, E>(step: Str, f: fn() -> T fails E) -> T {
  started = Clock.monotonic()
  outcome = f()
  Console.print("{step}: {Clock.monotonic() - started}")
  outcome
}

// Checks the plan as it was sent.
fn check_plan(sent: Plan, print_count: Int) {
  var numbers = sent.left_out.flat_map(entry => entry.numbers)
  if numbers.is_empty() { panic("the walls should have run out") }
  for on_wall in sent.walls {
    prints = on_wall.entries.flat_map(entry => entry.prints)
    if prints.is_empty() { panic("a wall is bare") }
    for at, print in prints {
      numbers.push(print.number)
      a = print.position
      if a.left_mm < 0
          or a.left_mm + a.width_mm > on_wall.wall.width_mm
          or a.top_mm < 0
          or a.top_mm + a.height_mm > on_wall.wall.height_mm {
        panic("a frame runs off its wall")
      }

      for b in prints[..at].map(other => other.position) {
        if max(a.left_mm, b.left_mm) < min(a.left_mm + a.width_mm, b.left_mm + b.width_mm)
            and max(a.top_mm, b.top_mm) < min(a.top_mm + a.height_mm, b.top_mm + b.height_mm) {
          panic("two frames overlap")
        }
      }
    }
  }

  if numbers.sorted() != List.filled_by(print_count, at => at + 1) {
    panic("a print is lost or repeated")
  }
}

// Each wall's prints, with their positions.
fn prints_in(sent: Plan) -> List<List<HungPrint>> {
  sent.walls.map(on_wall => on_wall.entries.flat_map(entry => entry.prints))
}

// Withdraws the first entry on the last wall, which has to do what its preview showed.
fn preview_and_withdraw(olga: web.Client, id: Str, closed: Plan) {
  number = closed.walls[closed.walls.size - 1].entries[0].prints[0].number
  seen =
    timed("previewing", () => olga.get_json<Plan>("/shows/{id}/prints/{number}/withdrawal-preview"))
  if olga.get_json<Plan>("/shows/{id}/plan") != closed { panic("a preview changed the plan") }

  _ = olga.request("/shows/{id}/prints/{number}/withdraw", web.Request { method: "POST" })
  if prints_in(olga.get_json<Plan>("/shows/{id}/plan")) != prints_in(seen) {
    panic("the walls aren't as the preview showed")
  }
}

// Withdraws the first entry on each of ten walls, and returns the plan that this leaves.
fn withdraw_some(olga: web.Client, id: Str, closed: Plan) -> Plan {
  timed("withdrawing 10 entries", () => {
    for on_wall in closed.walls[..10] {
      number = on_wall.entries[0].prints[0].number
      _ = olga.request("/shows/{id}/prints/{number}/withdraw", web.Request { method: "POST" })
    }
  })

  changed = olga.get_json<Plan>("/shows/{id}/plan")
  if changed.changes.size != 10 or changed.changes.all(change => change.called_up.is_empty()) {
    panic("the withdrawals should have called up reserves")
  }

  changed
}

// The last build without withdrawals saved these files. They have one closed show, whose wall is
// 1000 by 1000. Ann's 600 by 600 hangs, and Bob's 700 by 701 is a reserve.
const old_data = embed "old_data/"

fn withdraw_from_old_show(olga: web.Client) {
  id = olga.get_json<Shows>("/shows").shows[0].id
  closed = olga.get_json<Plan>("/shows/{id}/plan")
  if corners_in(closed) != ["ann (200, 200)"] { panic("the old plan should be as it was") }

  (ann, _) = signed_in("/login", "ann")
  number = closed.walls[0].entries[0].prints[0].number
  _ = ann.request("/shows/{id}/prints/{number}/withdraw", web.Request { method: "POST" })
  changed = olga.get_json<Plan>("/shows/{id}/plan")
  if corners_in(changed) != ["bob (150, 149)"] or changed.changes.size != 1 {
    panic("Bob's print should have been called up")
  }
}

fn corners_in(sent: Plan) -> List<Text> {
  sent.walls[0].entries.map(entry => {
    position = entry.prints[0].position
    "{entry.maker} ({position.left_mm}, {position.top_mm})"
  })
}

fn main() {
  io.make_folders("data")
  for (name, bytes) in old_data { io.save("data/{name}", bytes) }
  var server = start()
  (olga, _) = signed_in("/login", "olga")
  withdraw_from_old_show(olga)

  members = List.filled_by(member_count, at => {
    (member, id) = signed_in("/join", "member{at}")
    put(olga, "/members/{id}", no_body)
    member
  })

  // The slowest to pack: each entry needs a row of its own, and a third find no room.
  narrow = Wall { name: "Narrow", width_mm: 500, height_mm: 4_500 }
  (singles_id, singles) = run_show(olga, members, narrow, n => [
    Frame { width_mm: 300 + n % 199, height_mm: 200 + n % 211 },
  ])
  check_plan(singles, 1_000)
  changed_singles = withdraw_some(olga, singles_id, singles)
  check_plan(changed_singles, 1_000)
  preview_and_withdraw(olga, singles_id, changed_singles)

  // The most prints.
  wide = Wall { name: "Wide", width_mm: 5_000, height_mm: 4_500 }
  (id, series) = run_show(olga, members, wide, n => {
    List.filled(10, Frame { width_mm: 250 + n % 199, height_mm: 200 + n % 211 })
  })

  check_plan(series, 10_000)
  changed = withdraw_some(olga, id, series)
  check_plan(changed, 10_000)

  _ = exec.stop(server, :kill, 0s)
  server = start()
  if olga.get_json<Plan>("/shows/{id}/plan") != changed { panic("the plan didn't survive a kill") }
  preview_and_withdraw(olga, id, changed)
  if exec.stop(server, :term, 10s) is not :exited(0) { panic("the server didn't stop cleanly") }

  server = start(resets_organizer: true)
  stale = olga.send("/shows", web.Request {})
  if not (stale is :response(reply) and reply.status == 401) { panic("Olga's session should end") }
  (back, _) = signed_in("/login", "olga")
  _ = back.get_json<Plan>("/shows/{id}/plan")
  _ = exec.stop(server, :term, 10s)
}
