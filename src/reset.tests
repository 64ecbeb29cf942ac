import json
import random
import shlex
import tasks
import server/scenarios {
  Reply, TestClient, anonymous, as_user, checkpoint, count_files_containing, kill, start,
  start_command, stored_rows, wait,
}
import ./samples { frames }
import ./scenes {
  Work, add_entry, admitted, code_for, draw_numbers, grade, log_in, member, new_show, numbers_of,
  open_show, organizer, reset_with, rows_of_shows, sign_up, with_server,
}

with scenarios

test "only the organizer gets a code, and only for another account that exists" {
  with_server(() => {
    olga = organizer()
    ((ann, ann_id), bob) = (admitted(olga, "ann"), member(olga, "bob"))
    for caller in [ann, bob] {
      expect caller.post("/members/{ann_id}/reset", "").status() == 403
    }

    expect anonymous().post("/members/{ann_id}/reset", "").status() == 401
    own_id = olga.get("/accounts").text_at("accounts.0.id")
    expect olga.post("/members/{own_id}/reset", "").status() == 403
    expect olga.post("/members/nobody/reset", "").status() == 404
  })
}

test "getting a code leaves the password and the sessions as they were" {
  with_server(() => {
    olga = organizer()
    (ann, id) = admitted(olga, "ann")
    _ = code_for(olga, id)
    for client in [ann, log_in("ann")] { expect client.get("/shows").status() == 200 }
  })
}

test "a code is long and new each time, and is neither saved nor shown again" {
  with_server(() => {
    olga = organizer()
    (_, id) = admitted(olga, "ann")
    keyed = olga.with_header("idempotency-key", "ann")
    codes = [code_for(olga, id), code_for(keyed, id)]
    expect codes[0] != codes[1]
    for code in codes { expect code.size >= 32 and count_files_containing(code) == 0 }
    expect keyed.post("/members/{id}/reset", "").text_at("error") == "already_done"
  })
}

// ## Using a code

fn login_body(name: Str, password: Str) -> Text {
  json.object().put("name", name).put("password", password).finish()
}

fn login_status(name: Str, password: Str) -> Int {
  anonymous().post("/login", login_body(name, password)).status()
}

fn is_bad_code(reply: Reply) -> Bool {
  reply.status() == 401 and reply.text_at("error") == "bad_code"
}

test "after a restart and a reset, a member has the same account, and isn't dealt their own" {
  with_server(() => {
    olga = organizer()
    ((ann, id), bob) = (admitted(olga, "ann"), member(olga, "bob"))
    show = open_show(olga, [Work(ann), Work(ann), Work(bob), Work(bob)])
    dealt = draw_numbers(ann, show)
    expect dealt == numbers_of(bob, show).sorted()
    _ = grade(ann, show, dealt[0], :good)

    code = code_for(olga, id)
    paths = ["{show}/entries", "{show}/selection"]
    before = paths.map(path => ann.get(path).body)
    kill()
    start([])

    reply = reset_with(code, "a new password")
    expect reply.status() == 200 and reply.text_at("id") == id
    expect ann.get("/shows").status() == 401 and login_status("ann", "ann password") == 401
    login = anonymous().post("/login", login_body("ann", "a new password"))
    expect reply.body.replace(reply.text_at("token"), login.text_at("token")) == login.body

    back = as_user("ann").with_login(reply)
    expect paths.map(path => back.get(path).body) == before
    expect numbers_of(back, show).size == 2
    expect back.get("{show}/selection").text_at("prints.0.grade") == "good"
    expect grade(back, show, dealt[1], :fair).status() == 204
    expect draw_numbers(back, show) == dealt
    for own in numbers_of(back, show) { expect grade(back, show, own, :good).status() == 404 }
  })
}

test "only the newest code works, and only once, and a refused password doesn't use it up" {
  with_server(() => {
    olga = organizer()
    (_, id) = admitted(olga, "bob")
    (first, second) = (code_for(olga, id), code_for(olga, id))
    for wrong in [first, "", second[1..]] {
      expect is_bad_code(reset_with(wrong, "a new password"))
    }

    expect is_bad_code(reset_with(first, "x"))
    expect reset_with(second, "x").status() == 400
    expect reset_with(second, "a new password").status() == 200
    expect is_bad_code(reset_with(second, "a third password"))
    expect login_status("bob", "a new password") == 200
  })
}

test "a code works for 24 hours" {
  with_server(() => {
    olga = organizer()
    codes = ["ann", "bob"].map(name => code_for(olga, admitted(olga, name).1))
    wait(24h - 1m)
    expect reset_with(codes[0], "a new password").status() == 200
    wait(61s)
    expect is_bad_code(reset_with(codes[1], "a new password"))
    expect login_status("bob", "bob password") == 200
  })
}

test "a reset admits nobody" {
  with_server(() => {
    olga = organizer()
    ((_, dismissed), (_, stranger)) = (admitted(olga, "cat"), sign_up("dan"))
    expect olga.delete("/members/{dismissed}").status() == 204
    for id in [dismissed, stranger] {
      reply = reset_with(code_for(olga, id), "a new password")
      expect reply.status() == 200
      expect as_user("back").with_login(reply).get("/shows").status() == 403
    }
  })
}

test "a dismissal ends that account's code for good, but not another's or a later one" {
  with_server(() => {
    olga = organizer()
    ((_, bob), (_, cat)) = (admitted(olga, "bob"), admitted(olga, "cat"))
    (bobs, cats) = (code_for(olga, bob), code_for(olga, cat))
    expect olga.delete("/members/{cat}").status() == 204
    expect is_bad_code(reset_with(cats, "a new password"))
    kill()
    start([])
    expect is_bad_code(reset_with(cats, "a new password"))
    expect olga.put("/members/{cat}", "").status() == 204
    expect is_bad_code(reset_with(cats, "a new password"))
    expect login_status("cat", "cat password") == 200

    expect login_status("bob", "bob password") == 200
    expect reset_with(bobs, "a new password").status() == 200

    expect olga.delete("/members/{cat}").status() == 204
    reply = reset_with(code_for(olga, cat), "a new password")
    expect reply.status() == 200
    expect as_user("cat").with_login(reply).get("/shows").status() == 403

    // She's already dismissed.
    last = code_for(olga, cat)
    expect olga.delete("/members/{cat}").status() == 204
    expect is_bad_code(reset_with(last, "a third password"))
  })
}

// A password that passes gets /join as far as finding that the name is taken.
test "a reset takes the passwords that a sign-up takes, and refuses the others in the same words" {
  with_server(() => {
    olga = organizer()
    name = "Änne Strasse"
    id = anonymous().post("/join", login_body(name, "a long password")).text_at("id")
    passwords = [
      "",
      "7 chars",
      "8 chars!",
      "password",
      "        ",
      "y".repeat(4_096),
      "y".repeat(4_097),
      name,
      " änne STRASSE ",
      "A\u{308}nne Strasse",
      "Änne Straße",
      "Änne  Strasse",
      "Anne Strasse",
    ]

    bodies = passwords.map(password => login_body(name, password))
    for body in bodies
        + ["\{\"name\":\"{name}\"}", "\{\"name\":\"{name}\",\"password\":12345678}"] {
      joined = anonymous().post("/join", body)
      reply = anonymous().post("/reset", "\{\"code\":\"{code_for(olga, id)}\",{body[1..]}")
      if joined.status() == 409 {
        expect reply.status() == 200
        expect anonymous().post("/login", body).status() == 200
      } else {
        expect (reply.status(), reply.body) == (400, joined.body)
      }
    }
  })
}

// /join would take this one, but the library won't give out a field's text if it has a NUL.
test "a password with a NUL is refused, and doesn't use up the code" {
  with_server(() => {
    code = code_for(organizer(), sign_up("ann").1)
    expect reset_with(code, "with a \u{0} in it").status() == 400
    expect reset_with(code, "a new password").status() == 200
  })
}

// Wrong guesses slow down the logins for a name, and a reset ends with one.
test "a member who has been guessing their password can reset it by a form, with any key" {
  key = each("used", " ")
  with_server(() => {
    olga = organizer()
    (_, id) = admitted(olga, "ann")
    for _ in 0..35 { expect login_status("ann", "was it this one") == 401 }
    keyed = anonymous().with_header("idempotency-key", key).with_timeout(60s)
    for password in ["a+new+password", "a+third+password"] {
      reply = keyed.post("/reset", "code={code_for(olga, id)}&password={password}", :form)
      expect as_user("ann").with_login(reply).get("/shows").status() == 200
    }
  })
}

// Keeps sending wrong passwords for Ann for three minutes. Returns the last reply that was a 429.
fn keep_guessing() -> Reply? {
  started = Clock.monotonic()
  var limited: Reply? = none
  while Clock.monotonic() - started < 3m {
    reply = anonymous().with_timeout(2m).post("/login", login_body("ann", "was it this one"))
    if reply.status() == 429 { limited = reply }
    wait(1s)
  }

  limited
}

test "a reset gets 200, with no token, while guessers have used up the logins for that name" {
  with_server(() => {
    olga = organizer()
    ((ann, ann_id), (_, bob_id)) = (admitted(olga, "ann"), admitted(olga, "bob"))
    (anns, bobs) = (code_for(olga, ann_id), code_for(olga, bob_id))
    replies = tasks.map_index(6, at => {
      if at >= 2 { return keep_guessing() }
      wait(100s)
      some(reset_with(if at == 0 { anns } else { bobs }, "a new password"))
    })

    [some(by_ann), some(by_bob), ..] = replies else panic("both were sent")
    expect replies[2..].any(limited => limited is not none)
    expect by_ann.status() == 200 and by_ann.text_at("id") == ann_id
    expect not by_ann.contains("token")
    expect as_user("bob").with_login(by_bob).get("/shows").status() == 200
    expect ann.get("/shows").status() == 401 and is_bad_code(reset_with(anns, "a new password"))

    wait(1m)
    login = anonymous().post("/login", login_body("ann", "a new password"))
    expect login.body == by_ann.body.replace("}", ",\"token\":\"{login.text_at("token")}\"}")
  })
}

// ## The organizer's password

// The variables stay set for later starts.
fn restart_with(password: Str, resets: Bool) {
  start(["ORGANIZER_PASSWORD={password}", "ORGANIZER_RESET={resets}"])
}

test "ORGANIZER_RESET takes back the organizer's password, their sessions and every code" {
  with_server(() => {
    olga = organizer()
    olga_id = olga.get("/accounts").text_at("accounts.0.id")
    (ann, ann_id) = admitted(olga, "ann")
    show = new_show(olga)
    _ = add_entry(olga, show, "Fog")
    codes = [code_for(olga, ann_id), code_for(olga, sign_up("bob").1)]
    rows = rows_of_shows()

    start(["ORGANIZER_PASSWORD=fixer and toner"])
    expect login_status("olga", "olga password") == 200
    expect login_status("olga", "fixer and toner") == 401

    since = checkpoint()
    start(["ORGANIZER_RESET=true"])
    expect login_status("olga", "olga password") == 401 and olga.get("/shows").status() == 401
    login = anonymous().post("/login", login_body("olga", "fixer and toner"))
    expect login.status() == 200 and login.text_at("id") == olga_id
    back = as_user("olga").with_login(login)
    expect back.get("{show}/entries").text_at("entries.0.title") == "Fog"
    expect back.post("/members/{olga_id}/reset", "").status() == 403
    for code in codes { expect is_bad_code(reset_with(code, "a stolen password")) }
    expect login_status("ann", "ann password") == 200 and ann.get("/shows").status() == 200
    expect rows_of_shows() == rows and since.places_reached("fixer and toner") == []

    restart_with("olga password", resets: false)
    expect login_status("olga", "olga password") == 401
    expect login_status("olga", "fixer and toner") == 200 and back.get("/shows").status() == 200
  })
}

test "ORGANIZER_RESET finds a name as a login does, and leaves another organizer alone" {
  with_server(() => {
    olga = organizer()
    start(["ORGANIZER_NAME=otto@example.com", "ORGANIZER_PASSWORD=otto password"])
    start([
      "ORGANIZER_NAME=Otto@Example.com",
      "ORGANIZER_PASSWORD=a new password",
      "ORGANIZER_RESET=true",
    ])
    expect login_status("otto@example.com", "a new password") == 200
    expect login_status("olga", "olga password") == 200
    expect olga.get("/accounts").int_at("accounts.size") == 2
  })
}

// Tries a reset with one variable changed, while the server is stopped. Returns why it's refused.
fn refusal_of(variable: Str) -> Text {
  (name, value) = variable.cut('=')
  usual = "ORGANIZER_RESET=true ORGANIZER_PASSWORD='a new password'"
  server = start_command("{usual} {name}={shlex.quote(value else "")}")
  expect server.wait_for_exit(10s) is some(code) and code != 0
  server.stderr()
}

test "a start that can't reset the organizer says why, fails, and changes no account or code" {
  with_server(() => {
    olga = organizer()
    (ann, id) = admitted(olga, "ann")
    code = code_for(olga, id)
    start(["ORGANIZER_NAME=the other organizer"])
    accounts = olga.get("/accounts").body
    kill()

    rows = stored_rows()
    for variable in [
      "ORGANIZER_NAME=ann",
      "ORGANIZER_NAME=nobody",
      "ORGANIZER_NAME=",
      "ORGANIZER_PASSWORD=x",
      "ORGANIZER_PASSWORD=",
      "ORGANIZER_PASSWORD=password",
      "ORGANIZER_PASSWORD=The Other Organizer",
      "ORGANIZER_RESET=1",
      "ORGANIZER_RESET=no",
      "ORGANIZER_RESET=TRUE",
      "ORGANIZER_RESET=true ",
      "ORGANIZER_RESET=",
    ] {
      expect refusal_of(variable).contains(variable.cut('=').0)
    }

    start([])
    expect stored_rows() == rows and olga.get("/accounts").body == accounts
    for client in [ann, log_in("ann"), organizer()] { expect client.get("/shows").status() == 200 }
    expect reset_with(code, "a new password").status() == 200
  })
}

// ## Races, failures and any order of calls

test "of two resets at once with one code, just one sets the password" {
  with_server(() => {
    olga = organizer()
    code = code_for(olga, admitted(olga, "ann").1)
    replies =
      simulate(only: [], () => tasks.map_index(2, at => reset_with(code, "new password {at}")))
    expect replies.count(reply => reply.status() == 200) == 1 and replies.count(is_bad_code) == 1
    for at, reply in replies {
      expect login_status("ann", "new password {at}") == reply.status()
    }
  })
}

test "a reset that races a dismissal comes before it, or is refused" {
  with_server(() => {
    olga = organizer()
    (_, id) = admitted(olga, "cat")
    code = code_for(olga, id)
    reply = simulate(only: [], () => tasks.map_index(2, at => {
      if at == 0 { reset_with(code, "a new password") } else { olga.delete("/members/{id}") }
    }))[0]

    expect reply.status() == 200 or is_bad_code(reply)
    expect login_status("cat", "a new password") == reply.status()
    expect is_bad_code(reset_with(code, "a third password"))
  })
}

test "whatever fails, a reset either happens whole or leaves the code to try again" {
  with_server(() => {
    olga = organizer()
    (ann, id) = admitted(olga, "ann")
    code = code_for(olga, id)
    reply = simulate(() => reset_with(code, "a new password"))
    is_reset = login_status("ann", "a new password") == 200
    if reply.end is :status(200) { expect is_reset }

    old_status = if is_reset { 401 } else { 200 }
    expect ann.get("/shows").status() == old_status
    expect login_status("ann", "ann password") == old_status
    expect reset_with(code, "a third password").status() == old_status
  })
}

// A crash or a failed sync can leave the server unsure of what it saved, but a full disk can't.
test "whenever the disk fills, a reset gets 200 exactly if it changed the password" {
  with_server(() => {
    olga = organizer()
    code = code_for(olga, admitted(olga, "ann").1)
    reply = simulate(only: [:disk_full], () => reset_with(code, "a new password"))
    expect (reply.status() == 200) == (login_status("ann", "a new password") == 200)
  })
}

test "whatever fails, ORGANIZER_RESET takes back the password, the sessions and the codes together" {
  with_server(() => {
    olga = organizer()
    code = code_for(olga, admitted(olga, "ann").1)
    simulate(() => restart_with("a new password", resets: true))
    restart_with("a new password", resets: false)
    expect login_status("olga", "a new password") == 200
    expect olga.get("/shows").status() == 401 and is_bad_code(reset_with(code, "a stolen password"))
  })
}

// What should work for one account. `code` is its live one, with its age in hours.
data Access {
  name: Text,
  id: Text,
  password: Text,
  session: TestClient,
  code: (Text, Int)? = none,
  is_member: Bool = true,
}

test "a password changes only by a live code or ORGANIZER_RESET, and no show changes" (seed: Int) {
  with_server(() => {
    var rng = random.new(seed)
    var olga = organizer(), olga_password = "olga password"
    show = new_show(olga)
    var people = ["ann", "bob"].map(name => {
      (session, id) = admitted(olga, name)
      _ = add_entry(session, show, "Fog", frames(count: 2))
      Access { name, id, password: "{name} password", session }
    })

    _ = olga.post("{show}/open-grading", "")
    for person in people {
      _ = grade(person.session, show, draw_numbers(person.session, show)[0], :good)
    }

    rows = rows_of_shows()
    var issued: List<Text> = ["never issued"]
    for step in 0..28 {
      match rng.below(8) {
        0 | 1 => {
          edit person = people[rng.below(2)]
          code = code_for(olga, person.id)
          person.code = (copy code, 0)
          issued.push(code)
        }
        2 => {
          wait(13h)
          for edit person in people {
            if person.code is some((code, age)) {
              person.code = if age + 13 > 24 { none } else { (copy code, age + 13) }
            }
          }
        }
        // Whoever had Olga's access before a reset keeps none of it, even if her password is
        // reused.
        3 => {
          (password, resets) = ("olga password {rng.below(2)}", rng.below(2) == 0)
          restart_with(password, resets)
          if resets {
            expect olga.get(show).status() == 401
            if password != olga_password { expect login_status("olga", olga_password) == 401 }
            login = anonymous().post("/login", login_body("olga", password))
            olga = as_user("olga").with_login(login)
            olga_password = password
            for edit person in people { person.code = none }
          }
        }
        4 => {
          edit person = people[rng.below(2)]
          person.is_member = rng.below(2) == 0
          method = if person.is_member { "PUT" } else { "DELETE" }
          expect olga.call(method, "/members/{person.id}", "").status() == 204
          if not person.is_member { person.code = none }
        }
        else => {
          code = issued[issued.size - 1 - rng.below(min(issued.size, 3))]
          reply = reset_with(code, "new password {step}")
          if edit people.first_where(it => it.code?.0 == some(code)) is some(person) {
            expect reply.text_at("id") == person.id and person.session.get(show).status() == 401
            session = as_user(person.name).with_login(reply)
            person = Access { ..person, password: "new password {step}", session, code: none }
          } else {
            expect is_bad_code(reply)
          }
        }
      }

      for person in people {
        expect person.session.get(show).status() == if person.is_member { 200 } else { 403 }
        if step % 2 == 1 { expect login_status(person.name, person.password) == 200 }
      }

      if step % 2 == 1 { expect login_status("olga", olga_password) == 200 }
      expect olga.get("/accounts").status() == 200 and rows_of_shows() == rows
    }
  })
}
