// Steps for the tests that run the real server on a simulated network, disk and clock.
import json
import server/scenarios { Reply, StoredRow, TestClient, anonymous, as_user, stored_rows }
import ./grades { Grade }
import ./main
import ./samples { frames, settings_with }
import ./setup { Settings }
import ./sizes { Frame }
import ./state { DealtPrint, OwnEntry }

pub fn with_server(scene: fn()) {
  settings = ["ORGANIZER_NAME=olga", "ORGANIZER_PASSWORD=olga password"]
  scenarios.run(main.main, settings: settings, scene)
}

// ## Accounts

// Returns someone who hasn't been admitted yet, and their account's id.
pub fn sign_up(name: Str) -> (TestClient, Text) {
  joined = anonymous().post("/join", "name={name}&password={name}+password", :form)
  (as_user(name).with_login(joined), joined.text_at("id"))
}

// Returns the member, and their account's id.
pub fn admitted(olga: TestClient, name: Str) -> (TestClient, Text) {
  (client, id) = sign_up(name)
  expect olga.put("/members/{id}", "").status() == 204
  (client, id)
}

pub fn member(olga: TestClient, name: Str) -> TestClient { admitted(olga, name).0 }

pub fn log_in(name: Str) -> TestClient {
  as_user(name)
    .with_login(anonymous().post("/login", "name={name}&password={name}+password", :form))
}

pub fn organizer() -> TestClient { log_in("olga") }

pub fn code_for(olga: TestClient, id: Str) -> Text {
  issued = olga.post("/members/{id}/reset", "")
  expect issued.status() == 200
  issued.text_at("code")
}

pub fn reset_with(code: Str, password: Str) -> Reply {
  anonymous().post("/reset", json.object().put("code", code).put("password", password).finish())
}

// ## Setting up a show

// The JSON for `settings_with()`, with every optional setting left out.
pub const minimal_settings_json =
  `{"title":"Spring","walls":[{"name":"North","width_mm":1300,"height_mm":600}]}`

// Returns the new show's path.
pub fn new_show(olga: TestClient, settings: Settings = settings_with()) -> Text {
  "/shows/{olga.post("/shows", json.encode(settings)).text_at("id")}"
}

pub fn put_settings(client: TestClient, show: Str, settings: Settings) -> Reply {
  client.put(show, json.encode(settings))
}

pub fn entry_body(title: Str, sizes: List<Frame> = frames()) -> Text {
  json.object().put("title", title).put("frames", sizes).finish()
}

pub fn add_entry(maker: TestClient, show: Str, title: Str, sizes: List<Frame> = frames()) -> Reply {
  maker.post("{show}/entries", entry_body(title, sizes))
}

// An entry for `open_show`, and who enters it.
pub data Work { maker: TestClient, title: Text, sizes: List<Frame> }

pub fn Work.new(maker: TestClient, title: Str = "Fog", sizes: List<Frame> = frames()) -> Work {
  Work { maker, title, sizes }
}

// Creates a show, enters this work in order and opens the grading. Returns the show's path.
pub fn open_show(olga: TestClient, entered: [Work], settings: Settings = settings_with()) -> Text {
  show = new_show(olga, settings)
  for work in entered {
    expect add_entry(work.maker, show, work.title, work.sizes).status() == 201
  }

  expect olga.post("{show}/open-grading", "").status() == 200
  show
}

// ## Reading

pub fn list_at<T: json.Json + Owned>(reply: Reply, path: Str) -> List<T> {
  json.decode<List<T>>(reply.json_at(path)) catch e { panic("{e}") }
}

pub fn own_entries(client: TestClient, show: Str) -> List<OwnEntry> {
  list_at<OwnEntry>(client.get("{show}/entries"), "entries")
}

// The numbers of a member's own prints, in the order that they were entered.
pub fn numbers_of(client: TestClient, show: Str) -> List<Int> {
  own_entries(client, show).flat_map(entry => entry.numbers)
}

pub fn rows_of_shows() -> List<StoredRow> {
  ["shows", "entries", "prints", "ballots", "withdrawals", "plans"].flat_map(
    table => stored_rows(table)
  )
}

// ## Grading and withdrawing

// Draws a selection, and returns the numbers of all the prints that the member has been dealt.
pub fn draw_numbers(client: TestClient, show: Str) -> List<Int> {
  prints = list_at<DealtPrint>(client.post("{show}/selection", ""), "prints")
  prints.map(print => print.number)
}

pub fn grade(client: TestClient, show: Str, number: Int, word: Grade) -> Reply {
  client.put("{show}/selection/{number}", json.object().put("grade", word).finish())
}

pub fn grade_all(client: TestClient, show: Str, numbers: [Int], word: Grade) {
  for number in numbers { expect grade(client, show, number, word).status() == 204 }
}

pub fn withdraw(client: TestClient, show: Str, number: Int) -> Reply {
  client.post("{show}/prints/{number}/withdraw", "")
}

pub fn preview(client: TestClient, show: Str, number: Int) -> Reply {
  client.get("{show}/prints/{number}/withdrawal-preview")
}
