import server/scenarios { TestClient, anonymous, count_files_containing }
import ./scenes { log_in, member, organizer, sign_up, with_server }

with scenarios

// Returns the member, and their account's id.
fn admitted(olga: TestClient, name: Str) -> (TestClient, Text) {
  (client, id) = sign_up(name)
  expect olga.put("/members/{id}", "").status() == 204
  (client, id)
}

fn code_for(olga: TestClient, id: Str) -> Text {
  issued = olga.post("/members/{id}/reset", "")
  expect issued.status() == 200
  issued.text_at("code")
}

test "only the organizer gets a code, and only for another account that exists" {
  with_server(() => {
    olga = organizer()
    ((ann, ann_id), bob) = (admitted(olga, "ann"), member(olga, "bob"))
    for caller in [ann, bob] {
      expect caller.post("/members/{ann_id}/reset", "").status() == 403
    }

    expect anonymous().post("/members/{ann_id}/reset", "").status() == 401
    own_id = olga.get("/accounts").text_at("accounts.0.id")
    expect olga.post("/members/{own_id}/reset", "").status() == 403
    expect olga.post("/members/nobody/reset", "").status() == 404
  })
}

test "getting a code leaves the password and the sessions as they were" {
  with_server(() => {
    olga = organizer()
    (ann, id) = admitted(olga, "ann")
    _ = code_for(olga, id)
    for client in [ann, log_in("ann")] { expect client.get("/shows").status() == 200 }
  })
}

test "a code is long and new each time, and is neither saved nor shown again" {
  with_server(() => {
    olga = organizer()
    (_, id) = admitted(olga, "ann")
    keyed = olga.with_header("idempotency-key", "ann")
    codes = [code_for(olga, id), code_for(keyed, id)]
    expect codes[0] != codes[1]
    for code in codes { expect code.size >= 32 and count_files_containing(code) == 0 }
    expect keyed.post("/members/{id}/reset", "").text_at("error") == "already_done"
  })
}
