// Withdrawing a numbered entry, through the server.
import server/scenarios { TestClient }
import ./scenes {
  entry_of, list_at, member, new_show, numbers_of, organizer, rows_of_shows, with_server, withdraw,
}
import ./state { OwnEntry }

with scenarios

fn own_entries(client: TestClient, show: Str) -> List<OwnEntry> {
  list_at<OwnEntry>(client.get("{show}/entries"), "entries")
}

// ## Who may, and when

test "its maker or the organizer withdraws a whole entry by any of its numbers, which it keeps" {
  (by_maker, at) = (each(true, false), each(0, 1))
  with_server(() => {
    olga = organizer()
    (ann, show) = (member(olga, "ann"), new_show(olga))
    expect ann.post("{show}/entries", entry_of("Tide", 2)).json_at("withdrawn") == "false"
    _ = ann.post("{show}/entries", entry_of("Fog", 1))
    _ = olga.post("{show}/open-grading", "")
    [tide, fog] = own_entries(ann, show) else panic("Ann has two entries")

    reply = withdraw(if by_maker { ann } else { olga }, show, tide.numbers[at])
    expect reply.status() == 204 and reply.body == ""
    expect own_entries(ann, show) == [OwnEntry { ..tide, withdrawn: true }, fog]
    expect ann.get("{show}/entries").json_at("entries.1.withdrawn") == "false"
  })
}

test "another member gets the same 404 as for an unknown number, and a repeat changes nothing" {
  with_server(() => {
    olga = organizer()
    (ann, bob, show) = (member(olga, "ann"), member(olga, "bob"), new_show(olga))
    _ = ann.post("{show}/entries", entry_of("Tide", 2))
    for client in [ann, bob, olga] {
      early = withdraw(client, show, 1)
      expect early.status() == 409 and early.text_at("error") == "wrong_phase"
    }

    _ = olga.post("{show}/open-grading", "")
    unknown = withdraw(bob, show, 999)
    expect unknown.status() == 404 and withdraw(olga, show, 999).status() == 404
    before = withdraw(bob, show, 1)
    expect withdraw(ann, show, 1).status() == 204

    rows = rows_of_shows()
    for reply in [before, withdraw(bob, show, 1)] {
      expect reply.status() == 404 and reply.body == unknown.body
    }

    for again in [withdraw(ann, show, 1), withdraw(ann, show, 2), withdraw(olga, show, 1)] {
      expect again.status() == 409 and again.text_at("error") == "already_withdrawn"
    }

    expect rows_of_shows() == rows
  })
}
