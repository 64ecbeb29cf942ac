// The routes for a member's own entries. The organizer may also withdraw anyone's, by its number.
import json { Json }
import server/http { Created, Reply, Request, Response }
import server/verbs { Verbs }
import ./plan { Plan }
import ./sizes { Frames, Name }
import ./state { database, Member, OwnEntry }

pub fn add_routes(edit router: http.Router<Text>) {
  router.read("GET /shows/:show/entries", list)
  router.write("POST /shows/:show/entries", enter)
  router.write("DELETE /shows/:show/entries/:id", remove)

  // After closing these rank the prints again, which takes about 0.1 s in the largest show.
  router.with(http.Options { cpu: 1s }, group => {
    group.write("POST /shows/:show/prints/:number/withdraw", withdraw_by_number)
    group.read("GET /shows/:show/prints/:number/withdrawal-preview", preview_withdrawal)
  })
}

data NewEntry is Json { title: Name, frames: Frames }
data EntriesReply is Json { entries: List<OwnEntry> }

fn list(member: Member, show: Str) -> EntriesReply {
  EntriesReply { entries: database.state().own_entries(member, show) }
}

fn enter(member: Member, request: Request, show: Str, new: NewEntry) -> Response {
  database.write(request, member.caller, (state, tx) => {
    id = state.enter(edit tx, show, new.title, new.frames)
    Created(OwnEntry { id, title: new.title, frames: new.frames }).respond()
  })
}

fn remove(member: Member, request: Request, show: Str, id: Str) -> Response {
  database.write(request, member.caller, (state, tx) => {
    state.remove_entry(tx, show, id)
    http.empty(204)
  })
}

fn withdraw_by_number(member: Member, request: Request, show: Str, number: Int) -> Response {
  database.write(request, member.caller, (state, tx) => {
    state.withdraw_by_number(tx, show, number)
    http.empty(204)
  })
}

fn preview_withdrawal(member: Member, request: Request, show: Str, number: Int) -> Plan {
  accounts = database.members()
  database.read(request, state => state.preview_withdrawal(member, show, number, accounts))
}
