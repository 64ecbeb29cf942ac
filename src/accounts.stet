// Signing up, logging in, and being admitted as a member or dismissed.
import json { Json }
import server/http { Anyone, NoLimit, Request, Response, SignedIn, Staff }
import server/members
import server/verbs { Verbs }
import ./state { database, member_role, non_member_role }

pub fn add_routes(edit router: http.Router<Text>) {
  router.write("POST /logout", log_out)
  router.read("GET /accounts", list)
  router.write("PUT /members/:id", admit)
  router.write("DELETE /members/:id", dismiss)

  // These hash a password, so they get a longer time limit.
  router.with(members.slow, group => {
    group.write("POST /join", join)
    group.write("POST /login", log_in)
  })
}

// server/members limits the rate of these two itself.
fn join(_: Anyone<NoLimit>, request: Request) -> Response {
  members.sign_up_by_name(request, database)
}

fn log_in(_: Anyone<NoLimit>, request: Request) -> Response {
  members.log_in_by_name(request, database)
}

fn log_out(caller: SignedIn<Text>, request: Request) -> Response {
  members.log_out(request, caller, database)
}

pub type PageSize = Int where 1 <= it <= 200
pub data PageWanted is http.Query { from: Text = "", limit: PageSize = 50 }

data AccountReply is Json { id: Text, name: Text, is_member: Bool }
data AccountsReply is Json { accounts: List<AccountReply>, next: Text? }

fn list(_: Staff<Text>, wanted: PageWanted) -> AccountsReply {
  page = database.members().list(wanted.from, wanted.limit)
  accounts = page.items.map(account => {
    AccountReply { id: account.id, name: account.name, is_member: account.role >= member_role }
  })

  AccountsReply { accounts, next: page.next }
}

fn admit(organizer: Staff<Text>, request: Request, id: Str) -> Response {
  database.write(request, organizer, (_, tx) => {
    members.set_role(edit tx, id, member_role, members.as_staff(organizer), database)
    http.empty(204)
  })
}

fn dismiss(organizer: Staff<Text>, request: Request, id: Str) -> Response {
  database.write(request, organizer, (state, tx) => {
    members.set_role(edit tx, id, non_member_role, members.as_staff(organizer), database)
    state.end_code(id)
    http.empty(204)
  })
}
