// The routes that let a member back in after a forgotten password.
import error
import sha256
import unicode
import server/account
import server/auth
import server/http { Anyone, NoLimit, Request, Response, Staff }
import server/members
import server/rules
import server/verbs { Verbs }
import ./state { database, organizer_role }

pub fn add_routes(edit router: http.Router<Text>) {
  router.write("POST /members/:id/reset", issue_code)
  router.with(members.slow, group => group.write("POST /reset", reset))
}

fn issue_code(organizer: Staff<Text>, request: Request, id: Str) -> Response {
  code = auth.new_token()
  database.write(request, organizer, (state, tx) => {
    if error.found(tx.members.get(id)).role >= organizer_role {
      fail error.forbidden("an organizer's password can't be reset", code: "outranked")
    }

    state.issue_code(tx, id, code.hash)
    http.json(200, "\{}").with_token("code", code)
  })
}

// A code is too long to guess, and nothing is hashed without one, so this needs no rate limit. Like
// a login, it ignores an idempotency key.
fn reset(_: Anyone<NoLimit>, request: Request) -> Response {
  code_hash = sha256.sha256(account.text_in(request, "code"))
  id = database.state().account_of_code(code_hash, Clock.now())
  name = database.members().get(id)?.name else panic("an account is never removed")

  // Hashing applies all of a sign-up's rules for a password, but for the one about the name.
  login = members.Login(name, account.password_in(request))
  password = account.text_in(request, "password")
  if unicode.name_key(password) == unicode.name_key(name) {
    fail error.bad_request(
      "the password can't be the name that you sign in with",
      code: "bad_password",
    )
  }

  hashed = members.hash_password(password, database)
  database.change(rules.no_caller(), (state, tx) => state.use_code(edit tx, code_hash, hashed))
  members.log_in(request, login, database, (_, member) => member.to_response())
}
